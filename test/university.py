"""Makes up the records of a large university, where most wanted sections are full."""
import random

PATTERNS = [["mon", "wed", "fri"], ["tue", "thu"]]
MAJORS = [f"M{n}" for n in range(12)]


def meeting(days, hour):
    return {"days": days, "start": f"{hour:02}:00", "end": f"{hour:02}:50"}


def hours(section):
    return {(day, each["start"]) for each in section.get("meetings", []) for day in each["days"]}


def catalog(rng, lecture_count):
    lectures, labs = [], []
    for n in range(lecture_count):
        lecture = {"id": f"S{n}", "course": f"C{n // 2}", "credits": 3,
                   "meetings": [meeting(rng.choice(PATTERNS), rng.randrange(8, 18))]}
        if n // 2 % 4 == 0:
            lecture["labs"] = [f"S{n}-L{k}" for k in range(3)]
            for id in lecture["labs"]:
                day = rng.choice(PATTERNS[0] + PATTERNS[1])
                labs.append({"id": id, "credits": 1, "meetings": [meeting([day], rng.randrange(8, 21))]})
        lectures.append(lecture)
    return lectures, {each["id"]: each for each in lectures + labs}


def enroll(rng, id, wanted, sections):
    enrolled, busy = [], set()
    for lecture in wanted:
        taken = [lecture] + ([sections[rng.choice(lecture["labs"])]] if lecture.get("labs") else [])
        times = [time for each in taken for time in hours(each)]
        if len(set(times)) == len(times) and busy.isdisjoint(times):
            busy.update(times)
            enrolled += [each["id"] for each in taken]
    return {"id": id, "major": rng.choice(MAJORS), "credit_limit": 20, "enrolled": enrolled}


def ask(rng, student, lectures, sections):
    held = [sections[id] for id in student["enrolled"] if "course" in sections[id]]
    request = {"student": student["id"], "rank": rng.randrange(1, 50)}
    with_labs = [each for each in held if "labs" in each]
    if with_labs and rng.random() < 0.1:
        labs = rng.choice(with_labs)["labs"]
        own = next(id for id in labs if id in student["enrolled"])
        return request | {"add": rng.choice([id for id in labs if id != own]), "drop": [own]}

    wanted = rng.choice(lectures)
    others = [each["id"] for each in held if each is not wanted]
    drops = rng.sample(others, min(len(others), rng.choice([0, 0, 0] + [1] * 16 + [2])))
    if "labs" in wanted and rng.random() < 0.5:
        request["labs"] = rng.sample(wanted["labs"], rng.randrange(1, 3))
    return request | {"add": wanted["id"], "drop": drops}


def set_places(rng, lectures, sections, students):
    for section in sections.values():
        section["capacity"] = rng.choice([0] * 30 + [1, 2, -1])  # A few are overfull.
    for student in students:
        for id in student["enrolled"]:
            sections[id]["capacity"] += 1
    for section in sections.values():
        section["capacity"] = max(section["capacity"], 0)
    for lecture in rng.sample(lectures, len(lectures) // 5):
        lecture["reserved"] = {rng.choice(MAJORS): lecture["capacity"] // 10}


def university(student_count, request_count, lecture_count):
    """Each lecture has labs of its own, and demand is even."""
    rng = random.Random(1)
    lectures, sections = catalog(rng, lecture_count)
    students = [enroll(rng, f"U{n}", rng.sample(lectures, 5), sections) for n in range(student_count)]
    set_places(rng, lectures, sections, students)
    requests = [ask(rng, rng.choice(students), lectures, sections) for _ in range(request_count)]
    return {"sections": list(sections.values()), "students": students, "requests": requests}


def course_with_shared_labs(rng, name, lab_count):
    labs = [{"id": f"{name}-L{k}", "credits": 1,
             "meetings": [meeting([rng.choice(PATTERNS[0] + PATTERNS[1])], rng.randrange(8, 21))]}
            for k in range(lab_count)]
    lectures = [{"id": f"{name}-{k}", "course": name, "credits": 3, "labs": [lab["id"] for lab in labs],
                 "meetings": [meeting(rng.choice(PATTERNS), rng.randrange(8, 18))]}
                for k in range(rng.randint(1, 4))]
    return lectures, labs


def offer_one_drop(rng, student, wanted, sections):
    drop = rng.choice([id for id in student["enrolled"] if "course" in sections[id]])
    for lecture in wanted:
        labs = lecture["labs"]
        listed = rng.sample(labs, rng.randint(1, 3)) if labs and rng.random() < 0.5 else []
        if lecture["id"] != drop:
            yield {"student": student["id"], "add": lecture["id"], "drop": [drop], "labs": listed,
                   "rank": rng.randrange(1, 50)}


def crowded_university(student_count, course_count):
    """A course's lectures share three to eight labs, a few courses are popular, and a third of the
    students offer one drop for up to three choices. Circles are much harder to rule out here."""
    rng = random.Random(1)
    courses, sections = [], {}
    for n in range(course_count):
        lectures, labs = course_with_shared_labs(rng, f"C{n}", 0 if n % 3 else rng.randint(3, 8))
        courses.append(lectures)
        sections |= {each["id"]: each for each in lectures + labs}
    popularity = [1 / (n + 1) for n in range(course_count)]

    def favorites(count):
        chosen = [rng.choice(course) for course in rng.choices(courses, popularity, k=count)]
        return {lecture["course"]: lecture for lecture in chosen}.values()

    students = [enroll(rng, f"U{n}", favorites(5), sections) for n in range(student_count)]
    set_places(rng, [lecture for course in courses for lecture in course], sections, students)
    requests = [request for student in students[::3]
                for request in offer_one_drop(rng, student, favorites(rng.randint(1, 3)), sections)]
    return {"sections": list(sections.values()), "students": students, "requests": requests}


def large_course(student_count, lecture_count, lab_count, mover_count, seed=1):
    """One full course, whose lectures share all of its labs. Some students want another lecture or
    another lab, and most of them want the same few."""
    rng = random.Random(seed)
    labs = [{"id": f"L{n}", "credits": 1, "capacity": 0,
             "meetings": [meeting([rng.choice(PATTERNS[0] + PATTERNS[1])], rng.randrange(13, 20))]}
            for n in range(lab_count)]
    lectures = [{"id": f"C{n}", "course": "C", "credits": 3, "capacity": 0,
                 "labs": [lab["id"] for lab in labs], "meetings": [meeting(PATTERNS[n % 2], 8 + n // 2)]}
                for n in range(lecture_count)]

    students, requests = [], []
    for n in range(student_count):
        lecture, lab = rng.choice(lectures), rng.choice(labs)
        lecture["capacity"] += 1
        lab["capacity"] += 1
        students.append({"id": f"U{n}", "credit_limit": 18, "enrolled": [lecture["id"], lab["id"]]})
        if n >= mover_count:
            continue
        held, kind = (lecture, lectures) if rng.random() < 0.5 else (lab, labs)
        [wanted] = rng.choices(kind, [1 / (at + 1) for at in range(len(kind))])
        if wanted is not held:
            listed = rng.sample(labs, rng.choice([0, 0, 1, 2, 3])) if held is lecture else []
            requests.append({"student": f"U{n}", "add": wanted["id"], "drop": [held["id"]], "rank": n,
                             "labs": [each["id"] for each in listed]})
    return {"sections": lectures + labs, "students": students, "requests": requests}


def with_groups(records):
    """Each student's requests become one group. They have to drop the same sections."""
    return records | {"requests": [request | {"group": "elective"} for request in records["requests"]]}
