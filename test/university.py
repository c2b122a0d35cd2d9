"""Makes up the records of a large university, where most wanted sections are full."""
import random

PATTERNS = [["mon", "wed", "fri"], ["tue", "thu"]]
MAJORS = [f"M{n}" for n in range(12)]


def meeting(days, hour):
    return {"days": days, "start": f"{hour:02}:00", "end": f"{hour:02}:50"}


def hours(section):
    return {(day, each["start"]) for each in section.get("meetings", []) for day in each["days"]}


def catalog(rng, lecture_count):
    lectures, labs = [], []
    for n in range(lecture_count):
        lecture = {"id": f"S{n}", "course": f"C{n // 2}", "credits": 3,
                   "meetings": [meeting(rng.choice(PATTERNS), rng.randrange(8, 18))]}
        if n // 2 % 4 == 0:
            lecture["labs"] = [f"S{n}-L{k}" for k in range(3)]
            for id in lecture["labs"]:
                day = rng.choice(PATTERNS[0] + PATTERNS[1])
                labs.append({"id": id, "credits": 1, "meetings": [meeting([day], rng.randrange(8, 21))]})
        lectures.append(lecture)
    return lectures, {each["id"]: each for each in lectures + labs}


def enroll(rng, id, lectures, sections):
    enrolled, busy = [], set()
    for lecture in rng.sample(lectures, 5):
        taken = [lecture] + ([sections[rng.choice(lecture["labs"])]] if "labs" in lecture else [])
        times = [time for each in taken for time in hours(each)]
        if len(set(times)) == len(times) and busy.isdisjoint(times):
            busy.update(times)
            enrolled += [each["id"] for each in taken]
    return {"id": id, "major": rng.choice(MAJORS), "credit_limit": 20, "enrolled": enrolled}


def ask(rng, student, lectures, sections):
    held = [sections[id] for id in student["enrolled"] if "course" in sections[id]]
    request = {"student": student["id"], "rank": rng.randrange(1, 50)}
    with_labs = [each for each in held if "labs" in each]
    if with_labs and rng.random() < 0.1:
        labs = rng.choice(with_labs)["labs"]
        own = next(id for id in labs if id in student["enrolled"])
        return request | {"add": rng.choice([id for id in labs if id != own]), "drop": [own]}

    wanted = rng.choice(lectures)
    others = [each["id"] for each in held if each is not wanted]
    drops = rng.sample(others, min(len(others), rng.choice([0, 0, 0] + [1] * 16 + [2])))
    if "labs" in wanted and rng.random() < 0.5:
        request["labs"] = rng.sample(wanted["labs"], rng.randrange(1, 3))
    return request | {"add": wanted["id"], "drop": drops}


def university(student_count, request_count, lecture_count):
    rng = random.Random(1)
    lectures, sections = catalog(rng, lecture_count)
    students = [enroll(rng, f"U{n}", lectures, sections) for n in range(student_count)]

    for section in sections.values():
        section["capacity"] = rng.choice([0] * 30 + [1, 2, -1])  # A few are overfull.
    for student in students:
        for id in student["enrolled"]:
            sections[id]["capacity"] += 1
    for section in sections.values():
        section["capacity"] = max(section["capacity"], 0)
    for lecture in rng.sample(lectures, len(lectures) // 5):
        lecture["reserved"] = {rng.choice(MAJORS): lecture["capacity"] // 10}

    requests = [ask(rng, rng.choice(students), lectures, sections) for _ in range(request_count)]
    return {"sections": list(sections.values()), "students": students, "requests": requests}
