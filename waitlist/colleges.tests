// Makes up small, crowded colleges.
import random { Rng }
import ./fixtures { meeting, names }
import ./records { Day, Records, Request, Section, Student }

const majors: List<Text?> = [none, "cs", "art"]
const courses: List<Text?> = ["shared", "", " ", none, none]

// Two of the lectures share a lab, and the records may break any rule from the start.
pub fn college(seed: u64) -> Records {
  var rng = random.new(seed)
  var sections = names("w x y z chem bio a b c").map(id => any_section(edit rng, id))
  sections[4].labs = names("a b")
  sections[5].labs = names("b c")

  // Fewer subjects make for more competition.
  subjects = copy sections[rng.below(4)..4 + rng.below(3)]
  students = names("ann bo cy di ed flo").map(id => any_student(edit rng, id, subjects))
  for edit section in sections {
    enrolled = students.count(student => student.enrolled.has(section.id))
    section.capacity = max(enrolled + [0, 0, 0, 0, 0, 0, 1, 1, -1][rng.below(9)], 0)
    if rng.below(4) == 0 { reserve_some(edit rng, edit section) }
  }

  requests = List.filled_by(
    4 + rng.below(9),
    _ => any_request(edit rng, students[rng.below(students.size)], subjects),
  )
  Records { sections, students, requests }
}

// A college whose requests are mostly a ring of swaps, which any one rule may break.
pub fn college_with_ring(seed: u64) -> Records {
  var office = college(seed), rng = random.new(~seed)
  office.requests.truncate(rng.below(6))

  var ring = names("p q r s chem bio")
  rng.shuffle(edit ring)
  ring.truncate(3 + rng.below(4))
  for id in names("p q r s") {
    var section = Section { ..any_section(edit rng, id), credits: 1, course: none }
    if rng.below(4) > 0 { section.meetings.clear() }
    office.sections.push(section)
  }

  for at, id in ring {
    edit student = office.students[rng.below(office.students.size)]
    enroll(edit rng, edit office.sections, edit student, id)
    add = ring[(at + 1) % ring.size]
    office.requests.push(Request { student: student.id, add, rank: rng.below(5), drop: [id] })
  }

  office
}

// A college where one course's lectures share their labs. Students put those labs in order, and may
// offer a class that they've only asked for.
pub fn college_with_shared_labs(seed: u64) -> Records {
  var rng = random.new(seed)
  lectures = names("chem-1 chem-2 chem-3")
  labs = names("a b c")
  subjects = lectures + names("x y")
  var sections = (subjects + labs).map(id => any_section(edit rng, id))
  for edit section in sections {
    section.capacity = [0, 0, 0, 1, 1, 2][rng.below(6)]
    section.course = if lectures.has(section.id) { "chem" } else { none }
    if lectures.has(section.id) { section.labs = labs }
    if rng.below(4) > 0 { section.meetings.clear() }
  }

  var students = names("ann bo cy di ed").map(id => Student { id, credit_limit: 15 })
  for edit student in students {
    student.major = majors[rng.below(3)]
    subject = any_of(edit rng, subjects)
    enroll(edit rng, edit sections, edit student, subject)
  }

  for edit section in sections {
    if rng.below(8) == 0 { reserve_some(edit rng, edit section) }
  }

  var requests = List<Request>()
  for _ in 0..4 + rng.below(4) {
    student = students[rng.below(students.size)]
    asked_for = requests.filter(each => each.student == student.id).map(each => each.add)
    drop = any_of(edit rng, student.enrolled + asked_for)
    add = any_of(edit rng, (if labs.has(drop) { labs } else { subjects }).filter(id => id != drop))
    var request = Request { student: student.id, add, rank: rng.below(5), drop: [drop] }
    if lectures.has(add) and rng.below(2) == 0 {
      request.labs = labs
      rng.shuffle(edit request.labs)
      request.labs.truncate(2 + rng.below(2))
    }

    requests.push(request)
  }

  Records { sections, students, requests }
}

// A college where each student wants the next of some full lectures, whose labs are shared and
// nearly full. So one student's lab depends on the others'.
pub fn college_with_rotation(seed: u64) -> Records {
  var rng = random.new(seed), labs = names("a b c d")
  labs.truncate(2 + rng.below(3))
  lectures = copy names("p q r s t")[..3 + rng.below(3)]
  var sections = (lectures + labs).map(id => Section { id, credits: 1, capacity: 0 })
  for edit section in sections {
    if labs.has(section.id) {
      section.capacity = Int(rng.below(8) == 0)
    } else {
      rng.shuffle(edit labs)
      section.labs = copy labs[Int(rng.below(4) == 0)..]
    }
  }

  var students = List<Student>(), requests = List<Request>()
  for at, held in lectures {
    var student = Student { id: "in-{held}", major: majors[rng.below(3)], credit_limit: 15 }
    enroll(edit rng, edit sections, edit student, held)
    wanted = sections[(at + 1) % lectures.size]
    var request = Request { student: student.id, add: wanted.id, rank: rng.below(5), drop: [held] }
    if rng.below(2) == 0 {
      request.labs = wanted.labs
      rng.shuffle(edit request.labs)
    }

    students.push(student)
    requests.push(request)
  }

  for edit section in sections {
    if labs.has(section.id) and rng.below(6) == 0 { reserve_some(edit rng, edit section) }
  }

  Records { sections, students, requests }
}

// A college where ann needs others to complete a rotation of lectures, and two teams could. Each
// team's members mostly want one another's labs, so they can't be replaced one at a time.
pub fn college_with_teams(seed: u64) -> Records {
  var rng = random.new(seed)
  lectures = copy names("p q r s")[..3 + rng.below(2)]
  labs = names("a b c d e")
  var sections = lectures.map(id => Section { id, credits: 1, capacity: 0, labs })
    + labs.map(id => Section { id, credits: 1, capacity: Int(rng.below(12) == 0) })

  var students: List<Student> = [Student { id: "ann", credit_limit: 15 }]
  enroll(edit rng, edit sections, edit students[0], "p")
  var requests: List<Request> = [Request { student: "ann", add: "q", rank: 0, drop: ["p"] }]
  for team in names("red blue") {
    var held = copy labs
    rng.shuffle(edit held)
    held.truncate(lectures.size - 1)
    for at, lecture in lectures[1..] {
      id = "{lecture}-{team}"
      var student = Student { id, major: majors[rng.below(3)], credit_limit: 15 }
      enroll(edit rng, edit sections, edit student, held[at])
      student.enrolled.push(lecture)
      sections[at + 1].capacity += 1
      students.push(student)

      add = lectures[(at + 2) % lectures.size]
      var request = Request { student: id, add, rank: rng.below(5), drop: [lecture] }
      request.labs = [held[(at + 1) % held.size]]
      if rng.below(4) == 0 { request.labs.push_unique(any_of(edit rng, labs)) }
      requests.push(request)
    }
  }

  for edit section in sections {
    if rng.below(12) == 0 { reserve_some(edit rng, edit section) }
  }

  Records { sections, students, requests }
}

// A college where each lecture lists one or two of the same few labs, so whether two labs go
// together depends on which lectures a student has.
pub fn college_with_overlapping_labs(seed: u64) -> Records {
  var rng = random.new(seed), labs = names("a b c")
  lectures = names("bio chem geo sci")
  subjects = lectures + names("x y")
  var sections = (subjects + labs).map(id => Section { id, credits: 1, capacity: 0 })
  for edit section in sections {
    section.capacity = if labs.has(section.id) { rng.below(4) } else { [0, 0, 0, 1][rng.below(4)] }
    rng.shuffle(edit labs)
    if lectures.has(section.id) { section.labs = copy labs[..1 + rng.below(2)] }
  }

  var students = List<Student>(), requests = List<Request>()
  for id in names("ann bo cy di") {
    var student = Student { id, credit_limit: 15 }, order = copy subjects
    rng.shuffle(edit order)
    for held in order[..3] { enroll(edit rng, edit sections, edit student, held) }
    for at in 0..1 + rng.below(2) {
      var request = Request { student: id, add: order[3 + at], rank: rng.below(5) }
      if rng.below(6) > 0 { request.drop = [order[at]] }
      requests.push(request)
    }

    students.push(student)
  }

  Records { sections, students, requests }
}

// A full college where a request often needs two places or gives up two, so that circles branch and
// the search for one meets dead ends.
pub fn college_with_tangle(seed: u64) -> Records {
  var rng = random.new(seed)
  subjects = names("chem bio x y z")
  var sections = (subjects + names("a b")).map(id => Section { id, credits: 3, capacity: 0 })
  sections[0].labs = names("a b")
  sections[1].labs = names("a b")

  var students = List<Student>(), requests = List<Request>()
  for id in names("ann bo cy di ed flo gus hal") {
    var student = Student { id, major: majors[rng.below(3)], credit_limit: 15 }
    var order = copy subjects
    rng.shuffle(edit order)
    drop = copy order[1..2 + rng.below(2)]
    for held in drop { enroll(edit rng, edit sections, edit student, held) }

    var request = Request { student: id, add: order[0], rank: rng.below(5), drop }
    if subjects[..2].has(request.add) and rng.below(3) > 0 {
      request.labs = [any_of(edit rng, names("a b"))]
    }

    students.push(student)
    requests.push(request)
  }

  for edit section in sections {
    if rng.below(8) == 0 { reserve_some(edit rng, edit section) }
  }

  Records { sections, students, requests }
}

// A nearly full college where most students list a few choices for one drop. Some have one of them
// already, and some have a plain request too, which may trade it away.
pub fn college_with_groups(seed: u64) -> Records {
  var rng = random.new(seed)
  subjects = names("chem bio w x y z")
  var sections = (subjects + names("a b")).map(id => any_section(edit rng, id))
  sections[0].labs = names("a b")
  sections[1].labs = names("b")
  for edit section in sections {
    section.capacity = [0, 0, 1][rng.below(3)]
    section.course = none
    if rng.below(3) > 0 { section.meetings.clear() }
  }

  var students = List<Student>(), requests = List<Request>()
  for id in names("ann bo cy di") {
    var student = Student { id, major: majors[rng.below(3)], credit_limit: 9 }
    var order = copy subjects
    rng.shuffle(edit order)
    enroll(edit rng, edit sections, edit student, order[0])
    drop = copy order[..min(rng.below(4), 1)]
    for at, add in order[1..2 + rng.below(3)] {
      requests.push(Request { student: id, add, rank: rng.below(5), drop, group: "g" })
      if at > 0 and rng.below(3) == 0 { enroll(edit rng, edit sections, edit student, add) }
    }

    if rng.below(3) == 0 {
      offered = order[rng.below(3)]
      requests.push(Request { student: id, add: order[5], rank: rng.below(5), drop: [offered] })
    }

    students.push(student)
  }

  for edit section in sections {
    if rng.below(10) == 0 { reserve_some(edit rng, edit section) }
  }

  Records { sections, students, requests }
}

// Puts some of a college's requests in groups, each with one more section, which may be a lab.
pub fn with_groups(take office: Records, seed: u64) -> Records {
  var rng = random.new(seed +% 1)
  for attempt in 0..4 {
    if office.requests.is_empty() { break }
    at = rng.below(office.requests.size)
    var first = copy office.requests[at]
    other = office.sections[rng.below(office.sections.size)]
    asked = office.requests.filter(each => each.student == first.student).map(each => each.add)
    are_partners = other.labs.has(first.add)
      or office.sections.any(each => each.id == first.add and each.labs.has(other.id))
    if first.group is not none or asked.count(id => id == first.add) > 1 { continue }
    if asked.has(other.id) or first.drop.has(other.id) or are_partners { continue }

    first.group = "g{attempt}"
    office.requests[at] = first
    second = Request { ..first, add: other.id, rank: rng.below(5), labs: [] }
    office.requests.insert(at + rng.below(2), second)
  }

  office
}

// Marks some of a college's requests as granted, whatever their students have, and some as not.
pub fn with_marks(take office: Records, seed: u64) -> Records {
  var rng = random.new(seed +% 4)
  marks: List<Bool?> = [true, false, none, none]
  for edit request in office.requests { request.granted = marks[rng.below(marks.size)] }
  office
}

// Every kind of college, with and without groups.
pub fn colleges_for(seed: u64) -> List<Records> {
  offices: List<Records> = [
    college(seed),
    college_with_ring(seed),
    college_with_shared_labs(seed),
    college_with_rotation(seed),
    college_with_teams(seed),
    college_with_overlapping_labs(seed),
    college_with_tangle(seed),
  ]

  offices + offices.map(office => with_groups(office, seed)) + [college_with_groups(seed)]
}

// Puts a student in a section and one of its labs, adding a place to each.
fn enroll(edit rng: Rng, edit sections: List<Section>, edit student: Student, id: Text) {
  if student.enrolled.has(id) { return }
  edit section = sections.first_where(each => each.id == id) else panic("no such section")
  section.capacity += 1
  student.enrolled.push(id)
  if section.labs.is_empty() { return }
  lab = any_of(edit rng, section.labs)
  enroll(edit rng, edit sections, edit student, lab)
}

fn any_of(edit rng: Rng, ids: [Text]) -> Text { ids[rng.below(ids.size)] }

fn any_section(edit rng: Rng, id: Text) -> Section {
  start = 8 + rng.below(6)
  Section {
    id,
    course: courses[rng.below(courses.size)],
    credits: if rng.below(3) == 0 { 1.5 } else { 3 },
    capacity: 0,
    meetings: [meeting(Day.all[rng.below(3)], start, start + 1 + rng.below(2))],
  }
}

fn reserve_some(edit rng: Rng, edit section: Section) {
  for_cs = rng.below(section.capacity + 1)
  section.reserved["cs"] = for_cs
  section.reserved["art"] = rng.below(section.capacity - for_cs + 1)
}

fn any_student(edit rng: Rng, id: Text, subjects: [Section]) -> Student {
  var enrolled = List<Text>()
  for _ in 0..1 + rng.below(2) {
    subject = subjects[rng.below(subjects.size)]
    if enrolled.has(subject.id) { continue }
    enrolled.push(subject.id)
    if not subject.labs.is_empty() and rng.below(12) > 0 {
      enrolled.push_unique(any_of(edit rng, subject.labs))
    }
  }

  Student {
    id,
    major: majors[rng.below(3)],
    credit_limit: if rng.below(4) == 0 { 6 } else { 15 },
    enrolled,
  }
}

fn any_request(edit rng: Rng, student: Student, subjects: [Section]) -> Request {
  unheld = subjects.filter(each => not student.enrolled.has(each.id))
  wanted = if unheld.is_empty() or rng.below(8) == 0 { subjects } else { unheld }
  subject = wanted[rng.below(wanted.size)]
  var request = Request { student: student.id, add: subject.id, rank: rng.below(5) }
  if not subject.labs.is_empty() and rng.below(2) == 0 {
    lab = any_of(edit rng, subject.labs)
    if student.enrolled.has(subject.id) { request.add = lab } else { request.labs = [lab] }
  }

  for _ in 0..[0, 1, 1, 1, 1, 2][rng.below(6)] {
    drop = if rng.below(12) == 0 { subjects[0].id } else { any_of(edit rng, student.enrolled) }
    if drop != request.add { request.drop.push_unique(drop) }
  }

  request
}
