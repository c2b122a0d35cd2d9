// The records, once they've been checked, with each id replaced by a position in a list.
import ./groups { Groups, indexes, keep_labs_apart }
import ./mistakes { Source, refuse }
import ./reading {
  are_linked, has_distinct_ids, has_same_reservations, is_same_request, is_same_section,
  is_same_student, stand_for,
}
import ./records { Credits, Meeting, Records }
import ./rules { spells_courses_one_way, spells_groups_one_way, spells_majors_one_way }
import ./spellings { check_spellings, unless_blank }

pub type SectionId = Size
pub type StudentId = Size
pub type RequestId = Size
pub type Major = Size  // Students who have no major share a number that nothing is reserved for.

pub data Reservation { major: Major, places: Size }

pub data Section {
  name: Text,
  course: Text?,
  credits: Credits,
  capacity: Size,
  meetings: List<Meeting>,
  reserved: List<Reservation>,
  labs: List<SectionId>,
  lectures: List<SectionId> = [],  // The sections that list this one as a lab.
}

pub data Student { name: Text, major: Major, credit_limit: Credits, enrolled: List<SectionId> }

pub data Request {
  number: Size,  // Where it was in the records, counting from 1.
  rank: Int,
  student: StudentId,
  section: SectionId,
  drops: List<SectionId>,
  labs: List<SectionId>,  // The labs that will do, best first. It's empty if none is required.
  takes_any_lab: Bool,    // The student listed none, so `labs` has them all.
  group: Text?,
  was_granted: Bool,  // Before this run.
}

// The requests are in the order that they're served, so a lower RequestId is a better rank.
pub type Term {
  pub readonly sections: List<Section>,
  pub readonly students: List<Student>,
  pub readonly requests: List<Request>,
  pub readonly groups: Groups,
  pub readonly office: ProofOnly<Records>,  // What it was read from.
}
  // It says what the records do.
  claim has_distinct_ids(@office)
  claim @sections.size == @office.sections.size and every id, section in @sections {
    is_same_section(@office, @office.sections[id], section)
      and has_same_reservations(@office, @students, @office.sections[id], section)
  }
  claim are_linked(@sections)
  claim @students.size == @office.students.size
    and every id, student in @students { is_same_student(@office, @office.students[id], student) }
  claim every request in @requests { is_same_request(@office, request) }
  // It has each request once.
  claim every number in 1..=@office.requests.size {
    any request in @requests { request.number == number }
  }
  claim every i, a in @requests {
    every j, b in @requests { i == j or a.number != b.number }
  }
  claim indexes(@groups, @requests) and keep_labs_apart(@sections, @requests)

pub fn Section.is_lab(self) -> Bool { not @lectures.is_empty() }

pub fn Term.of(office: Records) -> Term {
  claim if succeeds {
    identical(result.office, office) and spells_majors_one_way(office)
  }

  claim if succeeds {
    spells_courses_one_way(office) and spells_groups_one_way(office)
  }

  names = Names.of(office)
  var sections = office.sections.map(section => names.read_section(section))
  link_labs(edit sections)
  students = office.students.map(student => names.read_student(student))

  var requests = List<Request>(), groups = Groups()
  for at, request in office.requests {
    invariant requests.size == at
    invariant every i, each in requests { each.number == i + 1 and is_same_request(office, each) }
    invariant indexes(groups, requests) and keep_labs_apart(sections, requests)

    next = names.read_request(sections, request, at + 1)
    groups.add(sections, requests, next)
    requests.push(next)
  }

  check_spellings(office)  // Any other mistake is named before a spelling.
  requests.sort_by(request => request.rank)
  Term { sections, students, requests, groups, office: proof_only(office) }
}

pub fn Term.names(self, ids: [SectionId]) -> List<Text> {
  claim stand_for(@office, ids, result)

  ids.map(id => copy @sections[id].name)
}

// The number that stands for each name in the records.
type Names {
  sections: Map<Text, SectionId>,
  students: Map<Text, StudentId>,
  majors: Map<Text?, Major>,
  office: ProofOnly<Records>,
}
  claim every name, id in @sections {
    @office.sections.get(id) is some(section) and section.id == name
  }
  claim every name, id in @students {
    @office.students.get(id) is some(student) and student.id == name
  }
  claim every a, major in @majors {
    every b, other in @majors { a == b or major != other }
  }

fn Names.of(office: Records) -> Names {
  claim if succeeds {
    identical(result.office, office) and has_distinct_ids(office)
  }

  var sections = Map<Text, SectionId>(), students = Map<Text, StudentId>()
  for at, section in office.sections {
    invariant every i in 0..at { sections.get(office.sections[i].id) == i }

    if sections.put(section.id, at) is not none { refuse(:section(section.id), :repeated_id) }
  }

  for at, student in office.students {
    invariant every i in 0..at { students.get(office.students[i].id) == i }

    if students.put(student.id, at) is not none { refuse(:student(student.id), :repeated_id) }
  }

  Names { sections, students, majors: number_majors(office), office: proof_only(office) }
}

fn number_majors(office: Records) -> Map<Text?, Major> {
  claim every a, major in result {
    every b, other in result { a == b or major != other }
  }

  var names = office.students.map(student => student.major)
  for section in office.sections {
    for name, _ in section.reserved { names.push(name) }
  }

  var majors = Map<Text?, Major>()
  for at, name in names {
    invariant every each, major in majors { major < at and names[major] == each }

    majors[name] = at
  }

  majors
}

fn Names.section(self, name: Str, source: Source) -> SectionId {
  @sections.get(name) else refuse(source, :unknown_section(name))
}

fn Names.section_list(self, names: [Text], source: Source) -> List<SectionId> {
  claim if succeeds { stand_for(@office, result, names) }

  var ids = Set<SectionId>()
  for at, name in names {
    invariant stand_for(@office, ids.keys(), names[..at])

    id = @section(name, source)
    if ids.has(id) { refuse(source, :repeated_section(name)) }
    ids.add(id)
  }

  ids.keys()
}

fn Names.read_section(self, section: records.Section) -> Section {
  claim if succeeds {
    is_same_section(@office, section, result) and result.lectures.is_empty()
  }

  claim if succeeds {
    result.reserved.size == section.reserved.size
      and every at, entry in section.reserved.entry_list() {
        result.reserved[at].places == entry.value
          and @majors.get(entry.key) == result.reserved[at].major
      }
  }

  source = Source.section(section.id)
  var reserved = List<Reservation>(), unreserved = section.capacity
  for major, places in section.reserved {
    if places > unreserved { refuse(source, :too_many_reserved) }
    unreserved -= places
    reserved.push(Reservation { major: @majors[major], places })
  }

  Section {
    name: section.id,
    course: unless_blank(section.course),
    credits: section.credits,
    capacity: section.capacity,
    meetings: section.meetings,
    reserved,
    labs: @section_list(section.labs, source),
  }
}

// Tells each lab which lectures it serves.
fn link_labs(edit sections: List<Section>) {
  proved require every section in sections { section.lectures.is_empty() }

  claim if succeeds { are_linked(sections) }
  claim differ_only_in_lectures(sections, old sections)

  for lecture in 0..sections.size {
    for at, lab in copy sections[lecture].labs {
      invariant every id, each in sections {
        every other: SectionId {
          each.lectures.has(other)
            == ((other < lecture and (old sections)[other].labs.has(id))
              or (other == lecture and (old sections)[lecture].labs[..at].has(id)))
        }
      }

      if not sections[lab].labs.is_empty() {
        refuse(:section(sections[lecture].name), :lab_has_labs(sections[lab].name))
      }

      sections[lab].lectures.push(lecture)
    }
  }
}

spec fn differ_only_in_lectures(now: [Section], before: [Section]) -> Bool {
  now.size == before.size and every id, section in now {
    identical(section, Section { ..before[id], lectures: section.lectures })
  }
}

fn Names.read_student(self, student: records.Student) -> Student {
  claim if succeeds {
    is_same_student(@office, student, result) and @majors.get(student.major) == result.major
  }

  Student {
    name: student.id,
    major: @majors[student.major],
    credit_limit: student.credit_limit,
    enrolled: @section_list(student.enrolled, :student(student.id)),
  }
}

fn Names.read_request(
  self,
  sections: [Section],
  request: records.Request,
  number: Size,
) -> Request {
  proved require @office.requests.get(number - 1) is some(listed) and identical(listed, request)
  proved require sections.size == @office.sections.size and every id, section in sections {
    stand_for(@office, section.labs, @office.sections[id].labs)
  }

  claim if succeeds { result.number == number and is_same_request(@office, result) }

  source = Source.request(number)
  student = @students.get(request.student) else refuse(source, :unknown_student(request.student))
  section = @section(request.add, source)
  drops = @section_list(request.drop, source)
  if drops.has(section) { refuse(source, :drops_what_it_adds) }

  offered = sections[section].labs
  listed = @section_list(request.labs, source)
  if listed.first_where(lab => not offered.has(lab)) is some(stray) {
    refuse(source, :not_its_lab(sections[stray].name))
  }

  takes_any_lab = listed.is_empty()
  labs = if takes_any_lab { offered } else { listed }
  Request {
    number,
    rank: request.rank,
    student,
    section,
    drops,
    labs,
    takes_any_lab,
    group: unless_blank(request.group),
    was_granted: request.granted == true,
  }
}
