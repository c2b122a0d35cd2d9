// Gives each id in the records a number, and puts their sections, students and requests in those
// terms. It refuses any of them that has a mistake of its own.
import ./mistakes { Source, refuse }
import ./records { Records }
import ./spellings { unless_blank }
import ./term { Major, Request, Reservation, Section, SectionId, Student, StudentId }
import ./term_spec {
  are_linked, has_distinct_ids, is_same_request, is_same_section, is_same_student, stand_for,
}

// The number that stands for each name in the records.
pub type Numbering {
  sections: Map<Text, SectionId>,
  students: Map<Text, StudentId>,
  pub readonly majors: Map<Text?, Major>,
  pub readonly office: ProofOnly<Records>,
}
  claim every name, id in @sections {
    @office.sections.get(id) is some(section) and section.id == name
  }
  claim every name, id in @students {
    @office.students.get(id) is some(student) and student.id == name
  }
  claim every a, major in @majors {
    every b, other in @majors { a == b or major != other }
  }

pub fn Numbering.of(office: Records) -> Numbering {
  claim if succeeds {
    identical(result.office, office) and has_distinct_ids(office)
  }

  var sections = Map<Text, SectionId>(), students = Map<Text, StudentId>()
  for at, section in office.sections {
    invariant every i in 0..at { sections.get(office.sections[i].id) == i }

    if sections.put(section.id, at) is not none { refuse(:section(section.id), :repeated_id) }
  }

  for at, student in office.students {
    invariant every i in 0..at { students.get(office.students[i].id) == i }

    if students.put(student.id, at) is not none { refuse(:student(student.id), :repeated_id) }
  }

  Numbering { sections, students, majors: number_majors(office), office: proof_only(office) }
}

fn number_majors(office: Records) -> Map<Text?, Major> {
  claim every a, major in result {
    every b, other in result { a == b or major != other }
  }

  var names = office.students.map(student => student.major)
  for section in office.sections {
    for name, _ in section.reserved { names.push(name) }
  }

  var majors = Map<Text?, Major>()
  for at, name in names {
    invariant every each, major in majors { major < at and names[major] == each }

    majors[name] = at
  }

  majors
}

fn Numbering.section(self, name: Str, source: Source) -> SectionId {
  @sections.get(name) else refuse(source, :unknown_section(name))
}

fn Numbering.section_list(self, names: [Text], source: Source) -> List<SectionId> {
  claim if succeeds { stand_for(@office, result, names) }

  var ids = Set<SectionId>()
  for at, name in names {
    invariant stand_for(@office, ids.keys(), names[..at])

    id = @section(name, source)
    if ids.has(id) { refuse(source, :repeated_section(name)) }
    ids.add(id)
  }

  ids.keys()
}

pub fn Numbering.read_section(self, section: records.Section) -> Section {
  claim if succeeds {
    is_same_section(@office, section, result) and result.lectures.is_empty()
  }

  claim if succeeds {
    result.reserved.size == section.reserved.size
      and every at, entry in section.reserved.entry_list() {
        result.reserved[at].places == entry.value
          and @majors.get(entry.key) == result.reserved[at].major
      }
  }

  source = Source.section(section.id)
  var reserved = List<Reservation>(), unreserved = section.capacity
  for major, places in section.reserved {
    if places > unreserved { refuse(source, :too_many_reserved) }
    unreserved -= places
    reserved.push(Reservation { major: @majors[major], places })
  }

  Section {
    name: section.id,
    course: unless_blank(section.course),
    credits: section.credits,
    capacity: section.capacity,
    meetings: section.meetings,
    reserved,
    labs: @section_list(section.labs, source),
  }
}

// Tells each lab which lectures it serves.
pub fn link_labs(edit sections: List<Section>) {
  proved require every section in sections { section.lectures.is_empty() }

  claim if succeeds { are_linked(sections) }
  claim differ_only_in_lectures(sections, old sections)

  for lecture in 0..sections.size {
    for at, lab in copy sections[lecture].labs {
      invariant every id, each in sections {
        every other: SectionId {
          each.lectures.has(other)
            == ((other < lecture and (old sections)[other].labs.has(id))
              or (other == lecture and (old sections)[lecture].labs[..at].has(id)))
        }
      }

      if not sections[lab].labs.is_empty() {
        refuse(:section(sections[lecture].name), :lab_has_labs(sections[lab].name))
      }

      sections[lab].lectures.push(lecture)
    }
  }
}

pub spec fn differ_only_in_lectures(now: [Section], before: [Section]) -> Bool {
  now.size == before.size and every id, section in now {
    identical(section, Section { ..before[id], lectures: section.lectures })
  }
}

pub fn Numbering.read_student(self, student: records.Student) -> Student {
  claim if succeeds {
    is_same_student(@office, student, result) and @majors.get(student.major) == result.major
  }

  Student {
    name: student.id,
    major: @majors[student.major],
    credit_limit: student.credit_limit,
    enrolled: @section_list(student.enrolled, :student(student.id)),
  }
}

pub fn Numbering.read_request(
  self,
  sections: [Section],
  request: records.Request,
  number: Size,
) -> Request {
  proved require @office.requests.get(number - 1) is some(listed) and identical(listed, request)
  proved require sections.size == @office.sections.size and every id, section in sections {
    stand_for(@office, section.labs, @office.sections[id].labs)
  }

  claim if succeeds { result.number == number and is_same_request(@office, result) }

  source = Source.request(number)
  student = @students.get(request.student) else refuse(source, :unknown_student(request.student))
  section = @section(request.add, source)
  drops = @section_list(request.drop, source)
  if drops.has(section) { refuse(source, :drops_what_it_adds) }

  offered = sections[section].labs
  listed = @section_list(request.labs, source)
  if listed.first_where(lab => not offered.has(lab)) is some(stray) {
    refuse(source, :not_its_lab(sections[stray].name))
  }

  takes_any_lab = listed.is_empty()
  labs = if takes_any_lab { offered } else { listed }
  Request {
    number,
    rank: request.rank,
    student,
    section,
    drops,
    labs,
    takes_any_lab,
    group: unless_blank(request.group),
    was_granted: request.granted == true,
  }
}
