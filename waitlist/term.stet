// The records, once they've been checked, with each id replaced by a position in a list.
import ./records { Credits, Meeting, Records }

pub type SectionId = Size
pub type StudentId = Size
pub type RequestId = Size
pub type Major = Size  // Students who have no major share a number that nothing is reserved for.

pub data Reservation { major: Major, places: Size }

pub data Section {
  name: Text,
  course: Text?,
  credits: Credits,
  capacity: Size,
  meetings: List<Meeting>,
  reserved: List<Reservation>,
  labs: List<SectionId>,
  lectures: List<SectionId> = [],  // The sections that list this one as a lab.
}

pub data Student { name: Text, major: Major, credit_limit: Credits, enrolled: List<SectionId> }

pub data Request {
  number: Size,  // Where it was in the records, counting from 1.
  rank: Int,
  student: StudentId,
  section: SectionId,
  drops: List<SectionId>,
  labs: List<SectionId>,  // The labs that will do, best first. It's empty if none is required.
  takes_any_lab: Bool,    // The student listed none, so `labs` has them all.
}

// The requests are in the order that they're served, so a lower RequestId is a better rank.
pub data Term { sections: List<Section>, students: List<Student>, requests: List<Request> }

// The part of the records that has a mistake. Requests are counted from 1.
pub type Source = section(Text) | student(Text) | request(Size)

pub type Mistake =
  | repeated_id
  | unknown_section(Text)
  | unknown_student(Text)
  | repeated_section(Text)
  | too_many_reserved
  | lab_has_labs(Text)
  | not_its_lab(Text)
  | drops_what_it_adds

pub data InvalidRecords { source: Source, mistake: Mistake }

pub InvalidRecords is Shown {
  fn text(self) -> Text {
    source = match @source {
      :section(id) => "section {id}"
      :student(id) => "student {id}"
      :request(number) => "request {number}"
    }

    mistake = match @mistake {
      :repeated_id => "its id is used twice"
      :unknown_section(id) => "there's no section {id}"
      :unknown_student(id) => "there's no student {id}"
      :repeated_section(id) => "it lists {id} twice"
      :too_many_reserved => "it reserves more places than it has"
      :lab_has_labs(id) => "its lab {id} requires a lab too"
      :not_its_lab(id) => "{id} isn't a lab of the section that it adds"
      :drops_what_it_adds => "it drops the section that it adds"
    }

    "{source}: {mistake}"
  }
}

pub fn Section.is_lab(self) -> Bool { not @lectures.is_empty() }

pub fn Term.of(office: Records) -> Term {
  var names = Names.of(office)
  var sections = office.sections.map(section => names.read_section(section))
  link_labs(edit sections)
  students = office.students.map(student => names.read_student(student))

  var term = Term { sections, students, requests: [] }
  for at, request in office.requests {
    term.requests.push(names.read_request(term, request, at + 1))
  }

  term.requests.sort_by(request => request.rank)
  term
}

// The number that stands for each name in the records.
type Names {
  sections: Map<Text, SectionId> = Map(),
  students: Map<Text, StudentId> = Map(),
  majors: Map<Text?, Major> = Map(),
}

fn Names.of(office: Records) -> Names {
  var names = Names {}
  for at, section in office.sections {
    if names.sections.put(section.id, at) is not none { refuse(:section(section.id), :repeated_id) }
  }

  for at, student in office.students {
    if names.students.put(student.id, at) is not none { refuse(:student(student.id), :repeated_id) }
  }

  names
}

fn refuse(source: Source, mistake: Mistake) -> never { fail InvalidRecords { source, mistake } }

fn Names.major(edit self, name: Text?) -> Major {
  next = @majors.size
  @majors.get_or_insert(name, next)
}

fn Names.section(self, name: Str, source: Source) -> SectionId {
  @sections.get(name) else refuse(source, :unknown_section(name))
}

fn Names.section_list(self, names: [Text], source: Source) -> List<SectionId> {
  var ids = Set<SectionId>()
  for name in names {
    id = @section(name, source)
    if ids.has(id) { refuse(source, :repeated_section(name)) }
    ids.add(id)
  }

  ids.keys()
}

fn Names.read_section(edit self, section: records.Section) -> Section {
  source = Source.section(section.id)
  var reserved = List<Reservation>(), unreserved = section.capacity
  for major, places in section.reserved {
    if places > unreserved { refuse(source, :too_many_reserved) }
    unreserved -= places
    reserved.push(Reservation { major: @major(major), places })
  }

  Section {
    name: section.id,
    course: section.course,
    credits: section.credits,
    capacity: section.capacity,
    meetings: section.meetings,
    reserved,
    labs: @section_list(section.labs, source),
  }
}

// Tells each lab which lectures it serves.
fn link_labs(edit sections: List<Section>) {
  for lecture in 0..sections.size {
    for lab in copy sections[lecture].labs {
      if not sections[lab].labs.is_empty() {
        refuse(:section(sections[lecture].name), :lab_has_labs(sections[lab].name))
      }

      sections[lab].lectures.push(lecture)
    }
  }
}

fn Names.read_student(edit self, student: records.Student) -> Student {
  Student {
    name: student.id,
    major: @major(student.major),
    credit_limit: student.credit_limit,
    enrolled: @section_list(student.enrolled, :student(student.id)),
  }
}

fn Names.read_request(self, term: Term, request: records.Request, number: Size) -> Request {
  source = Source.request(number)
  student = @students.get(request.student) else refuse(source, :unknown_student(request.student))
  section = @section(request.add, source)
  drops = @section_list(request.drop, source)
  if drops.has(section) { refuse(source, :drops_what_it_adds) }

  offered = term.sections[section].labs
  listed = @section_list(request.labs, source)
  if listed.first_where(lab => not offered.has(lab)) is some(stray) {
    refuse(source, :not_its_lab(term.sections[stray].name))
  }

  takes_any_lab = listed.is_empty()
  labs = if takes_any_lab { offered } else { listed }
  Request { number, rank: request.rank, student, section, drops, labs, takes_any_lab }
}
