// The records, once they've been checked, with each id replaced by a position in a list.
import ./groups { Groups, indexes, keep_labs_apart }
import ./numbering { Numbering, link_labs }
import ./records { Credits, Meeting, Records }
import ./rules { spells_courses_one_way, spells_groups_one_way, spells_majors_one_way }
import ./spellings { check_spellings }
import ./term_spec {
  are_linked, has_distinct_ids, has_same_reservations, is_same_request, is_same_section,
  is_same_student, stand_for,
}

pub type SectionId = Size
pub type StudentId = Size
pub type RequestId = Size
pub type Major = Size  // Students who have no major share a number that nothing is reserved for.

pub data Reservation { major: Major, places: Size }

pub data Section {
  name: Text,
  course: Text?,
  credits: Credits,
  capacity: Size,
  meetings: List<Meeting>,
  reserved: List<Reservation>,
  labs: List<SectionId>,
  lectures: List<SectionId> = [],  // The sections that list this one as a lab.
}

pub data Student { name: Text, major: Major, credit_limit: Credits, enrolled: List<SectionId> }

pub data Request {
  number: Size,  // Where it was in the records, counting from 1.
  rank: Int,
  student: StudentId,
  section: SectionId,
  drops: List<SectionId>,
  labs: List<SectionId>,  // The labs that will do, best first. It's empty if none is required.
  takes_any_lab: Bool,    // The student listed none, so `labs` has them all.
  group: Text?,
  was_granted: Bool,  // Before this run.
}

// The requests are in the order that they're served, so a lower RequestId is a better rank.
pub type Term {
  pub readonly sections: List<Section>,
  pub readonly students: List<Student>,
  pub readonly requests: List<Request>,
  pub readonly groups: Groups,
  pub readonly office: ProofOnly<Records>,  // What it was read from.
}
  // It says what the records do.
  claim has_distinct_ids(@office)
  claim @sections.size == @office.sections.size and every id, section in @sections {
    is_same_section(@office, @office.sections[id], section)
      and has_same_reservations(@office, @students, @office.sections[id], section)
  }
  claim are_linked(@sections)
  claim @students.size == @office.students.size
    and every id, student in @students { is_same_student(@office, @office.students[id], student) }
  claim every request in @requests { is_same_request(@office, request) }
  // It has each request once.
  claim every number in 1..=@office.requests.size {
    any request in @requests { request.number == number }
  }
  claim every i, a in @requests {
    every j, b in @requests { i == j or a.number != b.number }
  }
  claim indexes(@groups, @requests) and keep_labs_apart(@sections, @requests)

pub fn Section.is_lab(self) -> Bool { not @lectures.is_empty() }

pub fn Term.of(office: Records) -> Term {
  claim if succeeds {
    identical(result.office, office) and spells_majors_one_way(office)
  }

  claim if succeeds {
    spells_courses_one_way(office) and spells_groups_one_way(office)
  }

  numbering = Numbering.of(office)
  var sections = office.sections.map(section => numbering.read_section(section))
  link_labs(edit sections)
  students = office.students.map(student => numbering.read_student(student))

  var requests = List<Request>(), groups = Groups()
  for at, request in office.requests {
    invariant requests.size == at
    invariant every i, each in requests { each.number == i + 1 and is_same_request(office, each) }
    invariant indexes(groups, requests) and keep_labs_apart(sections, requests)

    next = numbering.read_request(sections, request, at + 1)
    groups.add(sections, requests, next)
    requests.push(next)
  }

  check_spellings(office)  // Any other mistake is named before a spelling.
  requests.sort_by(request => request.rank)
  Term { sections, students, requests, groups, office: proof_only(office) }
}

pub fn Term.names(self, ids: [SectionId]) -> List<Text> {
  claim stand_for(@office, ids, result)

  ids.map(id => copy @sections[id].name)
}
