// What it means for a Term to say the same as the records that it was read from. Only claims use
// it.
import ./records { Records }
import ./term { Request, Section, SectionId, Student }

// These numbers stand for these ids, in the same order.
pub spec fn stand_for(office: Records, ids: [SectionId], names: [Text]) -> Bool {
  ids.size == names.size and every at, id in ids {
    office.sections.get(id) is some(section) and section.id == names[at]
  }
}

pub spec fn has_distinct_ids(office: Records) -> Bool {
  sections_differ = every i, a in office.sections {
    every j, b in office.sections { i == j or a.id != b.id }
  }

  students_differ = every i, a in office.students {
    every j, b in office.students { i == j or a.id != b.id }
  }

  sections_differ and students_differ
}

pub spec fn is_same_section(office: Records, listed: records.Section, section: Section) -> Bool {
  has_course = listed.course is some(name) and not name.is_blank()
  section.name == listed.id
    and section.course == (if has_course { listed.course } else { none })
    and section.credits == listed.credits
    and section.capacity == listed.capacity
    and section.meetings == listed.meetings
    and stand_for(office, section.labs, listed.labs)
}

// Each lab knows which lectures list it.
pub spec fn are_linked(sections: [Section]) -> Bool {
  every id, lab in sections {
    every other: SectionId {
      lab.lectures.has(other) == (sections.get(other) is some(lecture) and lecture.labs.has(id))
    }
  }
}

// A student's number for their major matches a reservation's just when the names do.
pub spec fn has_same_reservations(
  office: Records,
  students: [Student],
  listed: records.Section,
  section: Section,
) -> Bool {
  section.reserved.size == listed.reserved.size and every at, kept in section.reserved {
    kept.places == listed.reserved.entry_list()[at].value and every who, student in students {
      office.students.get(who) is some(named)
        and (student.major == kept.major) == (named.major == listed.reserved.entry_list()[at].key)
    }
  }
}

pub spec fn is_same_student(office: Records, listed: records.Student, student: Student) -> Bool {
  student.name == listed.id
    and student.credit_limit == listed.credit_limit
    and stand_for(office, student.enrolled, listed.enrolled)
}

pub spec fn is_same_request(office: Records, request: Request) -> Bool {
  office.requests.get(request.number - 1) is some(listed)
    and office.students.get(request.student) is some(student)
    and office.sections.get(request.section) is some(section)
    and request.rank == listed.rank
    and request.was_granted == (listed.granted == true)
    and student.id == listed.student
    and section.id == listed.add
    and request.group
      == (if listed.group is some(name) and not name.is_blank() { listed.group } else { none })
    and stand_for(office, request.drops, listed.drop)
    and (every lab in listed.labs { section.labs.has(lab) })
    and stand_for(
      office,
      request.labs,
      if listed.labs.is_empty() { section.labs } else { listed.labs },
    )
}
