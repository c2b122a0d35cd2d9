// The words that `clear`'s claims are written in. They speak only of the office's records and of
// ids, and call none of the code that they judge. A schedule is a list of section ids.
import ./records { Records, Section, Student }
import ./reports { Grant, Report, Step }
import ./timetable { coincide }

// Someone who took both sections would have to be in two places at once.
pub spec fn clash(a: Section, b: Section) -> Bool {
  a.id != b.id and any x in a.meetings {
    any y in b.meetings { coincide(x, y) }
  }
}

// Any two sections that clash were both there before.
pub spec fn no_new_clash(office: Records, before: [Text], after: [Text]) -> Bool {
  every a in office.sections {
    every b in office.sections {
      if after.has(a.id) and after.has(b.id) and clash(a, b) {
        before.has(a.id) and before.has(b.id)
      }
    }
  }
}

// The schedule has this lecture and none of its labs, or this lab and none of its lectures.
pub spec fn is_alone(office: Records, schedule: [Text], section: Section) -> Bool {
  lacks_lab = not section.labs.is_empty() and every lab in section.labs { not schedule.has(lab) }
  is_lab = any lecture in office.sections { lecture.labs.has(section.id) }
  has_lecture = any lecture in office.sections {
    lecture.labs.has(section.id) and schedule.has(lecture.id)
  }

  schedule.has(section.id) and (lacks_lab or (is_lab and not has_lecture))
}

pub spec fn no_newly_split_pair(office: Records, before: [Text], after: [Text]) -> Bool {
  every section in office.sections {
    if is_alone(office, after, section) { is_alone(office, before, section) }
  }
}

// In hundredths of a credit.
pub spec fn credits_for(office: Records, id: Text) -> Int {
  section = office.sections.first_where(each => each.id == id) else return 0
  section.credits.units
}

pub spec fn credits_in(office: Records, schedule: [Text]) -> Int {
  schedule.sum(id => credits_for(office, id))
}

// The student may go from one schedule to the other, if the sections have room.
pub spec fn suits(office: Records, student: Student, before: [Text], after: [Text]) -> Bool {
  no_new_clash(office, before, after)
    and no_newly_split_pair(office, before, after)
    and credits_in(office, after) <= student.credit_limit.units
}

pub spec fn with_grant(schedule: [Text], grant: Grant) -> [Text] {
  schedule.filter(id => not grant.dropped.has(id)) + grant.added
}

// A student's schedule once the grants that name them have been entered, one after another.
pub spec fn with_grants(student: Student, schedule: [Text], grants: [Grant]) -> [Text] {
  last = grants.last() else return schedule
  before = with_grants(student, schedule, grants[..grants.size - 1])
  if last.student == student.id { with_grant(before, last) } else { before }
}

// A student's schedule once these steps have been entered in the records.
pub spec fn schedule_after(student: Student, steps: [Step]) -> [Text] {
  last = steps.last() else return student.enrolled
  with_grants(student, schedule_after(student, steps[..steps.size - 1]), last.grants)
}

// The report has every student's schedule as its steps leave it, with its true credits.
pub spec fn lists_every_student(office: Records, report: Report) -> Bool {
  report.schedules.size == office.students.size and every at, schedule in report.schedules {
    schedule.student == office.students[at].id
      and schedule.sections == schedule_after(office.students[at], report.steps)
      and schedule.credits.units == credits_in(office, schedule.sections)
  }
}

// Each schedule in the report is the one in the records, or else suits its student.
pub spec fn harms_no_schedule(office: Records, report: Report) -> Bool {
  every at, student in office.students {
    report.schedules.get(at) is some(now)
      and (now.sections == student.enrolled
        or suits(office, student, student.enrolled, now.sections))
  }
}
