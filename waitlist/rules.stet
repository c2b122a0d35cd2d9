// The words that the library's claims are written in. They speak only of the office's records and
// of ids, and call none of the code that they judge. A schedule is a list of section ids.
import ./records { Records, Request, Section, Student }
import ./reports { Grant, NotNeeded, Report, Step }
import ./timetable { coincide }

// The two differ, but only in the case of the letters A to Z or in spaces at either end.
pub spec fn is_respelling(a: Text, b: Text) -> Bool {
  a != b and a.trim_chars(" ").lower_ascii() == b.trim_chars(" ").lower_ascii()
}

// No student's major is another spelling of one that any section has a reservation for.
pub spec fn spells_majors_one_way(office: Records) -> Bool {
  every student in office.students {
    every section in office.sections {
      every kept, _ in section.reserved {
        if student.major is some(major) { not is_respelling(major, kept) }
      }
    }
  }
}

// Neither name is missing or blank, and each is another spelling of the other.
pub spec fn is_spelled_twice(a: Text?, b: Text?) -> Bool {
  a is some(x) and b is some(y) and not x.is_blank() and not y.is_blank() and is_respelling(x, y)
}

pub spec fn spells_courses_one_way(office: Records) -> Bool {
  every a in office.sections {
    every b in office.sections { not is_spelled_twice(a.course, b.course) }
  }
}

// Two students may spell theirs differently.
pub spec fn spells_groups_one_way(office: Records) -> Bool {
  every a in office.requests {
    every b in office.requests {
      a.student != b.student or not is_spelled_twice(a.group, b.group)
    }
  }
}

// Someone who took both sections would have to be in two places at once.
pub spec fn clash(a: Section, b: Section) -> Bool {
  a.id != b.id and any x in a.meetings {
    any y in b.meetings { coincide(x, y) }
  }
}

// Any two sections that clash were both there before.
pub spec fn no_new_clash(office: Records, before: [Text], after: [Text]) -> Bool {
  every a in office.sections {
    every b in office.sections {
      if after.has(a.id) and after.has(b.id) and clash(a, b) {
        before.has(a.id) and before.has(b.id)
      }
    }
  }
}

// Two sections of one course, other than a lecture and its own lab.
pub spec fn repeat(a: Section, b: Section) -> Bool {
  a.id != b.id
    and a.course is some(name)
    and not name.is_blank()
    and a.course == b.course
    and not a.labs.has(b.id)
    and not b.labs.has(a.id)
}

// Any two sections that repeat a course were both there before.
pub spec fn no_new_repeat(office: Records, before: [Text], after: [Text]) -> Bool {
  every a in office.sections {
    every b in office.sections {
      if after.has(a.id) and after.has(b.id) and repeat(a, b) {
        before.has(a.id) and before.has(b.id)
      }
    }
  }
}

// No lecture in the new schedule has a new lab there beside another of its labs. That's a rule for
// one grant, since a later one may add a lecture to two labs that the student has by then.
pub spec fn no_second_lab(office: Records, before: [Text], after: [Text]) -> Bool {
  every lecture in office.sections {
    every a in lecture.labs {
      every b in lecture.labs {
        if a != b and after.has(lecture.id) and after.has(a) and after.has(b) { before.has(a) }
      }
    }
  }
}

// The schedule has this lecture and none of its labs, or this lab and none of its lectures.
pub spec fn is_alone(office: Records, schedule: [Text], section: Section) -> Bool {
  lacks_lab = not section.labs.is_empty() and every lab in section.labs { not schedule.has(lab) }
  is_lab = any lecture in office.sections { lecture.labs.has(section.id) }
  has_lecture = any lecture in office.sections {
    lecture.labs.has(section.id) and schedule.has(lecture.id)
  }

  schedule.has(section.id) and (lacks_lab or (is_lab and not has_lecture))
}

pub spec fn no_newly_split_pair(office: Records, before: [Text], after: [Text]) -> Bool {
  every section in office.sections {
    if is_alone(office, after, section) { is_alone(office, before, section) }
  }
}

// In hundredths of a credit.
pub spec fn credits_for(office: Records, id: Text) -> Int {
  section = office.sections.first_where(each => each.id == id) else return 0
  section.credits.units
}

pub spec fn credits_in(office: Records, schedule: [Text]) -> Int {
  schedule.sum(id => credits_for(office, id))
}

// The student may go from one schedule to the other, if the sections have room.
pub spec fn suits(office: Records, student: Student, before: [Text], after: [Text]) -> Bool {
  no_new_clash(office, before, after)
    and no_new_repeat(office, before, after)
    and no_newly_split_pair(office, before, after)
    and credits_in(office, after) <= student.credit_limit.units
}

pub spec fn with_grant(schedule: [Text], grant: Grant) -> [Text] {
  schedule.filter(id => not grant.dropped.has(id)) + grant.added
}

// A student's schedule once the grants that name them have been entered, one after another.
pub spec fn with_grants(student: Student, schedule: [Text], grants: [Grant]) -> [Text] {
  last = grants.last() else return schedule
  before = with_grants(student, schedule, grants[..grants.size - 1])
  if last.student == student.id { with_grant(before, last) } else { before }
}

// A student's schedule once these steps have been entered in the records.
pub spec fn schedule_after(student: Student, steps: [Step]) -> [Text] {
  last = steps.last() else return student.enrolled
  with_grants(student, schedule_after(student, steps[..steps.size - 1]), last.grants)
}

pub spec fn share_a_group(a: Request, b: Request) -> Bool {
  a.student == b.student and a.group is some(name) and not name.is_blank() and a.group == b.group
}

// Where the records list the best section of this request's group that's in the schedule.
pub spec fn current_choice_at(office: Records, schedule: [Text], request: Request) -> Int? {
  office.requests.find_where(each => share_a_group(request, each) and schedule.has(each.add))
}

// The request with this number is better than any section of its group that's in the schedule.
pub spec fn is_needed(office: Records, schedule: [Text], number: Int) -> Bool {
  request = office.requests.get(number - 1) else return false
  at = current_choice_at(office, schedule, request) else return true
  number - 1 < at
}

// A request drops its group's current choice if there is one, and otherwise what it names.
pub spec fn drop_of(office: Records, schedule: [Text], request: Request) -> [Text] {
  at = current_choice_at(office, schedule, request) else return request.drop
  [office.requests[at].add]
}

// The drop has this section, or a lecture that it's a lab of.
pub spec fn offers(office: Records, drop: [Text], id: Text) -> Bool {
  drop.has(id) or any lecture in office.sections { drop.has(lecture.id) and lecture.labs.has(id) }
}

pub spec fn accepts_lab(office: Records, request: Request, id: Text) -> Bool {
  if not request.labs.is_empty() { return request.labs.has(id) }
  any lecture in office.sections { lecture.id == request.add and lecture.labs.has(id) }
}

// The grant gives its request's student the section that they asked for, and at most one lab that
// they'd accept. It takes nothing that they didn't offer. It takes all that they named, unless it's
// a lab that they can keep. If they have a current choice, it's a move up, and names only that.
pub spec fn is_as_asked(office: Records, before: [Text], grant: Grant) -> Bool {
  request = office.requests.get(grant.request - 1) else return false
  adds_what_was_asked = grant.added.has(request.add)
    and grant.added.size <= 2
    and every id in grant.added {
      not before.has(id) and (id == request.add or accepts_lab(office, request, id))
    }

  drop = drop_of(office, before, request)
  drops_only_offers = every id in grant.dropped { before.has(id) and offers(office, drop, id) }
  drops_all_named = every id in drop {
    before.has(id) and (grant.dropped.has(id) or accepts_lab(office, request, id))
  }

  grant.student == request.student
    and is_needed(office, before, grant.request)
    and adds_what_was_asked
    and drops_only_offers
    and drops_all_named
}

// The grant gives one section of its group and no other. If the student had any, then it's better
// than all of those, and they lose just one of them, and nothing else but its labs.
pub spec fn only_trades_up(office: Records, before: [Text], grant: Grant) -> Bool {
  request = office.requests.get(grant.request - 1) else return false
  is_exchange = any fallback in office.requests {
    share_a_group(request, fallback)
      and grant.dropped.has(fallback.add)
      and every id in grant.dropped { offers(office, [fallback.add], id) }
  }

  every at, other in office.requests {
    if share_a_group(request, other) {
      grant.added.has(other.add) == (other.add == request.add)
        and if before.has(other.add) { grant.request - 1 < at and is_exchange }
    }
  }
}

// Entered after the steps that are done, each of these grants in turn is as asked, suits its
// student, gives none of their lectures a second lab and only trades up within its group.
pub spec fn are_allowed(office: Records, done: [Step], grants: [Grant]) -> Bool {
  every at, grant in grants {
    any student in office.students {
      student.id == grant.student
        and is_allowed(
          office,
          student,
          with_grants(student, schedule_after(student, done), grants[..at]),
          grant,
        )
    }
  }
}

pub spec fn is_allowed(office: Records, student: Student, before: [Text], grant: Grant) -> Bool {
  after = with_grant(before, grant)
  is_as_asked(office, before, grant)
    and suits(office, student, before, after)
    and no_second_lab(office, before, after)
    and only_trades_up(office, before, grant)
}

// How many students are in a section once these steps have been entered.
pub spec fn class_size(students: [Student], steps: [Step], id: Text) -> Int {
  students.sum(student => schedule_after(student, steps).count_of(id))
}

pub spec fn majors_in_class(students: [Student], steps: [Step], id: Text, major: Text) -> Int {
  students.sum(student => if student.major == major {
    schedule_after(student, steps).count_of(id)
  } else {
    0
  })
}

// The section is within its capacity, and this major's students either fit in its own reserved
// places or leave all of the other majors' unfilled ones free.
pub spec fn has_room_for(office: Records, steps: [Step], section: Section, major: Text?) -> Bool {
  size = class_size(office.students, steps, section.id)
  quotas = section.reserved.entry_list()
  is_in_quota = any quota in quotas {
    major == quota.key
      and majors_in_class(office.students, steps, section.id, quota.key) <= quota.value
  }

  kept_for_others = quotas.sum(quota => if major == quota.key {
    0
  } else {
    max(quota.value - majors_in_class(office.students, steps, section.id, quota.key), 0)
  })

  size <= section.capacity and (is_in_quota or size + kept_for_others <= section.capacity)
}

// Once these steps have been entered, there's room for everyone whom the grants let in.
pub spec fn have_places(office: Records, steps: [Step], grants: [Grant]) -> Bool {
  every grant in grants {
    every student in office.students {
      every section in office.sections {
        if student.id == grant.student and grant.added.has(section.id) {
          has_room_for(office, steps, section, student.major)
        }
      }
    }
  }
}

// No section is over its capacity, unless it came in that way and hasn't grown.
pub spec fn overfills_nothing(office: Records, steps: [Step]) -> Bool {
  every section in office.sections {
    class_size(office.students, steps, section.id)
      <= max(section.capacity, class_size(office.students, [], section.id))
  }
}

// The report has every student's schedule as its steps leave it, with its true credits.
pub spec fn lists_every_student(office: Records, report: Report) -> Bool {
  report.schedules.size == office.students.size and every at, schedule in report.schedules {
    schedule.student == office.students[at].id
      and schedule.sections == schedule_after(office.students[at], report.steps)
      and schedule.credits.units == credits_in(office, schedule.sections)
  }
}

// Each schedule in the report is the one in the records, or else suits its student.
pub spec fn harms_no_schedule(office: Records, report: Report) -> Bool {
  every at, student in office.students {
    report.schedules.get(at) is some(now)
      and (now.sections == student.enrolled
        or suits(office, student, student.enrolled, now.sections))
  }
}

pub spec fn times_granted(steps: [Step], number: Int) -> Int {
  steps.sum(step => step.grants.count(grant => grant.request == number))
}

// Each request is granted once, listed once as waiting, or listed once as no longer needed. But one
// that's marked as granted is none of these.
pub spec fn accounts_for_every_request(office: Records, report: Report) -> Bool {
  every number in 1..=office.requests.size {
    times_granted(report.steps, number)
        + report.waiting.count(each => each.request == number)
        + report.not_needed.count(each => each.request == number)
      == if office.requests[number - 1].granted == true { 0 } else { 1 }
  }
}

// The entry's request is no better than its group's current choice, which it names.
pub spec fn is_outdone(office: Records, schedule: [Text], entry: NotNeeded) -> Bool {
  request = office.requests.get(entry.request - 1) else return false
  at = current_choice_at(office, schedule, request) else return false
  at <= entry.request - 1
    and entry.student == request.student
    and entry.section == request.add
    and entry.held == office.requests[at].add
}

// Going by the final schedules, each request that waits is still needed, and the others aren't.
pub spec fn lists_what_is_needed(office: Records, report: Report) -> Bool {
  waiting_are = every entry in report.waiting {
    office.requests.get(entry.request - 1) is some(request) and any student in office.students {
      student.id == request.student
        and is_needed(office, schedule_after(student, report.steps), entry.request)
    }
  }

  waiting_are and every entry in report.not_needed {
    any student in office.students {
      student.id == entry.student
        and is_outdone(office, schedule_after(student, report.steps), entry)
    }
  }
}

// A section is listed as overfull just when it is.
pub spec fn lists_the_overfull(office: Records, report: Report) -> Bool {
  every section in office.sections {
    report.overfull.has(section.id)
      == (class_size(office.students, report.steps, section.id) > section.capacity)
  }
}

// The next records have the same sections, and the same students in the report's schedules.
pub spec fn enrolls_as_reported(office: Records, report: Report, next: Records) -> Bool {
  identical(next.sections, office.sections)
    and next.students.size == office.students.size
    and every at, student in next.students {
      report.schedules.get(at) is some(schedule)
        and schedule.student == student.id
        and schedule.sections == student.enrolled
        and student.id == office.students[at].id
        and student.major == office.students[at].major
        and student.credit_limit == office.students[at].credit_limit
    }
}

// The report lists the request at this position as waiting.
pub spec fn is_waiting(report: Report, at: Int) -> Bool {
  any entry in report.waiting { entry.request == at + 1 }
}

// The request at this position is in a group in which some request waits.
pub spec fn is_in_waiting_group(office: Records, report: Report, at: Int) -> Bool {
  office.requests.get(at) is some(request)
    and any i, other in office.requests { is_waiting(report, i) and share_a_group(request, other) }
}

// The positions of those among the first `count` requests that aren't finished with.
pub spec fn carried_positions(office: Records, report: Report, count: Int) -> [Int] {
  range_list(0, count)
    .filter(at => is_waiting(report, at) or is_in_waiting_group(office, report, at))
}

// The request at this position has been granted, in the report or before it.
pub spec fn has_been_granted(office: Records, report: Report, at: Int) -> Bool {
  office.requests.get(at)?.granted == true or times_granted(report.steps, at + 1) > 0
}

// It's the request at this position, unchanged but for having a mark just if it has been granted.
pub spec fn is_carried_from(office: Records, report: Report, at: Int, request: Request) -> Bool {
  office.requests.get(at) is some(listed)
    and request == Request { ..listed, granted: request.granted }
    and if has_been_granted(office, report, at) {
      request.granted == true
    } else {
      request.granted is none
    }
}

// The next records have just the waiting requests and the rest of their groups, in order.
pub spec fn carries_over_requests(office: Records, report: Report, next: Records) -> Bool {
  kept = carried_positions(office, report, office.requests.size)
  next.requests.size == kept.size
    and every i, request in next.requests { is_carried_from(office, report, kept[i], request) }
}

// Each waiting request is in the next records, and would cost its student the same classes there.
pub spec fn keeps_every_offer(office: Records, report: Report, next: Records) -> Bool {
  every at, request in office.requests {
    if is_waiting(report, at) {
      next.requests.has(Request { ..request, granted: none }) and every student in next.students {
        if student.id == request.student {
          drop_of(next, student.enrolled, request) == drop_of(office, student.enrolled, request)
        }
      }
    }
  }
}

// Every choice of a group in which a request waits is in the next records, at the same rank.
pub spec fn forgets_no_choice(office: Records, report: Report, next: Records) -> Bool {
  every at, request in office.requests {
    every choice in office.requests {
      if is_waiting(report, at) and share_a_group(request, choice) {
        any kept in next.requests {
          share_a_group(request, kept) and kept.add == choice.add and kept.rank == choice.rank
        }
      }
    }
  }
}
