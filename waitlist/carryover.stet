// Turns today's records, and the report on them, into the records for the next run.
import ./records { Records, Request, Student }
import ./reports { Report, Schedule, Step }
import ./rules {
  accounts_for_every_request, carried_positions, carries_over_requests, current_choice_at, drop_of,
  enrolls_as_reported, forgets_no_choice, has_been_granted, is_carried_from, is_in_waiting_group,
  is_waiting, keeps_every_offer, lists_every_student, share_a_group, times_granted,
}
import ./spellings { unless_blank }
import ./term_spec { has_distinct_ids }

pub fn next_records(office: Records, report: Report) -> Records {
  proved require has_distinct_ids(office) and lists_every_student(office, report)
  proved require accounts_for_every_request(office, report)

  claim enrolls_as_reported(office, report, result)
  claim carries_over_requests(office, report, result)
  claim keeps_every_offer(office, report, result)
  claim forgets_no_choice(office, report, result)

  var students = List<Student>()
  for at, student in office.students {
    students.push(Student { ..student, enrolled: report.schedules[at].sections })
  }

  waiting = Set.of(report.waiting.map(entry => entry.request - 1))
  groups = waiting_groups(office.requests, waiting)
  granted = granted_positions(report.steps)
  var requests = List<Request>()
  for at, request in office.requests {
    spec kept = carried_positions(office, report, at)

    invariant requests.size == kept.size
      and every i, each in requests { is_carried_from(office, report, kept[i], each) }

    prove groups.has((request.student, request.group)) == is_in_waiting_group(office, report, at)
    prove waiting.has(at) == is_waiting(report, at)
    if not waiting.has(at) and not groups.has((request.student, request.group)) { continue }
    is_marked = request.granted == true or granted.has(at)
    requests.push(Request { ..request, granted: if is_marked { true } else { none } })
  }

  next = Records { sections: office.sections, students, requests }
  prove every at, _ in office.requests {
    if is_waiting(report, at) or is_in_waiting_group(office, report, at) {
      any each in next.requests { is_carried_from(office, report, at, each) }
    }
  } by {
    prove carried_positions(office, report, office.requests.size).has(at)
  }

  prove every at, _ in office.requests {
    if is_waiting(report, at) { not has_been_granted(office, report, at) }
  } by {
    prove report.waiting.count(each => each.request == at + 1) > 0
  }

  prove every at, request in office.requests {
    every schedule in report.schedules {
      if is_waiting(report, at) and schedule.student == request.student {
        drop_of(next, schedule.sections, request) == drop_of(office, schedule.sections, request)
      }
    }
  } by {
    same_drop(office, report, next, at, schedule)
  }

  next
}

// A waiting request's current choice is carried over, and is still the first that its student has.
proof fn same_drop(office: Records, report: Report, next: Records, at: Size, schedule: Schedule) {
  require carries_over_requests(office, report, next), report.schedules.has(schedule)
  require at < office.requests.size, is_waiting(report, at)
  require schedule.student == office.requests[at].student

  spec request = office.requests[at]

  claim drop_of(next, schedule.sections, request) == drop_of(office, schedule.sections, request)

  spec kept = carried_positions(office, report, office.requests.size)
  if current_choice_at(office, schedule.sections, request) is some(best) {
    prove current_choice_at(office, schedule.sections, office.requests[best]) == best
    prove is_in_waiting_group(office, report, best)
    prove kept.has(best)
    prove kept.is_sorted()
    prove current_choice_at(next, schedule.sections, request) == kept.find(best)
  }
}

// The groups in which any request waits, each as its student and its name. Only its request ties a
// section to a group, so these are carried over whole. Requests are known here by their positions.
fn waiting_groups(requests: [Request], waiting: Set<Int>) -> Set<(Text, Text?)> {
  claim every request in requests {
    result.has((request.student, request.group))
      == any at, other in requests { waiting.has(at) and share_a_group(request, other) }
  }

  var groups = Set<(Text, Text?)>()
  for at, request in requests {
    invariant every each in requests {
      groups.has((each.student, each.group))
        == any i, other in requests[..at] { waiting.has(i) and share_a_group(each, other) }
    }

    if waiting.has(at) and unless_blank(request.group) is not none {
      groups.add((request.student, request.group))
    }
  }

  groups
}

fn granted_positions(steps: [Step]) -> Set<Int> {
  claim every at: Int { result.has(at) == (times_granted(steps, at + 1) > 0) }

  var positions = Set<Int>()
  for done, step in steps {
    invariant every at: Int {
      positions.has(at) == (times_granted(steps[..done], at + 1) > 0)
    }

    for grant in step.grants { positions.add(grant.request - 1) }
  }

  positions
}
