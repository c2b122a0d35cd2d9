// Turns today's records, and the report on them, into the records for the next run.
import ./reading { has_distinct_ids }
import ./records { Records, Request, Student }
import ./reports { Report, Schedule }
import ./rules {
  carried_positions, carries_over_requests, current_choice_at, drop_of, enrolls_as_reported,
  is_carried_from, is_fallback, is_waiting, keeps_every_offer, lists_every_student,
}

pub fn next_records(office: Records, report: Report) -> Records {
  proved require has_distinct_ids(office) and lists_every_student(office, report)

  claim enrolls_as_reported(office, report, result)
  claim carries_over_requests(office, report, result)
  claim keeps_every_offer(office, report, result)

  var students = List<Student>()
  for at, student in office.students {
    students.push(Student { ..student, enrolled: report.schedules[at].sections })
  }

  waiting = Set.of(report.waiting.map(entry => entry.request - 1))
  fallbacks = fallbacks_to_keep(office, report, waiting)
  granted = Set.of(report.steps.flat_map(step => step.grants.map(grant => grant.request - 1)))
  var requests = List<Request>()
  for at, request in office.requests {
    spec kept = carried_positions(office, report, at)

    invariant requests.size == kept.size
      and every i, each in requests { is_carried_from(office, report, kept[i], each) }

    if not waiting.has(at) and not fallbacks.has(at) { continue }
    is_marked = request.granted == true or granted.has(at)
    requests.push(Request { ..request, granted: if is_marked { true } else { none } })
  }

  next = Records { sections: office.sections, students, requests }
  prove every at, request in office.requests {
    every schedule in report.schedules {
      if is_waiting(report, at) and schedule.student == request.student {
        drop_of(next, schedule.sections, request) == drop_of(office, schedule.sections, request)
      }
    }
  } by {
    same_drop(office, report, next, at, schedule)
  }

  next
}

// A waiting request's current choice is carried over, and is still the first that its student has.
proof fn same_drop(office: Records, report: Report, next: Records, at: Size, schedule: Schedule) {
  require carries_over_requests(office, report, next), report.schedules.has(schedule)
  require at < office.requests.size, is_waiting(report, at)
  require schedule.student == office.requests[at].student

  spec request = office.requests[at]

  claim drop_of(next, schedule.sections, request) == drop_of(office, schedule.sections, request)

  spec kept = carried_positions(office, report, office.requests.size)
  if current_choice_at(office, schedule.sections, request) is some(best) {
    prove current_choice_at(office, schedule.sections, office.requests[best]) == best
    prove is_fallback(office, report, best)
    prove kept.has(best)
    prove kept.is_sorted()
    prove current_choice_at(next, schedule.sections, request) == kept.find(best)
  }
}

// Only its request ties a fallback to its group, so that stays while a better choice waits. Without
// it, the better choice would be given as well, and would take the group's drop again. Requests are
// known here by their positions.
fn fallbacks_to_keep(office: Records, report: Report, waiting: Set<Int>) -> Set<Int> {
  proved require has_distinct_ids(office) and lists_every_student(office, report)
  proved require every at: Int { waiting.has(at) == is_waiting(report, at) }

  claim every at: Int { result.has(at) == is_fallback(office, report, at) }

  schedules = Map.of(report.schedules, schedule => (schedule.student, schedule.sections))
  waits_in = waiting_groups(office.requests, waiting)
  var kept = Set<Int>(), has_fallback = Set<(Text, Text)>()
  for at, request in office.requests {
    invariant every i: Int { kept.has(i) == (i < at and is_fallback(office, report, i)) }
    invariant every who: Text {
      every name: Text {
        has_fallback.has((who, name))
          == (not name.is_blank()
            and waits_in.get(who) is some(groups)
            and groups.has(name)
            and any each in office.requests[..at] {
              each.student == who
                and each.group == name
                and schedules.get(who) is some(held)
                and held.has(each.add)
            })
      }
    }

    name = request.group else continue
    groups = waits_in.get(request.student) else continue
    if name.is_blank() or not groups.has(request.group) { continue }
    if not schedules[request.student].has(request.add) { continue }

    // The first is the current choice. Another matters only if a request could trade that one away.
    is_current_choice = not has_fallback.has((request.student, name))
    if is_current_choice or groups.any(group => group != request.group) { kept.add(at) }
    has_fallback.add((request.student, name))
  }

  kept
}

// The groups of each student's waiting requests, as they're written.
fn waiting_groups(requests: [Request], waiting: Set<Int>) -> Map<Text, Set<Text?>> {
  claim every who: Text {
    every group: Text? {
      (result.get(who) is some(groups) and groups.has(group)) == any at, request in requests {
        waiting.has(at) and request.student == who and request.group == group
      }
    }
  }

  var waits_in = Map<Text, Set<Text?>>()
  for at, request in requests {
    invariant every who: Text {
      every group: Text? {
        (waits_in.get(who) is some(groups) and groups.has(group)) == any i, each in requests[..at] {
          waiting.has(i) and each.student == who and each.group == group
        }
      }
    }

    if waiting.has(at) {
      waits_in.get_or_insert(request.student, Set()).add(request.group)
    }
  }

  waits_in
}
