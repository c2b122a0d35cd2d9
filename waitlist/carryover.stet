// Turns today's records, and the report on them, into the records for the next run.
import ./records { Records, Request, Student }
import ./reports { Report }

pub fn next_records(office: Records, report: Report) -> Records {
  var students = List<Student>()
  for at, student in office.students {
    students.push(Student { ..student, enrolled: report.schedules[at].sections })
  }

  waiting = Set.of(report.waiting.map(entry => entry.request - 1))
  fallbacks = fallbacks_to_keep(office.requests, waiting, students)
  var requests = List<Request>()
  for at, request in office.requests {
    if waiting.has(at) or fallbacks.has(at) { requests.push(request) }
  }

  Records { sections: office.sections, students, requests }
}

// Only its request ties a fallback to its group, so that stays while a better choice waits. Without
// it, the better choice would be given as well, and would take the group's drop again. Requests are
// known here by their positions.
fn fallbacks_to_keep(requests: [Request], waiting: Set<Int>, students: [Student]) -> Set<Int> {
  schedules = Map.of(students, student => (student.id, student.enrolled))
  var waits_in = Map<Text, Set<Text?>>()  // The groups of each student's waiting requests.
  for at, request in requests {
    if waiting.has(at) {
      waits_in.get_or_insert(request.student, Set()).add(request.group)
    }
  }

  var kept = Set<Int>(), has_fallback = Set<(Text, Text)>()
  for at, request in requests {
    name = request.group else continue
    groups = waits_in.get(request.student) else continue
    if name.is_blank() or not groups.has(request.group) { continue }
    if not schedules[request.student].has(request.add) { continue }

    // The first is the current choice. A later one matters only if another request trades that
    // away.
    is_current_choice = not has_fallback.has((request.student, name))
    if is_current_choice or groups.any(group => group != request.group) { kept.add(at) }
    has_fallback.add((request.student, name))
  }

  kept
}
