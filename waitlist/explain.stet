// Turns a cleared board into a report.
import ./board { Board }
import ./enrollment { Enrollment }
import ./groups { current_choice }
import ./lemmas { same_current_choice, same_class_sizes, same_credits, still_suits }
import ./moves { Placement }
import ./records
import ./reports { Load, NotNeeded, Pair, Reason, Report, Schedule, Subject, Waiting }
import ./rules {
  accounts_for_every_request, credits_in, harms_no_schedule, is_needed, is_outdone,
  lists_every_student, lists_the_overfull, lists_what_is_needed, schedule_after, suits,
}
import ./term { RequestId, SectionId, StudentId, Term }
import ./term_spec { stand_for }
import ./timetable { Conflict }

pub fn report(board: Board, undecided: Set<RequestId>) -> Report {
  spec office = board.roll.now.term.office

  claim result.steps == board.roll.steps
  claim lists_every_student(office, result) and harms_no_schedule(office, result)
  claim accounts_for_every_request(office, result) and lists_the_overfull(office, result)
  claim lists_what_is_needed(office, result)

  now = board.roll.now
  var schedules = List<Schedule>(), waiting = List<Waiting>(), overfull = List<Text>()
  var not_needed = List<NotNeeded>()
  for id in 0..now.schedules.size { schedules.push(describe_schedule(now, id)) }
  for id in 0..now.term.requests.size {
    invariant every at, request in now.term.requests {
      waiting.count(each => each.request == request.number)
          + not_needed.count(each => each.request == request.number)
        == Int(at < id and not now.granted.has(at))
    }

    invariant every entry in waiting {
      office.requests.get(entry.request - 1) is some(request) and any student in office.students {
        student.id == request.student
          and is_needed(office, schedule_after(student, board.roll.steps), entry.request)
      }
    }

    invariant every entry in not_needed {
      any student in office.students {
        student.id == entry.student
          and is_outdone(office, schedule_after(student, board.roll.steps), entry)
      }
    }

    if now.granted.has(id) { continue }
    spec who = now.term.requests[id].student
    proof same_current_choice(
      now.term,
      now.schedules[who],
      schedule_after(office.students[who], board.roll.steps),
      id,
    )
    match explain_not_needed(now, id) {
      some(entry) => not_needed.push(entry)
      none => waiting.push(explain_wait(now, id, undecided.has(id)))
    }
  }

  proof same_class_sizes(now, board.roll.steps)
  for id, section in now.term.sections {
    invariant every at, each in now.term.sections {
      overfull.has(each.name) == (at < id and now.seats[at].taken > each.capacity)
    }

    if now.seats[id].taken > section.capacity { overfull.push(section.name) }
  }

  Report { steps: board.roll.steps, schedules, waiting, overfull, not_needed }
}

fn describe_schedule(now: Enrollment, id: StudentId) -> Schedule {
  spec office = now.term.office

  claim stand_for(office, now.schedules[id], result.sections)
  claim result.student == office.students[id].id
  claim result.credits.units == credits_in(office, result.sections)
  claim result.sections == office.students[id].enrolled
    or suits(office, office.students[id], office.students[id].enrolled, result.sections)

  held = now.schedules[id]
  student = now.term.students[id]
  sections = now.term.names(held)
  proof same_credits(now.term, held, sections)  // The total is worked out from the numbers.
  prove if held != student.enrolled {
    suits(office, office.students[id], office.students[id].enrolled, sections)
  } by {
    still_suits(now.term, id, student.enrolled, held, office.students[id].enrolled, sections)
  }

  Schedule {
    student: student.name,
    sections,
    credits: timetable.total_credits(now.term.sections, held),
  }
}

// It's none unless the student has a section of the request's group that's at least as good.
fn explain_not_needed(now: Enrollment, id: RequestId) -> NotNeeded? {
  claim if result is some(entry) { entry.request == now.term.requests[id].number }

  request = now.term.requests[id]
  held = try current_choice(now.term, now.schedules[request.student], request)
  if not held.is_as_good_as(request) { return none }

  NotNeeded {
    request: request.number,
    student: now.term.students[request.student].name,
    section: now.term.sections[request.section].name,
    held: now.term.sections[held.section].name,
  }
}

fn explain_wait(now: Enrollment, id: RequestId, is_undecided: Bool) -> Waiting {
  claim result.request == now.term.requests[id].number

  request = now.term.requests[id]
  var reasons = List<Reason>()
  for placement in now.placements(id) { reasons.push_unique(obstacle(now, placement)) }

  Waiting {
    request: request.number,
    student: now.term.students[request.student].name,
    section: now.term.sections[request.section].name,
    reasons,
    is_undecided,
  }
}

// The student's own conflict comes first, since a free place wouldn't cure it.
fn obstacle(now: Enrollment, placement: Placement) -> Reason {
  move = now.plan(placement) catch conflict {
    limit = now.term.students[now.student_of(placement.request)].credit_limit
    return describe_conflict(now.term, conflict, limit)
  }

  for id in move.adds {
    match now.seats[id].shortage_for_another(now.major_of(placement.request)) {
      some(:full) => return :full(subject(now.term, id))
      some(:reserved) => return :reserved(subject(now.term, id))
      none => {}
    }
  }

  panic("a request was left waiting for an open place")
}

fn describe_conflict(term: Term, conflict: Conflict, limit: records.Credits) -> Reason {
  match conflict {
    :already_enrolled(id) => :already_enrolled(subject(term, id))
    :drop_not_held(id) => :drop_not_held(subject(term, id))
    :same_course(added, other) => :same_course(pair(term, added, other))
    :clash(added, other) => :clash(pair(term, added, other))
    :unpaired(id) if term.sections[id].is_lab() => :needs_lecture(subject(term, id))
    :unpaired(id) => :needs_lab(subject(term, id))
    :over_credit_limit(credits) => :over_credit_limit(Load { credits, limit })
  }
}

fn subject(term: Term, id: SectionId) -> Subject { Subject { section: term.sections[id].name } }

fn pair(term: Term, id: SectionId, other: SectionId) -> Pair {
  Pair { section: term.sections[id].name, other: term.sections[other].name }
}
