// Every student's schedule, and the places that they take up. A move may overfill a section here,
// as the first one in a circle has to. The Roll makes sure that none is left that way.
import ./moves { Move, Placement, drops_of, is_accepted, is_an_improvement, is_offered, is_sound }
import ./seats { Seats }
import ./term { Major, RequestId, SectionId, Student, StudentId, Term }
import ./timetable { credits_of, gains_no_clash, gains_no_repeat, splits_no_pair }

pub spec fn head_count(schedules: [List<SectionId>], section: SectionId) -> Int {
  schedules.sum(schedule => schedule.count_of(section))
}

pub spec fn major_count(
  students: [Student],
  schedules: [List<SectionId>],
  section: SectionId,
  major: Major,
) -> Int {
  range_list(0, min(students.size, schedules.size))
    .sum(at => if students[at].major == major { schedules[at].count_of(section) } else { 0 })
}

// A class that anyone had before and lacks now, however they came by it, was offered by a request
// of theirs that was granted in between, and they have the section that it asked for. If it was
// their current choice, the request is a better one.
spec fn loses_only_by_trade(before: Enrollment, now: Enrollment) -> Bool {
  every at, had in before.schedules {
    now.schedules.get(at) is some(schedule) and every id in had {
      schedule.has(id) or any number in now.granted {
        not before.granted.has(number)
          and now.term.requests.get(number) is some(request)
          and request.student == at
          and is_offered(now.term.sections, drops_of(now.term, had, request), id)
          and is_an_improvement(now.term, had, request)
          and schedule.has(request.section)
      }
    }
  }
}

pub spec fn lets_in(term: Term, move: Move, student: Int, id: SectionId) -> Bool {
  move.adds.has(id)
    and term.requests.get(move.placement.request) is some(request)
    and request.student == student
}

pub type Enrollment {
  pub readonly term: Term,
  pub readonly schedules: List<List<SectionId>>,
  pub readonly seats: List<Seats>,
  pub readonly granted: Set<RequestId>,  // In this run, or before it.
}
  claim @schedules.size == @term.students.size and @seats.size == @term.sections.size
  claim every id, request in @term.requests {
    if request.was_granted { @granted.has(id) }
  }
  // Since the records were read, no student has gained a clash.
  claim every at, student in @term.students {
    gains_no_clash(@term.sections, student.enrolled, @schedules[at])
  }
  // Nobody has been given a course twice.
  claim every at, student in @term.students {
    gains_no_repeat(@term.sections, student.enrolled, @schedules[at])
  }
  // Nobody has been left with a lecture and no lab, or a lab and no lecture.
  claim every at, student in @term.students {
    splits_no_pair(@term.sections, student.enrolled, @schedules[at])
  }
  // Everyone whose schedule has changed is within their credit limit.
  claim every at, student in @term.students {
    @schedules[at] == student.enrolled
      or credits_of(@term.sections, @schedules[at]) <= student.credit_limit.units
  }
  // No change takes a class from anyone, except for a request of theirs that it grants.
  claim every method { loses_only_by_trade(old self, self) }
  // The counts are true, in all and for each major that has places reserved.
  claim every id, section in @term.sections {
    @seats[id].capacity == section.capacity and @seats[id].taken == head_count(@schedules, id)
  }
  claim every id, section in @term.sections {
    @seats[id].quotas.size == section.reserved.size and every at, kept in section.reserved {
      @seats[id].quotas[at].major == kept.major
        and @seats[id].quotas[at].places == kept.places
        and @seats[id].quotas[at].taken == major_count(@term.students, @schedules, id, kept.major)
    }
  }

pub fn Enrollment.of(take term: Term) -> Enrollment {
  claim identical(result.term, old term)
  claim every id, request in result.term.requests { result.granted.has(id) == request.was_granted }
  claim every at, student in result.term.students { result.schedules[at] == student.enrolled }

  var seats = term.sections.map(Seats.empty), schedules = List<List<SectionId>>()
  for student in term.students {
    count_in(edit seats, student.enrolled, student.major, 1)
    schedules.push(student.enrolled)
  }

  var granted = Set<RequestId>()
  for id, request in term.requests {
    if request.was_granted { granted.add(id) }
  }

  Enrollment { term, schedules, seats, granted }
}

fn count_in(edit seats: List<Seats>, ids: [SectionId], major: Major, students: Int) {
  claim seats.size == old seats.size
  claim every section in 0..seats.size {
    seats[section].capacity == (old seats)[section].capacity
      and seats[section].taken == (old seats)[section].taken + students * ids.count_of(section)
  }

  claim every section in 0..seats.size {
    seats[section].quotas.size == (old seats)[section].quotas.size
      and every at, was in (old seats)[section].quotas {
        seats[section].quotas[at].major == was.major
          and seats[section].quotas[at].places == was.places
          and seats[section].quotas[at].taken
            == was.taken + if was.major == major { students * ids.count_of(section) } else { 0 }
      }
  }

  for id in ids { seats[id].count(major, students) }
}

pub fn Enrollment.student_of(self, request: RequestId) -> StudentId {
  @term.requests[request].student
}

pub fn Enrollment.major_of(self, request: RequestId) -> Major {
  @term.students[@student_of(request)].major
}

pub fn Enrollment.placements(self, request: RequestId) -> List<Placement> {
  moves.placements(@term, @schedules[@student_of(request)], request)
}

pub fn Enrollment.plan(self, placement: Placement) -> Move fails timetable.Conflict {
  Move.plan(@term, @schedules[@student_of(placement.request)], placement)
}

// Grants a request, whether or not there's room. It has to suit the student.
pub fn Enrollment.apply(edit self, placement: Placement) -> Move {
  require not @granted.has(placement.request)

  claim identical(@term, old @term) and is_accepted(@term, placement)

  // A request counts as granted only if its student gets the section, and only they are affected.
  claim every number: RequestId {
    @granted.has(number) == (number == placement.request or (old @granted).has(number))
  }

  claim @term.requests.get(placement.request) is some(asked)
    and @schedules.get(asked.student) is some(now)
    and now.has(asked.section)
    and @schedules == (old @schedules).with_item_at(asked.student, now)

  claim result.placement == placement
    and @term.requests.get(placement.request) is some(asked)
    and (old @schedules).get(asked.student) is some(held)
    and @schedules[asked.student] == result.schedule
    and is_sound(@term, held, result)

  // The result's `adds` has every section that gained a student.
  claim every id in 0..@seats.size {
    result.adds.has(id) or @seats[id].taken <= (old @seats)[id].taken
  }

  claim every at, schedule in @schedules {
    every id in schedule {
      (old @schedules)[at].has(id) or lets_in(@term, result, at, id)
    }
  }

  if placement.lab is some(lab) and not @term.requests[placement.request].labs.has(lab) {
    panic("a lab was chosen that its student wouldn't accept")
  }

  move = @plan(placement) catch _ { panic("a request was chosen that doesn't suit its student") }
  student = @student_of(placement.request)
  prove every id in move.schedule { @schedules[student].has(id) or move.adds.has(id) }
  major = @major_of(placement.request)
  count_in(edit @seats, move.adds, major, 1)
  count_in(edit @seats, move.drops, major, -1)
  spec before = @schedules
  @schedules[student] = move.schedule
  prove every id in 0..@seats.size {
    head_count(@schedules, id)
      == head_count(before, id) + move.schedule.count_of(id) - before[student].count_of(id)
  }

  prove every id in 0..@seats.size {
    every kept in @term.sections[id].reserved {
      major_count(@term.students, @schedules, id, kept.major)
        == major_count(@term.students, before, id, kept.major)
          + if kept.major == major { move.adds.count_of(id) - move.drops.count_of(id) } else { 0 }
    }
  }

  @granted.add(placement.request)
  move
}
