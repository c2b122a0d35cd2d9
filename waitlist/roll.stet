// The one place where requests are granted. The code that chooses them only proposes.
import ./enrollment { Enrollment, head_count, lets_in }
import ./lemmas { describes, lead_to, same_change, same_class_sizes, same_places }
import ./moves { Move, Placement }
import ./reports { Grant, Step }
import ./rules {
  are_allowed, have_places, overfills_nothing, schedule_after, times_granted, with_grants,
}
import ./seats { has_place }
import ./term { Term }
import ./term_spec { stand_for }

pub type Roll {
  pub readonly now: Enrollment,
  pub readonly steps: List<Step>,  // What has been granted, in order, as the report gives it.
}
  // The steps lead from the records to the schedules.
  claim lead_to(@steps, @now)
  // Each was allowed when it was made, and left a place for everyone whom it let in.
  claim every at, step in @steps { are_allowed(@now.term.office, @steps[..at], step.grants) }
  claim every at, step in @steps { have_places(@now.term.office, @steps[..at + 1], step.grants) }
  claim overfills_nothing(@now.term.office, @steps)
  // They have each granted request once, unless it was granted before the run, and no others.
  claim every id, request in @now.term.requests {
    times_granted(@steps, request.number) + Int(request.was_granted) == Int(@now.granted.has(id))
  }
  // A section that anyone has been let into is within its capacity.
  claim every at, student in @now.term.students {
    every id, section in @now.term.sections {
      if @now.schedules[at].has(id) and not student.enrolled.has(id) {
        head_count(@now.schedules, id) <= section.capacity
      }
    }
  }

pub fn Roll.of(take term: Term) -> Roll {
  claim identical(result.now.term, old term)

  Roll { now: Enrollment.of(term), steps: [] }
}

// Grants these requests at once, so each may take a place that another gives up. It panics if
// that leaves anyone without a place.
pub fn Roll.grant(edit self, placements: [Placement]) -> List<Move> {
  claim identical(@now.term, old @now.term)

  // Nobody is let into a place that's reserved for another major.
  claim every at, student in @now.term.students {
    every id in @now.schedules[at] {
      (old @now.schedules)[at].has(id)
        or (@now.seats.get(id) is some(seats) and has_place(seats, student.major, 0))
    }
  }

  spec office = @now.term.office
  proof same_class_sizes(@now, @steps)
  var made = List<Move>(), grants = List<Grant>()
  for placement in placements {
    invariant identical(@now.term, old @now.term)
    invariant made.size == grants.size
      and every at, move in made { describes(@now.term, move, grants[at]) }
    invariant every id, request in @now.term.requests {
      times_granted(@steps, request.number)
          + grants.count(each => each.request == request.number)
          + Int(request.was_granted)
        == Int(@now.granted.has(id))
    }

    invariant are_allowed(office, @steps, grants)
    invariant every at, student in office.students {
      stand_for(
        office,
        @now.schedules[at],
        with_grants(student, schedule_after(student, @steps), grants),
      )
    }

    invariant every id in 0..@now.seats.size {
      is_added(made, id) or @now.seats[id].taken <= (old @now.seats)[id].taken
    }

    invariant every at, schedule in @now.schedules {
      every id in schedule {
        (old @now.schedules)[at].has(id) or any move in made { lets_in(@now.term, move, at, id) }
      }
    }

    spec before = @now.schedules
    move = @now.apply(placement)
    grant = describe(@now.term, move)
    spec who = @now.term.requests[placement.request].student
    spec named =
      with_grants(office.students[who], schedule_after(office.students[who], @steps), grants)
    proof same_change(@now.term, before[who], named, move, grant)
    grants.push(grant)
    made.push(move)
  }

  if not all_have_places(@now, made) { panic("a request was chosen that has no place") }
  @steps.push(Step { grants })
  prove lead_to(@steps, @now)
  proof same_class_sizes(@now, @steps)
  proof same_places(@now, @steps, made, @steps[@steps.size - 1].grants)
  made
}

fn describe(term: Term, move: Move) -> Grant {
  claim describes(term, move, result)

  request = term.requests[move.placement.request]
  Grant {
    request: request.number,
    student: term.students[request.student].name,
    added: term.names(move.adds),
    dropped: term.names(move.drops),
  }
}

spec fn is_added(made: [Move], id: Int) -> Bool {
  any move in made {
    any added in move.adds { added == id }
  }
}

fn all_have_places(now: Enrollment, made: [Move]) -> Bool {
  claim if result {
    every move in made {
      every id in move.adds {
        now.term.requests.get(move.placement.request) is some(request)
          and now.term.students.get(request.student) is some(student)
          and now.seats.get(id) is some(seats)
          and has_place(seats, student.major, 0)
      }
    }
  }

  for move in made {
    major = now.major_of(move.placement.request)
    for id in move.adds {
      if now.seats[id].shortage(major) is not none { return false }
    }
  }

  true
}
