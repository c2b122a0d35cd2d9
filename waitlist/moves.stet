// What granting a request would do to the schedule of the student who made it.
import ./groups { best_held, current_choice }
import ./term { Request, RequestId, Section, SectionId, Term }
import ./timetable {
  Conflict, credits_of, gains_no_clash, gains_no_repeat, gains_no_second_lab, splits_no_pair,
}

// A request, and the lab that it would be granted with. It has one for each lab that would do.
pub data Placement { request: RequestId, lab: SectionId? }

pub data Move {
  placement: Placement,
  adds: List<SectionId>,
  drops: List<SectionId>,
  schedule: List<SectionId>,  // The whole schedule, afterward.
}

// The ways to grant a request, starting with the favorite of a student who has this schedule.
pub fn placements(term: Term, schedule: [SectionId], request: RequestId) -> List<Placement> {
  var labs = copy term.requests[request].labs
  if labs.is_empty() { return [Placement { request, lab: none }] }

  // Someone who moves to another lecture keeps their lab if they can.
  if term.requests[request].takes_any_lab { labs.sort_by(lab => not schedule.has(lab)) }
  labs.map(lab => Placement { request, lab })
}

// A request drops its group's current choice if there is one, and otherwise what it names.
pub spec fn drops_of(term: Term, schedule: [SectionId], request: Request) -> [SectionId] {
  held = best_held(term, schedule, request) else return request.drops
  [held.section]
}

// The request is better than its group's current choice, if there is one.
pub spec fn is_an_improvement(term: Term, schedule: [SectionId], request: Request) -> Bool {
  held = best_held(term, schedule, request) else return true
  request.number < held.number
}

// The drops have this section, or a lecture that it's a lab of.
pub spec fn is_offered(sections: [Section], drops: [SectionId], id: SectionId) -> Bool {
  drops.has(id)
    or (sections.get(id) is some(lab) and any lecture in lab.lectures { drops.has(lecture) })
}

pub spec fn is_accepted(term: Term, placement: Placement) -> Bool {
  term.requests.get(placement.request) is some(asked)
    and if placement.lab is some(lab) { asked.labs.has(lab) }
}

// The move adds the section and the lab that were chosen, and drops what its request says.
// It's better than any current choice.
pub spec fn follows_request(term: Term, schedule: [SectionId], move: Move) -> Bool {
  asked = term.requests.get(move.placement.request) else return false
  adds_what_was_chosen = move.adds.has(asked.section)
    and move.adds.size <= 2
    and every id in move.adds {
      not schedule.has(id) and (id == asked.section or move.placement.lab == id)
    }

  named = drops_of(term, schedule, asked)
  drops_only_offers = every id in move.drops {
    schedule.has(id) and is_offered(term.sections, named, id)
  }

  drops_all_named = every id in named {
    schedule.has(id) and (move.drops.has(id) or move.placement.lab == id)
  }

  is_an_improvement(term, schedule, asked)
    and adds_what_was_chosen
    and drops_only_offers
    and drops_all_named
}

// The move does what its request asks and nothing else, and the new schedule suits its student.
pub spec fn is_sound(term: Term, schedule: [SectionId], move: Move) -> Bool {
  follows_request(term, schedule, move)
    and move.schedule == schedule.filter(id => not move.drops.has(id)) + move.adds
    and gains_no_clash(term.sections, schedule, move.schedule)
    and gains_no_repeat(term.sections, schedule, move.schedule)
    and gains_no_second_lab(term.sections, schedule, move.schedule)
    and splits_no_pair(term.sections, schedule, move.schedule)
    and term.requests.get(move.placement.request) is some(asked)
    and term.students.get(asked.student) is some(who)
    and credits_of(term.sections, move.schedule) <= who.credit_limit.units
}

// Works out the move from this schedule, or fails with the reason that it doesn't suit the student.
pub fn Move.plan(term: Term, schedule: [SectionId], placement: Placement) -> Move fails Conflict {
  claim if succeeds {
    result.placement == placement and is_sound(term, schedule, result)
  }

  // The adds and the drops are the whole difference, so the places can be counted from them.
  claim if succeeds {
    every id: SectionId {
      result.schedule.count_of(id)
        == schedule.count_of(id) + result.adds.count_of(id) - result.drops.count_of(id)
    }
  }

  request = term.requests[placement.request]
  if schedule.has(request.section) { fail :already_enrolled(request.section) }
  current = current_choice(term, schedule, request)
  if current is some(held) and held.is_as_good_as(request) { fail :already_enrolled(held.section) }

  // A move up drops the current choice, in place of the request's own drops.
  named: [SectionId] = if current is some(held) { [held.section] } else { request.drops }
  if named.first_where(id => not schedule.has(id)) is some(gone) { fail :drop_not_held(gone) }
  prove named == drops_of(term, schedule, request)

  var adds: List<SectionId> = [request.section]
  if placement.lab is some(lab) and not schedule.has(lab) { adds.push(lab) }

  drops =
    schedule.filter(id => placement.lab != id and is_given_up(term.sections, schedule, named, id))
  prove every id: SectionId {
    drops.count_of(id) == if drops.has(id) { schedule.count_of(id) } else { 0 }
  }

  after = without(schedule, drops) + adds
  timetable.check_change(
    term.sections,
    term.students[request.student].credit_limit,
    schedule,
    after,
  )
  Move { placement, adds, drops, schedule: after }
}

fn without(schedule: [SectionId], drops: [SectionId]) -> List<SectionId> {
  claim result == schedule.filter(id => not drops.has(id))
  claim every id: SectionId {
    result.count_of(id) == if drops.has(id) { 0 } else { schedule.count_of(id) }
  }

  schedule.filter(id => not drops.has(id))
}

// A lab goes with its lecture, unless it also serves one that the student is keeping.
fn is_given_up(
  sections: [Section],
  schedule: [SectionId],
  named: [SectionId],
  id: SectionId,
) -> Bool {
  lectures = sections[id].lectures
  named.has(id)
    or (lectures.any(lecture => named.has(lecture))
      and lectures.all(lecture => named.has(lecture) or not schedule.has(lecture)))
}
