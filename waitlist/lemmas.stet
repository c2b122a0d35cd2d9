// The roll works with numbers, and the records and the report with ids. These lemmas carry each
// rule from the one to the other.
import ./enrollment { Enrollment, head_count }
import ./groups { best_held, in_one_group, is_best_held }
import ./moves { Move, drops_of, follows_request, is_accepted, is_offered, is_sound }
import ./reports { Grant, Step }
import ./rules {
  accepts_lab, class_size, credits_in, current_choice_at, drop_of, has_room_for, have_places,
  is_allowed, is_alone, is_as_asked, majors_in_class, no_second_lab, offers, only_trades_up,
  schedule_after, share_a_group, suits, with_grant,
}
import ./seats { has_place }
import ./term { Request, SectionId, Term }
import ./term_spec { stand_for }
import ./timetable {
  credits_of, gains_no_clash, gains_no_repeat, gains_no_second_lab, has_partner, splits_no_pair,
}

pub proof fn same_members(term: Term, ids: [SectionId], names: [Text]) {
  require stand_for(term.office, ids, names)

  claim every id, section in term.office.sections { names.has(section.id) == ids.has(id) }
}

pub proof fn same_credits(term: Term, ids: [SectionId], names: [Text]) {
  require stand_for(term.office, ids, names)

  claim credits_in(term.office, names) == credits_of(term.sections, ids)

  if not ids.is_empty() {
    same_credits(term, ids[..ids.size - 1], names[..ids.size - 1])
  }
}

proof fn same_partners(term: Term, ids: [SectionId], names: [Text], id: SectionId) {
  require stand_for(term.office, ids, names), id < term.office.sections.size

  claim is_alone(term.office, names, term.office.sections[id])
    == (ids.has(id) and not has_partner(term.sections, ids, id))

  prove every at, lecture in term.office.sections {
    lecture.labs.has(term.office.sections[id].id) == term.sections[id].lectures.has(at)
  }
}

pub proof fn still_suits(
  term: Term,
  student: Size,
  before: [SectionId],
  after: [SectionId],
  named_before: [Text],
  named_after: [Text],
) {
  require stand_for(term.office, before, named_before), stand_for(term.office, after, named_after)
  require gains_no_clash(term.sections, before, after), splits_no_pair(term.sections, before, after)
  require gains_no_repeat(term.sections, before, after)
  require student < term.students.size
  require credits_of(term.sections, after) <= term.students[student].credit_limit.units

  claim suits(term.office, term.office.students[student], named_before, named_after)

  // The rules on clashes and courses only ask which sections the two schedules have.
  same_members(term, before, named_before)
  same_members(term, after, named_after)
  same_credits(term, after, named_after)  // And the credits add up to the same total.

  // A section is alone in either schedule just when its number is.
  prove every id, section in term.office.sections {
    if is_alone(term.office, named_after, section) { is_alone(term.office, named_before, section) }
  } by {
    same_partners(term, before, named_before, id)
    same_partners(term, after, named_after, id)
  }
}

proof fn still_no_second_lab(
  term: Term,
  before: [SectionId],
  after: [SectionId],
  named_before: [Text],
  named_after: [Text],
) {
  require stand_for(term.office, before, named_before), stand_for(term.office, after, named_after)
  require gains_no_second_lab(term.sections, before, after)

  claim no_second_lab(term.office, named_before, named_after)

  same_members(term, before, named_before)
  same_members(term, after, named_after)
}

// The grant is how a report writes this move.
pub spec fn describes(term: Term, move: Move, grant: Grant) -> Bool {
  term.requests.get(move.placement.request) is some(asked)
    and term.students.get(asked.student) is some(student)
    and grant.request == asked.number
    and grant.student == student.name
    and stand_for(term.office, move.adds, grant.added)
    and stand_for(term.office, move.drops, grant.dropped)
}

pub proof fn same_change(term: Term, held: [SectionId], named: [Text], move: Move, grant: Grant) {
  require stand_for(term.office, held, named), describes(term, move, grant)
  require is_sound(term, held, move), is_accepted(term, move.placement)

  spec who = term.requests[move.placement.request].student

  claim stand_for(term.office, move.schedule, with_grant(named, grant))
  claim is_allowed(term.office, term.office.students[who], named, grant)

  same_remainder(term, held, named, move.drops, grant.dropped)
  still_suits(term, who, held, move.schedule, named, with_grant(named, grant))
  still_no_second_lab(term, held, move.schedule, named, with_grant(named, grant))
  same_request(term, held, named, move, grant)
  trades_up(term, named, move.placement.request, grant)
}

// A group has no lecture with its lab, so a grant that's as asked can't add or keep a second
// section.
proof fn trades_up(term: Term, named: [Text], id: Size, grant: Grant) {
  require id < term.requests.size, grant.request == term.requests[id].number
  require is_as_asked(term.office, named, grant)

  claim only_trades_up(term.office, named, grant)

  spec office = term.office
  spec listed = office.requests[grant.request - 1]
  prove every at, other in office.requests {
    if at != grant.request - 1 and share_a_group(listed, other) {
      not accepts_lab(office, listed, other.add)
    }
  } by {
    prove any each in term.requests { each.number == at + 1 }
  }
}

proof fn same_request(term: Term, held: [SectionId], named: [Text], move: Move, grant: Grant) {
  require stand_for(term.office, held, named), describes(term, move, grant)
  require follows_request(term, held, move), is_accepted(term, move.placement)

  claim is_as_asked(term.office, named, grant)

  spec asked = term.requests[move.placement.request]
  spec listed = term.office.requests[asked.number - 1]
  same_members(term, move.drops, grant.dropped)
  same_current_choice(term, held, named, move.placement.request)
  spec drops = drops_of(term, held, asked)
  spec drop = drop_of(term.office, named, listed)
  same_members(term, drops, drop)

  prove every id, section in term.office.sections {
    if is_offered(term.sections, drops, id) { offers(term.office, drop, section.id) }
  }
}

// Both find the same current choice, and so the same drops.
pub proof fn same_current_choice(term: Term, held: [SectionId], named: [Text], id: Size) {
  require stand_for(term.office, held, named), id < term.requests.size

  spec asked = term.requests[id]
  spec listed = term.office.requests[asked.number - 1]

  claim match best_held(term, held, asked) {
    some(best) => current_choice_at(term.office, named, listed) == best.number - 1
    none => current_choice_at(term.office, named, listed) is none
  }

  claim stand_for(term.office, drops_of(term, held, asked), drop_of(term.office, named, listed))

  same_members(term, held, named)
  prove every other in term.requests {
    in_one_group(asked, other) == share_a_group(listed, term.office.requests[other.number - 1])
      and held.has(other.section) == named.has(term.office.requests[other.number - 1].add)
  }

  if current_choice_at(term.office, named, listed) is some(at) {
    prove any other in term.requests { other.number == at + 1 }
    prove every other in term.requests {
      if other.number == at + 1 { is_best_held(term, held, asked, other) }
    }
  }
}

proof fn same_remainder(
  term: Term,
  held: [SectionId],
  named: [Text],
  drops: [SectionId],
  dropped: [Text],
) {
  require stand_for(term.office, held, named), stand_for(term.office, drops, dropped)

  claim stand_for(
    term.office,
    held.filter(id => not drops.has(id)),
    named.filter(id => not dropped.has(id)),
  )

  if not held.is_empty() {
    same_remainder(term, held[..held.size - 1], named[..held.size - 1], drops, dropped)
  }
}

// The steps lead from the records to the enrollment's schedules.
pub spec fn lead_to(steps: [Step], now: Enrollment) -> Bool {
  every at, student in now.term.office.students {
    now.schedules.get(at) is some(held)
      and stand_for(now.term.office, held, schedule_after(student, steps))
  }
}

proof fn same_count(term: Term, ids: [SectionId], names: [Text], id: SectionId) {
  require stand_for(term.office, ids, names), id < term.office.sections.size

  claim names.count_of(term.office.sections[id].id) == ids.count_of(id)

  if not ids.is_empty() {
    same_count(term, ids[..ids.size - 1], names[..ids.size - 1], id)
  }
}

pub proof fn same_class_sizes(now: Enrollment, steps: [Step]) {
  require lead_to(steps, now)

  spec office = now.term.office

  claim every id, section in office.sections {
    class_size(office.students, steps, section.id) == now.seats[id].taken
  } by {
    same_heads(now, steps, id, now.schedules.size)
  }
}

// The counts agree for the first `n` students.
proof fn same_heads(now: Enrollment, steps: [Step], id: SectionId, n: Size) {
  require lead_to(steps, now), id < now.term.office.sections.size, n <= now.schedules.size

  spec office = now.term.office

  claim class_size(office.students[..n], steps, office.sections[id].id)
    == head_count(now.schedules[..n], id)

  if n > 0 {
    same_heads(now, steps, id, n - 1)
    same_count(now.term, now.schedules[n - 1], schedule_after(office.students[n - 1], steps), id)
  }
}

proof fn same_majors(
  now: Enrollment,
  steps: [Step],
  id: SectionId,
  major: Size,
  name: Text,
  n: Size,
) {
  require lead_to(steps, now), id < now.term.office.sections.size, n <= now.schedules.size
  require every at, student in now.term.students {
    (student.major == major) == (now.term.office.students[at].major == name)
  }

  spec office = now.term.office

  claim majors_in_class(office.students[..n], steps, office.sections[id].id, name)
    == range_list(0, n).sum(at => if now.term.students[at].major == major {
      now.schedules[at].count_of(id)
    } else {
      0
    })

  if n > 0 {
    same_majors(now, steps, id, major, name, n - 1)
    same_count(now.term, now.schedules[n - 1], schedule_after(office.students[n - 1], steps), id)
  }
}

proof fn same_room(now: Enrollment, steps: [Step], id: SectionId, who: Size) {
  require lead_to(steps, now), id < now.seats.size, who < now.term.students.size
  require has_place(now.seats[id], now.term.students[who].major, 0)

  spec office = now.term.office

  claim has_room_for(office, steps, office.sections[id], office.students[who].major)

  spec section = office.sections[id]
  same_class_sizes(now, steps)
  prove every at, quota in section.reserved.entry_list() {
    majors_in_class(office.students, steps, section.id, quota.key) == now.seats[id].quotas[at].taken
  } by {
    same_majors(now, steps, id, now.seats[id].quotas[at].major, quota.key, now.schedules.size)
  }
}

pub proof fn same_places(now: Enrollment, steps: [Step], made: [Move], grants: [Grant]) {
  require lead_to(steps, now)
  require made.size == grants.size
    and every at, move in made { describes(now.term, move, grants[at]) }
  require every move in made {
    every id in move.adds {
      now.term.requests.get(move.placement.request) is some(request)
        and now.term.students.get(request.student) is some(student)
        and now.seats.get(id) is some(seats)
        and has_place(seats, student.major, 0)
    }
  }

  spec office = now.term.office

  claim have_places(office, steps, grants)

  prove every at, grant in grants {
    every who, student in office.students {
      every id, section in office.sections {
        if student.id == grant.student and grant.added.has(section.id) {
          has_room_for(office, steps, section, student.major)
        }
      }
    }
  } by {
    same_members(now.term, made[at].adds, grant.added)
    same_room(now, steps, id, who)
  }
}
