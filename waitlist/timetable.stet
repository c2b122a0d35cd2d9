// What one student's schedule may become, leaving aside whether the sections have room.
import time
import ./records { CreditTotal, Credits, Day, Meeting }
import ./term { Section, SectionId }

// Why a change doesn't suit the student who asked for it.
pub type Conflict =
  | already_enrolled(SectionId)  // In the section, or in a better one of its group.
  | drop_not_held(SectionId)
  | same_course(added: SectionId, other: SectionId)
  | clash(added: SectionId, other: SectionId)
  | unpaired(SectionId)  // A lecture would have no lab, or a lab no lecture.
  | over_credit_limit(CreditTotal)

spec fn is_in_session(meeting: Meeting, day: Day, moment: time.TimeOfDay) -> Bool {
  meeting.days.has(day) and meeting.start <= moment < meeting.end
}

pub spec fn coincide(a: Meeting, b: Meeting) -> Bool {
  any day in a.days {
    any moment: time.TimeOfDay {
      is_in_session(a, day, moment) and is_in_session(b, day, moment)
    }
  }
}

// Someone who took both sections would have to be in two places at once.
pub spec fn clashes(sections: [Section], a: SectionId, b: SectionId) -> Bool {
  a != b
    and sections.get(a) is some(first)
    and sections.get(b) is some(second)
    and any x in first.meetings {
      any y in second.meetings { coincide(x, y) }
    }
}

// Two sections of one course, other than a lecture and its own lab.
pub spec fn repeats(sections: [Section], a: SectionId, b: SectionId) -> Bool {
  a != b
    and sections.get(a) is some(first)
    and sections.get(b) is some(second)
    and first.course is not none
    and first.course == second.course
    and not first.labs.has(b)
    and not second.labs.has(a)
}

// Two labs that a lecture in this schedule both lists.
pub spec fn share_a_lecture(
  sections: [Section],
  schedule: [SectionId],
  a: SectionId,
  b: SectionId,
) -> Bool {
  a != b
    and sections.get(a) is some(first)
    and sections.get(b) is some(second)
    and any lecture in schedule { first.lectures.has(lecture) and second.lectures.has(lecture) }
}

pub spec fn credits_of(sections: [Section], schedule: [SectionId]) -> Int {
  schedule.sum(id => if sections.get(id) is some(section) { section.credits.units } else { 0 })
}

// The schedule has one of this section's labs, or one of its lectures, if it has any.
pub spec fn has_partner(sections: [Section], schedule: [SectionId], id: SectionId) -> Bool {
  sections.get(id) is some(section)
    and (section.labs.is_empty() or any lab in section.labs { schedule.has(lab) })
    and (section.lectures.is_empty() or any lecture in section.lectures { schedule.has(lecture) })
}

// Any two sections that clash were both there before.
pub spec fn gains_no_clash(sections: [Section], before: [SectionId], after: [SectionId]) -> Bool {
  every a in after {
    every b in after {
      if clashes(sections, a, b) { before.has(a) and before.has(b) }
    }
  }
}

// Any two sections that repeat a course were both there before.
pub spec fn gains_no_repeat(sections: [Section], before: [SectionId], after: [SectionId]) -> Bool {
  every a in after {
    every b in after {
      if repeats(sections, a, b) { before.has(a) and before.has(b) }
    }
  }
}

// Any two labs of one of the student's lectures were both there before, though it needn't have
// been.
pub spec fn gains_no_second_lab(
  sections: [Section],
  before: [SectionId],
  after: [SectionId],
) -> Bool {
  every a in after {
    every b in after {
      if share_a_lecture(sections, after, a, b) { before.has(a) and before.has(b) }
    }
  }
}

// Any lecture without its lab, or lab without its lecture, was there without it before.
pub spec fn splits_no_pair(sections: [Section], before: [SectionId], after: [SectionId]) -> Bool {
  every id in after {
    has_partner(sections, after, id) or (before.has(id) and not has_partner(sections, before, id))
  }
}

// Fails unless a student may go from one schedule to the other. A fault that the schedule already
// had is let stand, unless it's too many credits.
pub fn check_change(sections: [Section], limit: Credits, before: [SectionId], after: [SectionId]) {
  claim if succeeds { gains_no_clash(sections, before, after) }
  claim if succeeds { gains_no_repeat(sections, before, after) }
  claim if succeeds { gains_no_second_lab(sections, before, after) }
  claim if succeeds { splits_no_pair(sections, before, after) }
  claim if succeeds { credits_of(sections, after) <= limit.units }

  // Nobody is refused a lab because of a lecture that they wouldn't be taking.
  claim if fails Conflict.same_course(added, other) {
    not before.has(added)
      and after.has(added)
      and after.has(other)
      and (repeats(sections, added, other) or share_a_lecture(sections, after, added, other))
  }

  check_additions(sections, before, after)
  for id in after {
    was_alone = before.has(id) and not is_paired(sections[id], before)
    if not was_alone and not is_paired(sections[id], after) { fail Conflict.unpaired(id) }
  }

  total = total_credits(sections, after)
  if total > limit { fail Conflict.over_credit_limit(total) }
}

pub fn total_credits(sections: [Section], schedule: [SectionId]) -> CreditTotal {
  claim result.units == credits_of(sections, schedule)

  var total: CreditTotal = 0
  for id in schedule { total += sections[id].credits }
  total
}

fn check_additions(sections: [Section], before: [SectionId], after: [SectionId]) {
  claim if succeeds { gains_no_clash(sections, before, after) }
  claim if succeeds { gains_no_repeat(sections, before, after) }
  claim if succeeds { gains_no_second_lab(sections, before, after) }

  for i, added in after {
    invariant every a in after[..i] {
      before.has(a) or every b in after {
        not clashes(sections, a, b)
          and not repeats(sections, a, b)
          and not share_a_lecture(sections, after, a, b)
      }
    }

    if before.has(added) { continue }
    for j, other in after {
      invariant every b in after[..j] {
        not clashes(sections, added, b)
          and not repeats(sections, added, b)
          and not share_a_lecture(sections, after, added, b)
      }

      if other == added { continue }
      if are_alternatives(sections, after, added, other) { fail Conflict.same_course(added, other) }

      if meet_together(sections[added], sections[other]) { fail Conflict.clash(added, other) }
    }
  }

  prove every a in after {
    every b in after {
      if clashes(sections, a, b) { clashes(sections, b, a) }
    }
  } by {
    clashes_are_mutual(sections, a, b)
  }
}

proof fn clashes_are_mutual(sections: [Section], a: SectionId, b: SectionId) {
  claim if clashes(sections, a, b) { clashes(sections, b, a) }
}

// Two sections of one course that aren't a lecture and its lab, or two labs of a lecture that's in
// the schedule.
fn are_alternatives(
  sections: [Section],
  schedule: [SectionId],
  a: SectionId,
  b: SectionId,
) -> Bool {
  claim if repeats(sections, a, b) { result }

  first = sections[a]
  second = sections[b]
  is_one_course = first.course is not none and first.course == second.course
  (is_one_course and not first.labs.has(b) and not second.labs.has(a))
    or first.lectures.any(lecture => schedule.has(lecture) and second.lectures.has(lecture))
}

fn meet_together(a: Section, b: Section) -> Bool {
  claim result == any x in a.meetings {
    any y in b.meetings { coincide(x, y) }
  }

  a.meetings.any(x => b.meetings.any(y => overlap(x, y)))
}

fn overlap(a: Meeting, b: Meeting) -> Bool {
  claim result == coincide(a, b)

  a.start < b.end and b.start < a.end and a.days.any(day => b.days.has(day))
}

fn is_paired(section: Section, schedule: [SectionId]) -> Bool {
  (section.labs.is_empty() or section.labs.any(lab => schedule.has(lab)))
    and (section.lectures.is_empty() or section.lectures.any(lecture => schedule.has(lecture)))
}
