// Clears a university's course waitlists together.
//
//     report = waitlist.clear(waitlist.Records.from_json(source))
//     for waiting in report.waiting { … }
//
// records.stet describes the input, and reports.stet the output.

pub module

import ./board { Board }
import ./carryover
import ./circles
import ./explain
import ./mistakes
import ./records
import ./reports
import ./rules {
  accounts_for_every_request, are_allowed, carries_over_requests, enrolls_as_reported,
  forgets_no_choice, harms_no_schedule, have_places, keeps_every_offer, lists_every_student,
  lists_the_overfull, lists_what_is_needed, overfills_nothing, spells_courses_one_way,
  spells_groups_one_way, spells_majors_one_way,
}
import ./term { Term }
import ./term_spec { has_distinct_ids }

pub type Records = records.Records
pub type Section = records.Section
pub type Meeting = records.Meeting
pub type Student = records.Student
pub type Request = records.Request

pub type Report = reports.Report
pub type Reason = reports.Reason

pub type InvalidRecords = mistakes.InvalidRecords
pub type Source = mistakes.Source
pub type Mistake = mistakes.Mistake

pub const default_search_limit = 10_000

// Grants all the requests that it can, and says why each of the others is still waiting. The same
// records always give the same report.
//
// The search for one request's circle gives up after `search_limit` dead ends, and the report marks
// that request as undecided.
pub fn clear(office: Records, search_limit: Size = default_search_limit) -> Report
    fails InvalidRecords {
  // Everyone gets a schedule, which is what the steps make of the one in the records. One that has
  // changed has no new clash, no course that's newly there twice, no lecture that's newly without
  // its lab or lab without its lecture, and no more credits than its student's limit.
  claim if succeeds {
    lists_every_student(office, result) and harms_no_schedule(office, result)
  }

  // Those rules also hold for each grant in turn, which does just what its request asked. So a
  // class is lost, whenever it was gained, only in the grant that gives what it was offered for.
  // If its group has a current choice, the request is better, and offers that in place of its drop.
  // No grant gives a lab if one of the student's lectures would then have another of its labs.
  // A group never gives a second of its sections, and only exchanges one for a better one.
  claim if succeeds {
    every at, step in result.steps { are_allowed(office, result.steps[..at], step.grants) }
  }

  // After each step, everyone whom it let in has a place: the section is within its capacity, and
  // they haven't taken one that's reserved for another major.
  claim if succeeds {
    every at, step in result.steps { have_places(office, result.steps[..at + 1], step.grants) }
  }

  // No section ends up over its capacity, unless it came in that way and hasn't grown. The report
  // names those.
  claim if succeeds {
    overfills_nothing(office, result.steps) and lists_the_overfull(office, result)
  }

  // No request is forgotten, or granted twice. One that's marked as granted is in no list.
  claim if succeeds { accounts_for_every_request(office, result) }

  // A request is no longer needed just when its student ends up with a choice that's as good.
  claim if succeeds { lists_what_is_needed(office, result) }

  // There's no report if a student's major and a reserved one differ only in case or outer spaces.
  claim if succeeds { spells_majors_one_way(office) }

  // Nor if two courses do, or two of one student's groups.
  claim if succeeds {
    spells_courses_one_way(office) and spells_groups_one_way(office)
  }

  // Nor is there one if two sections or two students have the same id.
  claim if succeeds { has_distinct_ids(office) }

  var board = Board.of(Term.of(office))
  board.fill_open_places()
  undecided = circles.grant_all(edit board, search_limit)
  explain.report(board, undecided)
}

// Clears the waitlists just as `clear` does, and returns the records for the next run. Everyone is
// enrolled in their new schedule, and the requests that are finished with are left out. But
// while any request of a group waits, all of them stay, and those that were granted are marked.
pub fn tomorrow(office: Records, search_limit: Size = default_search_limit) -> Records
    fails InvalidRecords {
  // The sections and the students are unchanged, but for the schedules that the report gives.
  claim if succeeds {
    enrolls_as_reported(office, clear(office, search_limit), result)
  }

  // The requests that wait are carried over in order, and only the rest of their groups besides.
  // They're unchanged, except that just those that have been granted are marked.
  claim if succeeds {
    carries_over_requests(office, clear(office, search_limit), result)
  }

  // Nobody who waits is forgotten, or finds that their request would now drop something else.
  claim if succeeds {
    keeps_every_offer(office, clear(office, search_limit), result)
  }

  // Nobody who waits in a group has lost any of its choices.
  claim if succeeds {
    forgets_no_choice(office, clear(office, search_limit), result)
  }

  carryover.next_records(office, clear(office, search_limit))
}
