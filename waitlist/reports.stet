// What a clearing did, with everything named by its id in the records.

pub module

import json { Json }
import ./records { CreditTotal }

pub data Report {
  steps: List<Step>,            // In the order that they were made. Each is safe to enter in turn.
  schedules: List<Schedule>,    // Every student's, in the order of the records.
  waiting: List<Waiting>,       // In order of rank.
  overfull: List<Text>,         // Sections that came in over capacity, and still are.
  not_needed: List<NotNeeded>,  // In order of rank.
}

// One request that took an open place, or a circle of them that have to be entered together.
pub data Step { grants: List<Grant> }

// Requests are numbered from 1, in the order of the records.
pub data Grant { request: Size, student: Text, added: List<Text>, dropped: List<Text> }

pub data Schedule { student: Text, sections: List<Text>, credits: CreditTotal }

pub data Waiting {
  request: Size,
  student: Text,
  section: Text,
  // What's in the way once all the steps are made. Each lab that would do may have its own reason.
  reasons: List<Reason>,
  is_undecided: Bool,  // The search for a circle reached its limit, so there may be one.
}

// A request in a group that wasn't granted, and is no better than the student's final choice.
pub data NotNeeded { request: Size, student: Text, section: Text, held: Text }

pub type Reason =
  | full(Subject)
  | reserved(Subject)
  | clash(Pair)
  | same_course(Pair)
  | over_credit_limit(Load)
  | needs_lab(Subject)
  | needs_lecture(Subject)
  | already_enrolled(Subject)
  | drop_not_held(Subject)

pub data Subject { section: Text }
pub data Pair { section: Text, other: Text }
pub data Load { credits: CreditTotal, limit: CreditTotal }

pub Report is Json
pub Reason is Json { tag = :member("reason") }

pub Reason is Shown {
  fn text(self) -> Text {
    match self {
      :full(subject) => "{subject.section} is full"
      :reserved(subject) => "the places left in {subject.section} are reserved for other majors"
      :clash(pair) => "{pair.section} clashes with {pair.other}"
      :same_course(pair) => "{pair.section} is the same course as {pair.other}"
      :over_credit_limit(load) => "it would make {credits_text(load.credits)} credits, and the limit is {credits_text(load.limit)}"
      :needs_lab(subject) => "it would leave {subject.section} without a lab"
      :needs_lecture(subject) => "it would leave {subject.section} without its lecture"
      :already_enrolled(subject) => "already enrolled in {subject.section}"
      :drop_not_held(subject) => "it would drop {subject.section}, which isn't in the schedule"
    }
  }
}

fn credits_text(credits: CreditTotal) -> Text { credits.text().without_trailing_zeros() }
