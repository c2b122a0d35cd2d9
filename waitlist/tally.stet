// The places that would be taken if some moves were made, without changing the enrollment.
import ./enrollment { Enrollment }
import ./moves { Move }
import ./seats { Seats }
import ./term { Major, SectionId }

// It copies a section's seats only once a move touches them.
pub type Tally { changed: Map<SectionId, Seats> = Map() }

pub fn Tally.new() -> Tally { Tally {} }

pub fn Tally.seats(self, now: Enrollment, section: SectionId) -> read Seats {
  @changed.get(section) else now.seats[section]
}

// Counts a move if `direction` is 1, and takes it back if it's -1.
pub fn Tally.count(edit self, now: Enrollment, move: Move, direction: Int) {
  major = now.major_of(move.placement.request)
  for section in move.adds { @count_in(now, section, major, direction) }
  for section in move.drops { @count_in(now, section, major, -direction) }
}

fn Tally.count_in(edit self, now: Enrollment, section: SectionId, major: Major, students: Int) {
  @changed.get_or_insert_by(section, () => copy now.seats[section]).count(major, students)
}
