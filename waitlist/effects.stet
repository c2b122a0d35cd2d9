// Tells when two sets of moves would do the same to the sections, whoever makes them.
import random
import ./board { Board }
import ./enrollment { Enrollment }
import ./term { Major, SectionId }
import ./trial { Pick, move_of }

// A fingerprint of the places that are taken and given up. That of a set of moves is the wrapping
// sum of theirs. Two different effects are equal by a chance of about 1 in 2^64, and the worst that
// could come of it is a missed circle.
pub type Effect = u64

pub fn effect_of(board: Board, pick: Pick) -> Effect {
  now = board.roll.now
  major = now.major_of(pick.request)
  move = move_of(board, pick)
  var effect: Effect = 0
  for section in move.drops { effect = effect -% mark(now, section, major) }
  for section in move.adds {
    // One departure doesn't make up for an arrival in a closed section, so they mustn't cancel out.
    place = mark(now, section, major)
    effect = effect +% if now.seats[section].is_closed_to(major) { scramble(place) } else { place }
  }

  effect
}

// The majors that have no quota in a section are all alike to it.
fn mark(now: Enrollment, section: SectionId, major: Major) -> u64 {
  quotas = now.seats[section].quotas
  kind = quotas.find_where(quota => quota.major == major) else quotas.size
  scramble(u64(kind * now.seats.size + section))
}

fn scramble(number: u64) -> u64 {
  var rng = random.new(number)
  rng.next()
}
