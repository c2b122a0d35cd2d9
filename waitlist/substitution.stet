// Searches for changes to a circle that only work if they're made together.
//
// It takes one member out, and keeps making a change that could mend a flaw, until none is left. A
// member whom no flaw leads to is never looked at, so a long circle needn't mean a long search.
import ./board { Board }
import ./lineup { Flaw, Lineup }
import ./term { SectionId }
import ./trial { Pick, move_of }

// A move that may take a member's position. It's better than theirs, or else just as good.
pub data Substitute { pick: Pick, is_better: Bool }

// The circle with some members replaced by their substitutes, of which at least one is better. The
// search gives up on each member after `max_dead_ends`.
pub fn with_substitutes(
  board: Board,
  picks: [Pick],
  substitutes: List<List<Substitute>>,
  max_dead_ends: Size,
) -> List<Pick>? {
  hopeful =
    List.filled_by(picks.size, at => at).filter(at => substitutes[at].any(each => each.is_better))
  if hopeful.is_empty() { return none }

  var search = Substitution.of(board, picks, substitutes), is_improved = false
  for at in hopeful {
    if not search.is_settled[at] and search.improve(board, at, max_dead_ends) { is_improved = true }
  }

  if not is_improved { return none }
  search.lineup.picks.map(pick => pick else panic("a position was left vacant"))
}

// Puts a substitute in a position. With none, it takes the member out and chooses one later.
data Change { at: Size, substitute: Substitute? }

type Substitution {
  lineup: Lineup,
  substitutes: List<List<Substitute>>,
  is_settled: List<Bool>,  // The position has had its substitute, so it can't change again.
  // For each section, the changes that might make room there.
  room_makers: Map<SectionId, List<Change>>,
}

fn Substitution.of(
  board: Board,
  picks: [Pick],
  take substitutes: List<List<Substitute>>,
) -> Substitution {
  var room_makers = Map<SectionId, List<Change>>()
  for at, member in picks {
    for substitute in substitutes[at] {
      for section in move_of(board, substitute.pick).drops {
        room_makers.get_or_insert(section, []).push(Change { at, substitute })
      }
    }

    for section in move_of(board, member).adds {
      if substitutes[at].any(each => not do_the_same(board, section, member, each.pick)) {
        room_makers.get_or_insert(section, []).push(Change { at, substitute: none })
      }
    }
  }

  Substitution {
    lineup: Lineup.of(board, picks),
    substitutes,
    is_settled: picks.map(_ => false),
    room_makers,
  }
}

// Changes to try in turn, and the flaws that there are before any of them is made.
type Fork { untried: List<Change>, flaws: List<Flaw>, undo: Undo? = none }

// Who was in a position before the change that's being tried.
data Undo { at: Size, pick: Pick? }

// Gives this position a better substitute, and others what that takes. If it can't, it returns
// false and leaves the lineup as it was.
fn Substitution.improve(edit self, board: Board, start: Size, max_dead_ends: Size) -> Bool {
  var forks: List<Fork> = [Fork { untried: [Change { at: start, substitute: none }], flaws: [] }]
  var dead_ends = 0
  while edit forks.last() is some(fork) {
    if fork.undo.take() is some(undo) {
      @take_back(board, undo)
      dead_ends += 1
    }

    // Past the limit, each fork is only undone.
    if dead_ends > max_dead_ends { fork.untried.clear() }
    change = fork.next_change(start) else {
      _ = forks.pop()
      continue
    }

    flaws = @try_change(board, edit fork, change)
    (flaw, remedies) = @hardest(board, flaws) else return true
    if remedies.is_empty() {
      fork.prune(board, change, flaw)
    } else {
      forks.push(Fork { untried: remedies.reversed(), flaws })
    }
  }

  false
}

// At the `start` position, a substitute that's only just as good won't do.
fn Fork.next_change(edit self, start: Size) -> Change? {
  loop {
    change = try @untried.pop()
    is_no_gain = change.at == start and change.substitute is some(each) and not each.is_better
    if not is_no_gain { return change }
  }
}

// Makes one of a fork's changes, and returns all the flaws that the lineup then has.
fn Substitution.try_change(edit self, board: Board, edit fork: Fork, change: Change) -> List<Flaw> {
  leaving = copy @lineup.picks[change.at]
  joining = change.substitute?.pick
  fork.undo = Undo { at: change.at, pick: leaving }
  @lineup.put(board, change.at, joining)
  @is_settled[change.at] = joining is not none

  var flaws = fork.flaws + [Flaw.vacant(change.at)]
  for pick in [leaving, joining] {
    for risk in @lineup.risks_of(board, pick else continue) { flaws.push_unique(risk) }
  }

  flaws.retain(flaw => @lineup.has(board, flaw))
  flaws
}

fn Substitution.take_back(edit self, board: Board, undo: Undo) {
  @lineup.put(board, undo.at, undo.pick)
  @is_settled[undo.at] = false
}

// Leaves out the changes that would have the same hopeless flaw as the one that `failed`. A request
// with many labs would otherwise fail for want of one place once with each.
fn Fork.prune(edit self, board: Board, failed: Change, flaw: Flaw) {
  :no_place(need) = flaw else return
  tried = failed.substitute else return
  @untried.retain(
    other => not (other.at == failed.at
      and other.substitute is some(each)
      and do_the_same(board, need.section, tried.pick, each.pick))
  )
}

// The flaw that has the fewest remedies, and those. All have to be mended, so it fails soonest.
fn Substitution.hardest(self, board: Board, flaws: [Flaw]) -> (Flaw, List<Change>)? {
  var remedies = flaws.map(flaw => @remedies(board, flaw))
  at = try remedies.find_min_by(each => each.size)
  (flaws[at], remedies.swap_remove(at))
}

// The flaw can't be mended without one of these.
fn Substitution.remedies(self, board: Board, flaw: Flaw) -> List<Change> {
  match flaw {
    :vacant(at) => @substitutes[at].map(substitute => Change { at, substitute })
    :misfit(student) => @lineup.positions_of(student)
      .filter(at => not @is_settled[at])
      .map(at => Change { at, substitute: none })
    :no_place(need) => (@room_makers.get(need.section) else return []).filter(change => {
      if @is_settled[change.at] { return false }
      member = @lineup.picks[change.at] else return change.substitute is not none
      substitute = change.substitute else return true
      not do_the_same(board, need.section, member, substitute.pick)
    })
  }
}

// Whether it's all the same to a section which of two moves is made.
fn do_the_same(board: Board, section: SectionId, a: Pick, b: Pick) -> Bool {
  now = board.roll.now
  move_of(board, a).adds.has(section) == move_of(board, b).adds.has(section)
    and move_of(board, a).drops.has(section) == move_of(board, b).drops.has(section)
    and (now.seats[section].quotas.is_empty() or now.major_of(a.request) == now.major_of(b.request))
}
