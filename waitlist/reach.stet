// Finds who could be in a circle with a request, by following the places that it would give up:
// who is waiting for those, what they would give up in turn, and so on.
import ./board { Board }
import ./term { Major, RequestId, SectionId }
import ./trial { Pick }

// A move that gives up a place. It's `distance` hand-overs from the request that the reach is from.
pub data Giver { pick: Pick, distance: Size }

// For each section, the moves that give up a place in it, nearest first and then in order of rank.
pub type Givers = Map<SectionId, List<Giver>>

pub type Reach {
  pub readonly givers: Givers = Map(),
  reached: Set<RequestId>,
  frontier: List<RequestId>,
  distance: Size = 0,
  // The vacancies that have been followed, with their major if no other could take them.
  followed: Set<(SectionId, Major?)> = Set(),
}

pub fn Reach.from(request: RequestId) -> Reach {
  Reach { reached: Set.of([request]), frontier: [request] }
}

pub fn Reach.is_complete(self) -> Bool { @frontier.is_empty() }

// Goes one hand-over further.
pub fn Reach.extend(edit self, board: Board) {
  for request in replace(edit @frontier, []) {
    major = board.roll.now.major_of(request)
    for move in board.options[request] {
      for section in move.drops { @follow(board, section, major) }
    }
  }

  @distance += 1
  @frontier.sort()
  for request in @frontier { add_givers(edit @givers, board, request, @distance) }
}

pub fn add_givers(edit givers: Givers, board: Board, request: RequestId, distance: Size) {
  for option, move in board.options[request] {
    for section in move.drops {
      givers.get_or_insert(section, []).push(Giver { pick: Pick { request, option }, distance })
    }
  }
}

fn Reach.follow(edit self, board: Board, section: SectionId, leaver: Major) {
  only_for = if board.roll.now.seats[section].frees_only_for(leaver) { some(leaver) } else { none }
  if @followed.has((section, only_for)) { return }
  @followed.add((section, only_for))

  for request in board.waitlists[section] {
    if only_for is some(major) and board.roll.now.major_of(request) != major { continue }
    if @reached.has(request) { continue }
    if board.options[request].any(move => move.adds.has(section) and not move.drops.is_empty()) {
      @reached.add(request)
      @frontier.push(request)
    }
  }
}
