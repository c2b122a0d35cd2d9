// Finds who could be in a circle with a request, by following the places that it would give up:
// who is waiting for those, what they would give up in turn, and so on.
import ./board { Board }
import ./effects { Effect, effect_of }
import ./prospects { Node, Prospects }
import ./term { RequestId, SectionId }
import ./trial { Pick }

// A move that gives up a place. It's `distance` handovers from the request that the reach is from.
pub data Giver { pick: Pick, distance: Size, effect: Effect }

pub fn Giver.new(board: Board, pick: Pick, distance: Size) -> Giver {
  Giver { pick, distance, effect: effect_of(board, pick) }
}

pub type Reach {
  distances: List<u32>,  // For each node, or 0 if it hasn't been reached.
  frontier: List<Node>,
  distance: u32 = 0,
}

pub fn Reach.from(prospects: Prospects, request: RequestId) -> Reach {
  Reach {
    distances: List.filled(prospects.handovers.node_count, u32(0)),
    frontier: prospects.nodes_of(request),
  }
}

pub fn Reach.is_complete(self) -> Bool { @frontier.is_empty() }

// Goes one handover further.
pub fn Reach.extend(edit self, board: Board, prospects: Prospects) {
  @distance += 1
  for giver in replace(edit @frontier, []) {
    for place in prospects.handovers.successors(giver) {
      if @distances[place] > 0 { continue }
      @distances[place] = @distance
      for taker in prospects.handovers.successors(place) {
        if @distances[taker] > 0 { continue }
        if board.options[prospects.placements[taker].request].is_empty() { continue }
        @distances[taker] = @distance
        @frontier.push(taker)
      }
    }
  }
}

// The moves reached so far that drop this section, nearest first and then in order of rank.
pub fn Reach.givers(self, board: Board, prospects: Prospects, section: SectionId) -> List<Giver> {
  var givers = List<Giver>()
  for node in prospects.givers[section] {
    if @distances[node] == 0 { continue }
    pick = prospects.pick_at(board, node) else continue
    givers.push(Giver(board, pick, @distances[node]))
  }

  givers.sort_by(giver => giver.distance)
  givers
}
