// A graph of who could hand a place to whom, cut down to the moves that might be in a circle.
//
// It's a snapshot. After a grant it's only a guide, and may lack a move or have one too many.
import graph { Graph }
import ./board { Board }
import ./enrollment { Enrollment }
import ./moves { Move, Placement }
import ./term { Major, RequestId, SectionId }
import ./trial { Pick }

// The first nodes are placements, in order of rank, and the rest are kinds of place. A placement
// leads to the places that it gives up, and a place leads to the placements that could take it.
pub type Node = Size

pub type Prospects {
  pub readonly placements: List<Placement>,
  pub readonly handovers: Graph,
  pub readonly givers: List<List<Node>>,  // For each section, the placements that drop it.
  step_count: Size,
}

// The board must have no request left that could take an open place.
pub fn Prospects.of(board: Board) -> Prospects {
  now = board.roll.now
  places = Places.of(now)
  var swaps = List<Swap>()
  for options in board.options {
    for move in options {
      if Swap.of(now, places, move) is some(swap) { swaps.push(swap) }
    }
  }

  handovers = keep_those_on_cycles(edit swaps, places.count)
  var givers = List.filled(now.seats.size, List<Node>())
  for node, swap in swaps {
    for section in swap.drops { givers[section].push(node) }
  }

  Prospects {
    placements: swaps.map(swap => swap.placement),
    handovers,
    givers,
    step_count: board.roll.steps.size,
  }
}

pub fn Prospects.is_stale(self, board: Board) -> Bool { @step_count != board.roll.steps.size }

pub fn Prospects.nodes_of(self, request: RequestId) -> List<Node> {
  first = @placements.partition_point(placement => placement.request < request)
  end = @placements.partition_point(placement => placement.request <= request)
  List.filled_by(end - first, at => first + at)
}

// The node's move, unless it no longer suits its student.
pub fn Prospects.pick_at(self, board: Board, node: Node) -> Pick? {
  placement = @placements[node]
  option = try board.options[placement.request].find_where(move => move.placement == placement)
  Pick { request: placement.request, option }
}

// Numbers the kinds of place. Each section has one that anybody may take, and one for each quota.
type Place = Size
type Places { first: List<Place> = [], count: Size = 0 }

fn Places.of(now: Enrollment) -> Places {
  var places = Places {}
  for seats in now.seats {
    places.first.push(places.count)
    places.count += 1 + seats.quotas.size
  }

  places
}

fn Places.general(self, section: SectionId) -> Place { @first[section] }

// The major's reserved kind of place, or the general kind if it has none.
fn Places.own(self, now: Enrollment, section: SectionId, major: Major) -> Place {
  at = now.seats[section].quotas.find_where(quota => quota.major == major)
    else return @general(section)
  @first[section] + 1 + at
}

// A move that has a drop, in terms of the places that it gives and takes.
type Swap { placement: Placement, drops: List<SectionId>, gives: List<Place>, takes: List<Wanted> }

// Either kind of place will do. One that's open still counts, since others may want it too.
type Wanted { own: Place, other: Place, is_open: Bool }

// It's none if the move has nothing to offer a circle, or wants a section that's closed to it.
fn Swap.of(now: Enrollment, places: Places, move: Move) -> Swap? {
  major = now.major_of(move.placement.request)
  if move.drops.is_empty() or move.adds.any(section => now.seats[section].is_closed_to(major)) {
    return none
  }

  var swap = Swap { placement: move.placement, drops: move.drops, gives: [], takes: [] }
  for section in move.drops {
    seats = now.seats[section]
    is_reserved = seats.is_within_quota(major)
    if is_reserved { swap.gives.push(places.own(now, section, major)) }

    // In an overcommitted section, any departure helps a major that's short of its quota.
    if not is_reserved or seats.is_overcommitted() { swap.gives.push(places.general(section)) }
  }

  for section in move.adds {
    seats = now.seats[section]
    own = places.own(now, section, major)
    needs_own = seats.is_overcommitted() and not seats.has_quota_left(major)
    swap.takes.push(Wanted {
      own,
      other: if needs_own { own } else { places.general(section) },
      is_open: seats.shortage_for_another(major) is none,
    })
  }

  swap
}

// In a circle that has no spare members, each depends on all the others. So a swap can only be in
// one if every place that it lacks is on a cycle with it. Removing a swap may break other cycles.
// Returns the graph of the swaps that are left.
fn keep_those_on_cycles(edit swaps: List<Swap>, place_count: Size) -> Graph {
  loop {
    handovers = graph_of(swaps, place_count)
    labels = handovers.strongly_connected_components().labels
    count = swaps.size
    var node = -1
    swaps.retain(swap => {
      node += 1
      swap.takes.all(
        wanted => wanted.is_open
          or [wanted.other, wanted.own].any(place => labels[count + place] == labels[node])
      )
    })

    if swaps.size == count { return handovers }
  }
}

fn graph_of(swaps: [Swap], place_count: Size) -> Graph {
  var edges = List<(Int, Int)>()
  for node, swap in swaps {
    for place in swap.gives { edges.push((node, swaps.size + place)) }
    for wanted in swap.takes {
      edges.push((swaps.size + wanted.other, node))
      if wanted.own != wanted.other { edges.push((swaps.size + wanted.own, node)) }
    }
  }

  Graph.from_edges(swaps.size + place_count, edges) else panic("there are over 2^30 handovers")
}
