// The requests that are still waiting, and the filling of open places from them.
import ./enrollment { Enrollment }
import ./moves { Move, Placement }
import ./roll { Roll }
import ./term { RequestId, Term }

pub type Board {
  pub readonly roll: Roll,
  // For each request, the moves that suit its student now. There are none once it's granted.
  pub readonly options: List<List<Move>>,
  // For each section, the requests that would take a place in it, in order of rank.
  pub readonly waitlists: List<List<RequestId>>,
  requests_of_student: List<List<RequestId>>,
  // Every request that could take an open place is here, among others that only might.
  untried: RequestQueue,
}

pub fn Board.of(take term: Term) -> Board {
  var waitlists = List.filled(term.sections.size, List<RequestId>())
  var requests_of_student = List.filled(term.students.size, List<RequestId>())
  for id, request in term.requests {
    for section in [request.section] + request.labs { waitlists[section].push(id) }
    requests_of_student[request.student].push(id)
  }

  count = term.requests.size
  var board = Board {
    roll: Roll.of(term),
    options: List.filled(count, List<Move>()),
    waitlists,
    requests_of_student,
    untried: RequestQueue { is_queued: List.filled(count, false) },
  }

  for id in 0..count { board.reconsider(id) }
  board
}

// Grants the best-ranked request that has an open place, again and again until none has. Each drop
// opens a place, which is offered from the top of its waitlist.
pub fn Board.fill_open_places(edit self) {
  while @untried.pop() is some(request) {
    if @options[request].first_where(move => has_room(@roll.now, move)) is some(move) {
      @grant([move.placement])
    }
  }
}

pub fn Board.grant(edit self, placements: [Placement]) {
  for move in @roll.grant(placements) {
    student = @roll.now.student_of(move.placement.request)
    for request in copy @requests_of_student[student] { @reconsider(request) }
    for section in move.drops {
      for request in @waitlists[section] { @untried.push(request) }
    }
  }
}

// Brings a request's options up to date with its student's schedule.
fn Board.reconsider(edit self, request: RequestId) {
  @options[request].clear()
  if @roll.now.granted.has(request) { return }
  for placement in @roll.now.placements(request) {
    @options[request].push(@roll.now.plan(placement) catch _ { continue })
  }

  @untried.push(request)
}

fn has_room(now: Enrollment, move: Move) -> Bool {
  major = now.major_of(move.placement.request)
  move.adds.all(section => now.seats[section].shortage_for_another(major) is none)
}

// A set of requests that gives up its best-ranked one first.
type RequestQueue { heap: Heap<RequestId> = Heap(), is_queued: List<Bool> }

fn RequestQueue.push(edit self, request: RequestId) {
  if @is_queued[request] { return }
  @is_queued[request] = true
  @heap.push(request, (a, b) => a < b)
}

fn RequestQueue.pop(edit self) -> RequestId? {
  request = try @heap.pop((a, b) => a < b)
  @is_queued[request] = false
  request
}
