// A set of moves that's being tried out, without changing the board.
import ./board { Board }
import ./moves { Move }
import ./tally { Tally }
import ./term { Major, RequestId, SectionId, StudentId }
import ./timetable

// One of a request's options on the board. It only means that until the next grant.
pub data Pick { request: RequestId, option: Size }

// A place that a student in the trial has to have.
pub data Need { section: SectionId, major: Major }

pub type Trial {
  pub readonly picks: List<Pick> = [],
  picks_of_student: Map<StudentId, List<Pick>> = Map(),
  tally: Tally = Tally(),
}

pub fn move_of(board: Board, pick: Pick) -> read Move { board.options[pick.request][pick.option] }

pub fn picks_for(board: Board, request: RequestId) -> List<Pick> {
  List.filled_by(board.options[request].size, option => Pick { request, option })
}

pub fn needs_of(board: Board, pick: Pick) -> List<Need> {
  major = board.roll.now.major_of(pick.request)
  move_of(board, pick).adds.map(section => Need { section, major })
}

pub fn Trial.new() -> Trial { Trial {} }

// Adds a move, whether or not there's a place for it. It returns false, and does nothing, if the
// move doesn't go with the same student's others.
pub fn Trial.add(edit self, board: Board, pick: Pick) -> Bool {
  edit own = @picks_of_student.get_or_insert(board.roll.now.student_of(pick.request), [])
  if not can_follow(board, own, pick) { return false }
  own.push(pick)
  @picks.push(pick)
  @tally.count(board.roll.now, move_of(board, pick), 1)
  true
}

pub fn Trial.remove_last(edit self, board: Board) {
  pick = @picks.pop() else panic("the trial is empty")
  _ = @picks_of_student[board.roll.now.student_of(pick.request)].pop()
  @tally.count(board.roll.now, move_of(board, pick), -1)
}

pub fn Trial.is_met(self, board: Board, need: Need) -> Bool {
  @tally.seats(board.roll.now, need.section).shortage(need.major) is none
}

// The majors whose students wouldn't bring an unmet need any closer to being met by leaving, since
// their places are reserved.
pub fn Trial.unhelpful_majors(self, board: Board, need: Need) -> List<Major> {
  seats = @tally.seats(board.roll.now, need.section)
  if seats.is_within_quota(need.major) { return [] }
  seats.quotas.map(quota => quota.major).filter(major => seats.is_within_quota(major))
}

// Whether these moves can all be made at once.
pub fn works(board: Board, picks: [Pick]) -> Bool {
  var trial = Trial()
  for pick in picks {
    if not trial.add(board, pick) { return false }
  }

  picks.all(pick => needs_of(board, pick).all(need => trial.is_met(board, need)))
}

// Whether a move still suits its student after their earlier ones, and still does the same thing.
// A second request of one group never does, since the first changes the current choice.
pub fn can_follow(board: Board, earlier: [Pick], pick: Pick) -> Bool {
  if earlier.is_empty() { return true }
  if earlier.any(each => each.request == pick.request) { return false }

  now = board.roll.now
  student = now.student_of(pick.request)
  var schedule = copy now.schedules[student]
  for each in earlier + [pick] {
    alone = move_of(board, each)
    in_turn = Move.plan(now.term, schedule, alone.placement) catch _ { return false }
    if in_turn.adds != alone.adds or in_turn.drops != alone.drops { return false }
    schedule = in_turn.schedule
  }

  // They're made all at once, so a lecture that one adds also counts against another's new lab.
  limit = now.term.students[student].credit_limit
  timetable.check_change(now.term.sections, limit, now.schedules[student], schedule) catch _ {
    return false
  }

  true
}
