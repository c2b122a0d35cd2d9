// A circle whose members can be taken out and replaced in any order, without changing the board.
import ./board { Board }
import ./tally { Tally }
import ./term { Major, SectionId, StudentId }
import ./trial { Need, Pick, can_follow, move_of }

// What keeps a lineup from working.
pub type Flaw =
  | vacant(Size)  // Nobody is in this position.
  | no_place(Need)
  | misfit(StudentId)  // The student's moves don't go together.

pub type Lineup {
  pub readonly picks: List<Pick?>,
  positions_of_student: Map<StudentId, List<Size>> = Map(),
  tally: Tally = Tally(),
  arrivals: Map<SectionId, Map<Major, Int>> = Map(),  // How many of each major are let in.
}

pub fn Lineup.of(board: Board, picks: [Pick]) -> Lineup {
  var lineup = Lineup { picks: picks.map(_ => none) }
  for at, pick in picks { lineup.put(board, at, pick) }
  lineup
}

// Replaces whoever is in a position, or with none leaves it vacant.
pub fn Lineup.put(edit self, board: Board, at: Size, pick: Pick?) {
  now = board.roll.now
  if replace(edit @picks[at], pick) is some(leaving) {
    @positions_of_student[now.student_of(leaving.request)].retain(each => each != at)
    @tally.count(now, move_of(board, leaving), -1)
    @count_arrivals(board, leaving, -1)
  }

  if pick is some(joining) {
    @positions_of_student.get_or_insert(now.student_of(joining.request), []).push(at)
    @tally.count(now, move_of(board, joining), 1)
    @count_arrivals(board, joining, 1)
  }
}

// The flaws that could have come of putting this move in, or taking it out.
pub fn Lineup.risks_of(self, board: Board, pick: Pick) -> List<Flaw> {
  var risks: List<Flaw> = [:misfit(board.roll.now.student_of(pick.request))]
  move = move_of(board, pick)
  for section in move.adds + move.drops {
    for major, _ in @arrivals.get(section) else continue {
      risks.push(:no_place(Need { section, major }))
    }
  }

  risks
}

pub fn Lineup.has(self, board: Board, flaw: Flaw) -> Bool {
  match flaw {
    :vacant(at) => @picks[at] is none
    :no_place(need) => @arrivals[need.section][need.major] > 0
      and @tally.seats(board.roll.now, need.section).shortage(need.major) is not none
    :misfit(student) => {
      if @positions_of(student).size < 2 { return false }
      own = @positions_of(student).sorted().filter_map(at => @picks[at])
      for count, pick in own {
        if not can_follow(board, own[..count], pick) { return true }
      }

      false
    }
  }
}

pub fn Lineup.positions_of(self, student: StudentId) -> [Size] { @positions_of_student[student] }

fn Lineup.count_arrivals(edit self, board: Board, pick: Pick, direction: Int) {
  major = board.roll.now.major_of(pick.request)
  for section in move_of(board, pick).adds {
    @arrivals.get_or_insert(section, Map()).get_or_insert(major, 0) += direction
  }
}
