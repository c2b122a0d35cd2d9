// Short ways to write records in a test, and to read what came of them.
import time
import ./board { Board }
import ./records { Credits, Day, Meeting, Records, Request, Section, Student }
import ./reports { Grant }
import ./term { Term }

pub fn names(words: Str) -> List<Text> { words.words().map(word => copy word) }

// A meeting from one whole hour to another.
pub fn meeting(day: Day, start: Int, end: Int) -> Meeting {
  Meeting { days: [day], start: hour(start), end: hour(end) }
}

fn hour(n: Int) -> time.TimeOfDay { time.TimeOfDay.of(n, 0, 0) else panic("that's no hour") }

// A section that meets for an hour on Monday, if `at` is given.
pub fn section(
  id: Str,
  capacity: Size,
  at: Int? = none,
  labs: Str = "",
  credits: Credits = 3,
  course: Text? = none,
  reserved: [(Str, Size)] = [],
) -> Section {
  Section {
    id,
    course,
    credits,
    capacity,
    meetings: if at is some(start) { [meeting(:mon, start, start + 1)] } else { [] },
    reserved: Map.of(reserved, ((major, places)) => (copy major, places)),
    labs: names(labs),
  }
}

// Sections that have one place each, and no meetings.
pub fn single_seats(ids: Str) -> List<Section> { ids.words().map(id => section(id, 1)) }

pub fn student(id: Str, enrolled: Str = "", major: Text? = none, limit: Credits = 18) -> Student {
  Student { id, major, credit_limit: limit, enrolled: names(enrolled) }
}

pub fn request(
  who: Str,
  add: Str,
  drop: Str = "",
  rank: Int = 1,
  labs: Str = "",
  group: Text? = none,
) -> Request {
  Request { student: who, add, rank, drop: names(drop), labs: names(labs), group }
}

// Records with no mistakes and no requests, for a test to add to.
pub fn small_office() -> Records {
  Records {
    sections: [
      section("chem", 4, labs: "a b"),
      section("a", 2),
      section("b", 2),
      section("art", 2),
    ],
    students: [student("ann", "chem b"), student("bo")],
    requests: [],
  }
}

// The mistake that these records are refused for, or "none".
pub fn complaint(office: Records) -> Text {
  _ = Term.of(office) catch e { return e.text() }
  "none"
}

// Each step in a line, such as "ann +x -y, bo +y -x".
pub fn story(board: Board) -> List<Text> {
  board.roll.steps.map(step => step.grants.map(grant_line).join(", "))
}

fn grant_line(grant: Grant) -> Text {
  ([grant.student] + grant.added.map(id => "+{id}") + grant.dropped.map(id => "-{id}")).join(" ")
}
