// What the records office supplies, with everything named by its id.

pub module

import json { Json }
import time

// Exact, so that half credits add up.
pub type CreditTotal = Decimal(2)

// The upper bound only keeps a total from overflowing.
pub type Credits = CreditTotal where 0 <= it <= 1_000_000

pub type Day = mon | tue | wed | thu | fri | sat | sun

// A weekly meeting. One may start at the very minute that another ends.
pub data Meeting { days: List<Day>, start: time.TimeOfDay, end: time.TimeOfDay }
  where start < end, "a meeting has to end after it starts"

pub data Section {
  id: Text,
  // Nobody is given a second section of one course, apart from its lab. A blank one counts as none.
  course: Text? = none,
  credits: Credits,
  capacity: Size,
  meetings: List<Meeting> = [],
  reserved: Map<Text, Size> = Map(),  // How many of the places are kept for each major.
  labs: List<Text> = [],              // If there are any, each student has to take one of them.
}

pub data Student { id: Text, major: Text? = none, credit_limit: Credits, enrolled: List<Text> = [] }

pub data Request {
  student: Text,
  add: Text,
  rank: Int,              // The lowest is served first. A tie goes to the one that's listed first.
  drop: List<Text> = [],  // Given up only if `add` is granted. A lecture takes its lab with it.
  labs: List<Text> = [],  // The labs that will do, best first. If it's empty, any will.
  // A student's requests with the same group are alternatives, best first. A blank one is none.
  group: Text? = none,
  // True marks a request that was granted before this run. It's optional so that tomorrow's records
  // can leave it out, and false means the same as none.
  granted: Bool? = none,
}

pub data Records { sections: List<Section>, students: List<Student>, requests: List<Request> }

pub Records is Json

// Reads records from JSON. An unknown name is refused, since a misspelled "drop" would otherwise
// turn a swap into a plain add.
pub fn Records.from_json(source: [u8]) -> Records fails json.Error {
  json.decode_strict<Records>(source)
}
