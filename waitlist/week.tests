// Runs each made-up college for a week, while the office opens places and withdraws students.
import json
import random { Rng }
import ./colleges { college_with_groups, colleges_for }
import ./model { Campus }
import ./waitlist { Records, clear, tomorrow }

// A request's number changes from day to day, so each gets a rank of its own to be known by.
fn with_distinct_ranks(take office: Records) -> Records {
  count = office.requests.size
  for at in 0..count {
    office.requests[at].rank = office.requests[at].rank * count + at
  }

  office
}

fn change_overnight(edit rng: Rng, edit office: Records) {
  for edit section in office.sections { section.capacity += Int(rng.below(6) == 0) }
  for edit student in office.students { student.enrolled.retain(_ => rng.below(8) > 0) }
}

// The ranks of the requests that share a group with this one, best choice first.
fn group_of(office: Records, rank: Int) -> List<Int> {
  at = office.requests.find_where(each => each.rank == rank) else panic("a request was lost")
  Campus.of(office).group_of(at + 1).map(number => office.requests[number - 1].rank)
}

// No request is granted twice, and whoever waits in a group has all of Monday's choices.
fn check_week(college: Records, seed: u64) {
  monday = with_distinct_ranks(college)
  var office = copy monday, rng = random.new(seed +% 3), granted = Set<Int>()
  for _ in 0..5 {
    report = clear(office)
    for grant in report.steps.flat_map(step => step.grants) {
      rank = office.requests[grant.request - 1].rank
      expect not granted.has(rank)
      granted.add(rank)
    }

    waiting = report.waiting.map(entry => office.requests[entry.request - 1].rank)
    office = Records.from_json(json.encode(tomorrow(office)))
    for rank in waiting { expect group_of(office, rank) == group_of(monday, rank) }
    for request in office.requests {
      expect (request.granted == true) == granted.has(request.rank)
    }

    change_overnight(edit rng, edit office)
  }
}

test "any college keeps the rules for a week" (seed: u64) {
  for college in colleges_for(seed) { check_week(college, seed) }
}

// Few students lose a fallback that they could be given again, so this takes many colleges.
test "colleges with groups keep the rules for a week" {
  set_time_limit(120s)
  for seed in 0..1_000 { check_week(college_with_groups(u64(seed)), u64(seed)) }
}
