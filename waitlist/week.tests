// Runs each made-up college for a week, while the office opens places and withdraws students.
import json
import random { Rng }
import ./colleges { college_with_groups, colleges_for }
import ./waitlist { Records, clear, tomorrow }

// A request's number changes from day to day, so each gets a rank of its own to be known by.
fn with_distinct_ranks(take office: Records) -> Records {
  count = office.requests.size
  for at in 0..count {
    office.requests[at].rank = office.requests[at].rank * count + at
  }

  office
}

fn change_overnight(edit rng: Rng, edit office: Records) {
  for edit section in office.sections { section.capacity += Int(rng.below(6) == 0) }
  for edit student in office.students { student.enrolled.retain(_ => rng.below(8) > 0) }
}

// No request is granted twice.
fn check_week(college: Records, seed: u64) {
  var office = with_distinct_ranks(college), rng = random.new(seed +% 3), granted = Set<Int>()
  for _ in 0..5 {
    for grant in clear(office).steps.flat_map(step => step.grants) {
      rank = office.requests[grant.request - 1].rank
      expect not granted.has(rank)
      granted.add(rank)
    }

    office = Records.from_json(json.encode(tomorrow(office)))
    change_overnight(edit rng, edit office)
  }
}

test "any college keeps the rules for a week" (seed: u64) {
  for college in colleges_for(seed) { check_week(college, seed) }
}

// Few students lose a fallback that they could be given again, so this takes many colleges.
test "colleges with groups keep the rules for a week" {
  set_time_limit(120s)
  for seed in 0..1_000 { check_week(college_with_groups(u64(seed)), u64(seed)) }
}
