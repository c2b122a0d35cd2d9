// Runs each made-up college for two days, and checks that nobody loses anything overnight.
import json
import random
import ./colleges { college_with_groups, colleges_for, with_marks }
import ./model { Campus }
import ./reports { Reason }
import ./waitlist { Records, Report, Request, clear, default_search_limit, tomorrow }

fn check_two_days(office: Records, search_limit: Size, seed: u64) {
  today = clear(office, search_limit)
  next = Records.from_json(json.encode(tomorrow(office, search_limit)))
  campus = Campus {
    office,
    schedules: Map.of(today.schedules, each => (each.student, each.sections)),
  }

  expect next.sections == office.sections
  expect next.students.map(each => (each.id, each.enrolled))
    == today.schedules.map(each => (each.student, each.sections))
  expect next.requests == requests_where(office, today, number => is_kept(campus, today, number))

  // If nothing changes overnight, neither does anyone's schedule, place in line or reason.
  again = clear(next, search_limit)
  if not today.waiting.any(each => each.is_undecided) {
    expect again.steps.is_empty() and again.schedules == today.schedules
    expect line_of(next, again) == line_of(office, today)
  }

  // If places open, it's as if the plain requests that were granted had stayed, with their marks.
  generous = Records {
    ..next,
    requests: requests_where(
      office,
      today,
      number => is_kept(campus, today, number) or campus.group_of(number).is_empty(),
    ),
  }

  expect clear(with_more_places(next, seed)).schedules
    == clear(with_more_places(generous, seed)).schedules
}

// Some of today's requests, of which just those that have been granted are marked.
fn requests_where(office: Records, today: Report, is_wanted: fn(Int) -> Bool) -> List<Request> {
  List.filled_by(office.requests.size, at => at + 1).filter(is_wanted).map(number => {
    var request = copy office.requests[number - 1]
    if request.granted == false { request.granted = none }
    if today.steps.any(step => step.grants.any(grant => grant.request == number)) {
      request.granted = true
    }

    request
  })
}

fn is_waiting(report: Report, number: Int) -> Bool {
  report.waiting.any(each => each.request == number)
}

// The request waits, or another in its group does.
fn is_kept(campus: Campus, report: Report, number: Int) -> Bool {
  ([number] + campus.group_of(number)).any(each => is_waiting(report, each))
}

fn line_of(office: Records, report: Report) -> List<(Request, List<Reason>)> {
  report.waiting.map(
    each => (Request { ..office.requests[each.request - 1], granted: none }, each.reasons)
  )
}

fn with_more_places(take office: Records, seed: u64) -> Records {
  var rng = random.new(seed +% 2)
  for edit section in office.sections { section.capacity += rng.below(2) }
  office
}

test "nobody in any college loses anything overnight" (seed: u64) {
  for office in colleges_for(seed) {
    for limit in [0, default_search_limit] { check_two_days(office, limit, seed) }
    check_two_days(with_marks(office, seed), default_search_limit, seed)
  }
}

test "the made-up colleges carry fallbacks over, and move their students up the next day" {
  set_time_limit(120s)
  var kept_one = 0, kept_more = 0, kept_granted = 0, moved_up = 0
  for seed in 0..1_000 {
    office = college_with_groups(u64(seed))
    check_two_days(office, default_search_limit, u64(seed))
    next = tomorrow(office)
    campus = Campus.of(next)
    kept_granted += next.requests.count(each => each.granted == true)
    for entry in clear(next).not_needed {
      if entry.section == entry.held { kept_one += 1 } else { kept_more += 1 }
    }

    for step in clear(with_more_places(next, u64(seed))).steps {
      moved_up += step.grants.count(grant => not campus.held_in_group(grant.request).is_empty())
    }
  }

  expect kept_one >= 10 and kept_more >= 10 and kept_granted >= 10 and moved_up >= 10
}
