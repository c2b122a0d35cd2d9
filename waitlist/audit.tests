// Replays the report for each made-up college on the model, and checks every rule along the way.
import json
import ./colleges {
  college, college_with_groups, college_with_overlapping_labs, college_with_ring,
  college_with_rotation, college_with_shared_labs, college_with_tangle, college_with_teams,
  colleges_for, with_groups, with_marks,
}
import ./model { Campus, Placement }
import ./reports { Grant, NotNeeded, Reason, Report, Waiting }
import ./waitlist { Records, clear, default_search_limit }

// At the default limit, no college this small leaves a request undecided.
fn audit(office: Records) -> Report {
  report = audit_with_limit(office, default_search_limit)
  expect not report.waiting.any(each => each.is_undecided)
  report
}

fn audit_with_limit(office: Records, search_limit: Size) -> Report {
  report = clear(office, search_limit)
  var campus = Campus.of(office)
  var waiting = List.filled_by(office.requests.size, at => at + 1)
  waiting.retain(number => campus.request(number).granted != true)
  waiting.sort_with((a, b) => campus.is_ahead(a, b))
  for step in report.steps {
    placements = placements_for(campus, step.grants)
    expect placements.all(placement => waiting.has(placement.number))

    // A circle is only sought once no open place can be filled.
    alone = if placements.size == 1 { placements.map(placement => placement.number) } else { [] }
    expect alone == first_with_a_place(campus, waiting)
    if placements.size > 1 { check_circle(campus, placements) }
    check_ranks(campus, waiting, placements)
    check_labs(campus, placements)
    for grant in step.grants { check_group(campus, grant) }
    campus = campus.after(placements) else panic("a step breaks a rule")
    waiting.retain(number => not placements.any(placement => placement.number == number))
  }

  expect first_with_a_place(campus, waiting).is_empty()
  expect report.not_needed.map(each => Int(each.request))
    == waiting.filter(number => not campus.is_needed(number))
  for each in report.not_needed { check_not_needed(campus, each) }
  waiting.retain(number => campus.is_needed(number))
  expect report.waiting.map(each => Int(each.request)) == waiting
  undecided = report.waiting.filter(each => each.is_undecided).map(each => Int(each.request))
  expect circles_among(campus, waiting).all(circle => circle.all(number => undecided.has(number)))
  for each in report.waiting { check_reasons(campus, each) }
  check_schedules(campus, report)
  report
}

// The best-ranked request that could be granted by itself, if there is one.
fn first_with_a_place(campus: Campus, waiting: [Int]) -> List<Int> {
  copy waiting
    .filter(
      number => campus.placements(number).any(placement => campus.after([placement]) is not none)
    )
    .first_items(1)
}

// The sets of these requests that could be granted at once, and have no part that could.
fn circles_among(campus: Campus, numbers: [Int]) -> List<Set<Int>> {
  placements = numbers.flat_map(number => campus.placements(number))
  sets =
    grantable_sets(campus, placements.filter(placement => campus.may_join_a_circle(placement)), [])
  sets.filter(set => not sets.any(part => part.size < set.size and set.has_all(part)))
}

// Tries every set of these placements, with one at most for a request, on top of those already
// chosen.
fn grantable_sets(campus: Campus, placements: [Placement], chosen: [Placement]) -> List<Set<Int>> {
  if not campus.go_together(chosen) { return [] }
  [placement, ..] = placements else {
    if chosen.is_empty() or campus.after(chosen) is none { return [] }
    return [Set.of(chosen.map(each => each.number))]
  }

  grantable_sets(campus, placements[1..], chosen) + grantable_sets(
    campus,
    placements.filter(each => each.number != placement.number),
    chosen + [placement],
  )
}

// No part of a circle works without the rest.
fn check_circle(campus: Campus, placements: [Placement]) {
  numbers = placements.map(placement => placement.number)
  for member in numbers {
    rest = numbers.filter(each => each != member).flat_map(number => campus.placements(number))
    expect grantable_sets(campus, rest, []).is_empty()
  }
}

// The step wouldn't work with any of its members replaced, each by a request that's ahead of theirs
// for the same section.
fn check_ranks(campus: Campus, waiting: [Int], placements: [Placement]) {
  contenders = placements.map(placement => {
    rivals = waiting.filter(
      rival => campus.is_ahead(rival, placement.number)
        and campus.request(rival).add == campus.request(placement.number).add
    )

    [placement] + rivals.flat_map(rival => campus.placements(rival))
  })

  for other in one_of_each(contenders) { expect other == placements or not works(campus, other) }
}

// The step wouldn't work with labs that are better for someone in it, and worse for nobody.
fn check_labs(campus: Campus, placements: [Placement]) {
  as_good = placements.map(
    placement => campus.placements(placement.number)
      .filter(each => not campus.better_placements(each).has(placement))
  )

  for other in one_of_each(as_good) {
    is_better =
      placements.any(placement => campus.better_placements(placement).any(each => other.has(each)))
    expect not (is_better and works(campus, other))
  }
}

// Every way to pick one placement from each list.
fn one_of_each(lists: [List<Placement>]) -> List<List<Placement>> {
  [first, ..] = lists else return [[]]
  one_of_each(lists[1..]).flat_map(rest => first.map(placement => [placement] + rest))
}

fn works(campus: Campus, placements: [Placement]) -> Bool {
  campus.go_together(placements) and campus.after(placements) is not none
}

// Someone who has a section of the grant's group only exchanges it, and its labs, for a better one.
fn check_group(campus: Campus, grant: Grant) {
  sections = campus.group_of(grant.request).map(number => campus.request(number).add)
  if sections.is_empty() { return }
  given = sections.filter(id => grant.added.has(id))
  expect given.size == 1

  at = sections.find_where(id => campus.schedules[grant.student].has(id)) else return
  expect sections[..at].has(given[0]) and grant.dropped.has(sections[at])
  expect grant.dropped.all(id => id == sections[at] or campus.section(sections[at]).labs.has(id))
}

fn check_not_needed(campus: Campus, entry: NotNeeded) {
  request = campus.request(entry.request)
  expect entry.student == request.student and entry.section == request.add
  expect entry.held == campus.request(campus.held_in_group(entry.request)[0]).add
}

// The placements that do exactly what the report says was done, each by itself and in its turn.
fn placements_for(campus: Campus, grants: [Grant]) -> List<Placement> {
  var next = copy campus, placements = List<Placement>()
  for grant in grants {
    expect grant.student == campus.request(grant.request).student
    change = (Set.of(grant.added), Set.of(grant.dropped))
    placement = campus.placements(grant.request)
        .first_where(each => campus.change(each) == change and next.change(each) == change)
      else panic("a grant isn't what was asked for")
    next.schedules[grant.student] = next.proposed(placement)
    placements.push(placement)
  }

  placements
}

fn check_schedules(campus: Campus, report: Report) {
  expect report.schedules.map(each => each.student) == campus.schedules.keys()
  for each in report.schedules {
    expect each.sections.sorted() == campus.schedules[each.student].sorted()
    expect each.credits == campus.credits(each.sections)
  }

  overfull = campus.office.sections.filter(each => campus.majors_in(each.id).size > each.capacity)
  expect report.overfull == overfull.map(each => each.id)
}

// Every reason is true, and together they account for every lab.
fn check_reasons(campus: Campus, waiting: Waiting) {
  request = campus.request(waiting.request)
  expect waiting.student == request.student and waiting.section == request.add
  placements = campus.placements(waiting.request)
  expect waiting.reasons.all(
    reason => placements.any(placement => is_true(campus, placement, reason))
  )
  expect placements.all(
    placement => waiting.reasons.any(reason => is_true(campus, placement, reason))
  )
}

fn is_true(campus: Campus, placement: Placement, reason: Reason) -> Bool {
  request = campus.request(placement.number)
  before = campus.schedules[request.student]
  after = campus.proposed(placement)
  added = after.filter(id => not before.has(id))
  match reason {
    :full(it) => added.has(it.section)
      and campus.majors_in(it.section).size >= campus.section(it.section).capacity
    :reserved(it) => added.has(it.section)
      and campus.majors_in(it.section).size < campus.section(it.section).capacity
      and not campus.can_seat(request.student, it.section)
    :clash(it) =>
      added.has(it.section) and after.has(it.other) and campus.clash(it.section, it.other)
    :same_course(it) => added.has(it.section)
      and after.has(it.other)
      and campus.is_repeat(it.section, it.other, after)
    :over_credit_limit(it) =>
      campus.credits(after) == it.credits > it.limit == campus.student(request.student).credit_limit
    :needs_lab(it) =>
      campus.is_alone(it.section, after) and campus.lectures_of(it.section).is_empty()
    :needs_lecture(it) =>
      campus.is_alone(it.section, after) and campus.section(it.section).labs.is_empty()
    :already_enrolled(it) => it.section == request.add and before.has(it.section)
    :drop_not_held(it) =>
      campus.drop_of(placement.number).has(it.section) and not before.has(it.section)
  }
}

test "any college is cleared by the rules" (seed: u64) { _ = audit(college(seed)) }

test "the made-up colleges meet every reason for waiting" {
  var kinds = Set<Text>()
  for seed in 0..500 {
    for waiting in audit(college(u64(seed))).waiting {
      for reason in waiting.reasons {
        kinds.add(json.parse(json.encode(reason)).at("reason").text())
      }
    }
  }

  expect kinds.size == 9
}

test "any ring of swaps is cleared by the rules" (seed: u64) { _ = audit(college_with_ring(seed)) }

test "the made-up colleges have circles of every kind" {
  set_time_limit(120s)
  var circles = List<List<Grant>>()
  for seed in 0..1_000 {
    for step in audit(college_with_ring(u64(seed))).steps {
      if step.grants.size > 1 { circles.push(step.grants) }
    }
  }

  expect circles.count(grants => grants.size > 3) >= 10
  expect circles.count(grants => grants.any(grant => grant.added.size > 1)) >= 10
  expect circles.count(grants => Set.of(grants.map(grant => grant.student)).size < grants.size)
    >= 10
}

test "any college whose lectures share labs is cleared by the rules" (seed: u64) {
  _ = audit(college_with_shared_labs(seed))
}

test "the made-up colleges give later choices of lab, and trade classes that were just gained" {
  set_time_limit(120s)
  var later_choices = 0, later_choices_in_circles = 0, traded_on = 0
  for seed in 0..1_000 {
    office = college_with_shared_labs(u64(seed))
    campus = Campus.of(office)
    for step in audit(office).steps {
      for grant in step.grants {
        labs = campus.request(grant.request).labs
        if grant.added.any(id => labs.find(id) is some(at) and at > 0) {
          if step.grants.size == 1 { later_choices += 1 } else { later_choices_in_circles += 1 }
        }

        if grant.dropped.any(id => not campus.schedules[grant.student].has(id)) { traded_on += 1 }
      }
    }
  }

  expect later_choices >= 10 and later_choices_in_circles >= 10 and traded_on >= 10
}

test "any rotation of lectures is cleared by the rules" (seed: u64) {
  _ = audit(college_with_rotation(seed))
}

test "the made-up rotations have circles in which labs are kept, and ones in which they change" {
  set_time_limit(120s)
  var all_kept = 0, some_changed = 0
  for seed in 0..250 {
    for step in audit(college_with_rotation(u64(seed))).steps {
      if step.grants.size < 3 { continue }
      if step.grants.all(grant => grant.added.size == 1) {
        all_kept += 1
      } else {
        some_changed += 1
      }
    }
  }

  expect all_kept >= 10 and some_changed >= 10
}

test "any college where teams compete for a circle is cleared by the rules" (seed: u64) {
  _ = audit(college_with_teams(seed))
}

test "the made-up teams win circles, and lose them" {
  set_time_limit(120s)
  var winners = List<Text>()
  for seed in 0..250 {
    for step in audit(college_with_teams(u64(seed))).steps {
      teams = step.grants.filter_map(grant => grant.student.cut('-').1)
      if teams.size > 1 and Set.of(teams).size == 1 { winners.push(teams[0]) }
    }
  }

  for team in ["red", "blue"] { expect winners.count(each => each == team) >= 10 }
}

test "any college whose lectures' labs overlap is cleared by the rules" (seed: u64) {
  _ = audit(college_with_overlapping_labs(seed))
}

test "the made-up colleges give a lab beside one that only someone else's lecture lists with it" {
  set_time_limit(120s)
  var alone = 0, in_circles = 0
  for seed in 0..1_000 {
    office = college_with_overlapping_labs(u64(seed))
    var campus = Campus.of(office)
    for step in audit(office).steps {
      campus = campus.after(placements_for(campus, step.grants)) else panic("it was audited")
      for grant in step.grants {
        held = campus.schedules[grant.student]
        has_pair = office.sections.any(
          lecture => grant.added.any(id => lecture.labs.has(id))
            and held.count(id => lecture.labs.has(id)) > 1
        )
        if not has_pair { continue }
        if step.grants.size == 1 { alone += 1 } else { in_circles += 1 }
      }
    }
  }

  expect alone >= 10 and in_circles >= 10
}

test "any tangle of swaps is cleared by the rules" (seed: u64) {
  _ = audit(college_with_tangle(seed))
}

test "any college with groups is cleared by the rules" (seed: u64) {
  _ = audit(college_with_groups(seed))
}

test "the other kinds of college are cleared by the rules when they have groups" (seed: u64) {
  offices = [
    college(seed),
    college_with_ring(seed),
    college_with_shared_labs(seed),
    college_with_overlapping_labs(seed),
  ]

  for office in offices { _ = audit(with_groups(office, seed)) }
}

test "any college is cleared by the rules when some requests were granted before" (seed: u64) {
  for office in colleges_for(seed) { _ = audit(with_marks(office, seed)) }
}

// bo holds both of bio's labs, and an earlier grant in the circle takes one of them.
test "a circle is audited with the lab that its student keeps" {
  _ = audit(with_groups(college_with_overlapping_labs(6255), 6255))
}

test "the made-up colleges move students up in every way" {
  set_time_limit(120s)
  var ways = List<Text>()
  for seed in 0..1_000 {
    office = college_with_groups(u64(seed))
    var campus = Campus.of(office), granted = Set<Int>()
    for step in audit(office).steps {
      for grant in step.grants {
        held = campus.held_in_group(grant.request)
        earlier = campus.group_of(grant.request).count(number => granted.has(number))
        granted.add(grant.request)
        if held.is_empty() {
          if earlier > 0 { ways.push("afresh") }
          continue
        }

        ways.push(if step.grants.size == 1 { "alone" } else { "circle" })
        ways.push(if earlier == 0 { "from-records" } else { "again" })
        if held.size > 1 { ways.push("from-several") }
        if grant.dropped.size > 1 { ways.push("with-lab") }
      }

      campus = campus.after(placements_for(campus, step.grants)) else panic("it was audited")
    }
  }

  for way in "alone circle from-records again from-several with-lab afresh".words() {
    expect ways.count(each => each == way) >= 10
  }
}

type LowLimit = Size where it <= 3

test "the rules hold when the search gives up, and it marks every circle that it misses" (
  seed: u64,
  limit: LowLimit,
) {
  _ = audit_with_limit(college_with_ring(seed), limit)
  _ = audit_with_limit(college_with_tangle(seed), limit)
  _ = audit_with_limit(college_with_groups(seed), limit)
}

test "the made-up colleges make the search give up, with circles both granted and missed" {
  set_time_limit(120s)
  var missed_a_circle = 0, granted_a_circle = 0, decided_others = 0
  for seed in 0..1_000 {
    office = college_with_tangle(u64(seed))
    report = audit_with_limit(office, 0)
    if not report.waiting.any(each => each.is_undecided) { continue }
    if report.waiting.size > clear(office).waiting.size { missed_a_circle += 1 }
    if report.steps.any(step => step.grants.size > 1) { granted_a_circle += 1 }
    if report.waiting.any(each => not each.is_undecided) { decided_others += 1 }
  }

  expect missed_a_circle >= 10 and granted_a_circle >= 10 and decided_others >= 10
}
