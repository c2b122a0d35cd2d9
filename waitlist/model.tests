// The rules, written slowly and plainly on the office's own records. It calls none of the library.
import ./records { CreditTotal, Records, Request, Section, Student }

pub data Campus { office: Records, schedules: Map<Text, List<Text>> }

// A request, by its number, and the lab that it would be granted with.
pub data Placement { number: Int, lab: Text? }

pub fn Campus.of(office: Records) -> Campus {
  Campus { office, schedules: Map.of(office.students, each => (each.id, each.enrolled)) }
}

pub fn Campus.section(self, id: Str) -> read Section {
  @office.sections.first_where(each => each.id == id) else panic("no such section")
}

pub fn Campus.student(self, id: Str) -> read Student {
  @office.students.first_where(each => each.id == id) else panic("no such student")
}

pub fn Campus.request(self, number: Int) -> read Request { @office.requests[number - 1] }

pub fn Campus.is_ahead(self, a: Int, b: Int) -> Bool {
  (@request(a).rank, a) < (@request(b).rank, b)
}

// The requests in this one's group, best first. There are none if it has no group.
pub fn Campus.group_of(self, number: Int) -> List<Int> {
  request = @request(number)
  if (request.group else "").is_blank() { return [] }
  List
    .filled_by(@office.requests.size, at => at + 1)
    .filter(
      each => @request(each).student == request.student and @request(each).group == request.group
    )
}

// Those of them whose sections the student has. The first is their current choice.
pub fn Campus.held_in_group(self, number: Int) -> List<Int> {
  @group_of(number).filter(each => @schedules[@request(each).student].has(@request(each).add))
}

pub fn Campus.is_needed(self, number: Int) -> Bool {
  @held_in_group(number).all(held => number < held)
}

// What a request would drop if it were granted now, leaving aside labs that go with their lectures.
pub fn Campus.drop_of(self, number: Int) -> List<Text> {
  [current, ..] = @held_in_group(number) else return @request(number).drop
  [@request(current).add]
}

pub fn Campus.placements(self, number: Int) -> List<Placement> {
  request = @request(number)
  labs = if request.labs.is_empty() { @section(request.add).labs } else { request.labs }
  if labs.is_empty() {
    [Placement { number, lab: none }]
  } else {
    labs.map(lab => Placement { number, lab })
  }
}

// The ways to grant the same request that its student would rather have. Someone who lists no labs
// cares only about keeping the one that they have now.
pub fn Campus.better_placements(self, placement: Placement) -> List<Placement> {
  request = @request(placement.number)
  placements = @placements(placement.number)
  if not request.labs.is_empty() {
    return copy placements[..placements.find(placement) else panic("no placement")]
  }

  keeping =
    placements.filter(each => each.lab is some(lab) and @schedules[request.student].has(lab))
  if keeping.has(placement) { [] } else { keeping }
}

pub fn Campus.lectures_of(self, lab: Text) -> List<Text> {
  @office.sections.filter(each => each.labs.has(lab)).map(each => each.id)
}

pub fn Campus.credits(self, schedule: [Text]) -> CreditTotal {
  var total: CreditTotal = 0
  for id in schedule { total += @section(id).credits }
  total
}

pub fn Campus.clash(self, a: Text, b: Text) -> Bool {
  a != b
    and @section(a).meetings.any(
      x => @section(b).meetings
        .any(y => x.days.any(day => y.days.has(day)) and not (x.end <= y.start or y.end <= x.start))
    )
}

// Two sections of one course, or two labs of a lecture that's in the schedule.
pub fn Campus.is_repeat(self, a: Text, b: Text, schedule: [Text]) -> Bool {
  are_partners = @section(a).labs.has(b) or @section(b).labs.has(a)
  is_one_course =
    @section(a).course is some(course) and not course.is_blank() and @section(b).course == course
  a != b
    and ((is_one_course and not are_partners)
      or schedule.any(id => @section(id).labs.has(a) and @section(id).labs.has(b)))
}

pub fn Campus.is_alone(self, id: Text, schedule: [Text]) -> Bool {
  partners = @section(id).labs + @lectures_of(id)
  schedule.has(id) and not partners.is_empty() and not partners.any(each => schedule.has(each))
}

// The schedule that a placement would give, whether or not it's allowed.
pub fn Campus.proposed(self, placement: Placement) -> List<Text> {
  request = @request(placement.number)
  before = @schedules[request.student]
  drop = @drop_of(placement.number)
  rest = before.filter(id => not drop.has(id))
  var after =
    rest.filter(id => not (@lectures_of(id).any(each => drop.has(each)) and @is_alone(id, rest)))
  after.push_unique(request.add)
  if placement.lab is some(lab) { after.push_unique(lab) }
  after
}

pub fn Campus.suits(self, placement: Placement) -> Bool {
  request = @request(placement.number)
  before = @schedules[request.student]
  after = @proposed(placement)
  added = after.filter(id => not before.has(id))
  added.has(request.add)
    and @is_needed(placement.number)
    and @drop_of(placement.number).all(id => before.has(id))
    and not added.any(a => after.any(b => @clash(a, b) or @is_repeat(a, b, after)))
    and not after.any(id => @is_alone(id, after) and not @is_alone(id, before))
    and @credits(after) <= @student(request.student).credit_limit
}

// The majors of the students in a section.
pub fn Campus.majors_in(self, id: Text) -> List<Text?> {
  @office.students.filter(each => @schedules[each.id].has(id)).map(each => each.major)
}

// Seats the section's students one by one, with this one last.
pub fn Campus.can_seat(self, who: Text, id: Text) -> Bool {
  var kept = copy @section(id).reserved
  var general = @section(id).capacity - kept.values().sum(), is_seated = false
  others = @office.students.filter(each => each.id != who and @schedules[each.id].has(id))
  for each in others + [@student(who)] {
    if each.major is some(major) and kept.get(major) is some(places) and places > 0 {
      kept[major] = places - 1
      is_seated = true
    } else {
      general -= 1
      is_seated = general >= 0
    }
  }

  is_seated and others.size < @section(id).capacity
}

// The campus after granting these placements at once, or none if that breaks a rule.
pub fn Campus.after(self, placements: [Placement]) -> Campus? {
  var next = copy self
  for placement in placements {
    if not @suits(placement) or not next.suits(placement) { return none }
    if placements.count(each => @group_of(placement.number).has(each.number)) > 1 { return none }
    next.schedules[@request(placement.number).student] = next.proposed(placement)
  }

  for who, schedule in next.schedules {
    gained = schedule.filter(id => not @schedules[who].has(id))
    if gained.any(id => not next.can_seat(who, id)) { return none }
    if gained.any(a => schedule.any(b => @is_repeat(a, b, schedule))) { return none }
  }

  next
}

// Each placement would suit its student, and do the same thing, whichever of the others came first.
pub fn Campus.go_together(self, placements: [Placement]) -> Bool {
  placements.all(placement => {
    who = @request(placement.number).student
    others = placements.filter(each => each != placement and @request(each.number).student == who)
    if not @suits(placement) { return false }
    if others.is_empty() { return true }
    var next = copy self
    next.schedules[who] = @proposed(placement)
    others.all(each => next.change(each) == @change(each)) and next.go_together(others)
  })
}

// What a placement adds and what it drops.
pub fn Campus.change(self, placement: Placement) -> (Set<Text>, Set<Text>) {
  before = Set.of(@schedules[@request(placement.number).student])
  after = Set.of(@proposed(placement))
  (after.difference(before), before.difference(after))
}

// Each section that the placement adds has room, or would have if one student left it.
pub fn Campus.may_join_a_circle(self, placement: Placement) -> Bool {
  who = @request(placement.number).student
  @change(placement).0.all(id => @office.students.any(leaver => {
    var next = copy self
    next.schedules[leaver.id].retain(each => each != id)
    next.can_seat(who, id)
  }))
}
