// Groups of requests, of which a student wants just one, and the mistakes that they can have.
import ./term { Mistake, Request, Section, SectionId, StudentId }

// A request, by its number in the records.
pub data Entry { number: Size, group: Text? }

// The section that a student has from a group, and the number of the request that lists it.
pub data CurrentChoice { number: Size, section: SectionId }

pub fn CurrentChoice.is_as_good_as(self, request: Request) -> Bool { @number <= request.number }

// An index of the requests that have been read, so that none is compared with all of the others.
pub type Groups {
  // If this request is in a group, then it's the student's only one for the section.
  first_to_add: Map<(StudentId, SectionId), Entry> = Map(),
  first_in_group: Map<(StudentId, Text), Size> = Map(),
}

pub fn Groups.new() -> Groups { Groups {} }

// The request must come next in the records, and have no conflict.
pub fn Groups.add(edit self, request: Request) {
  entry = Entry { number: request.number, group: request.group }
  _ = @first_to_add.get_or_insert((request.student, request.section), entry)
  if request.group is some(name) {
    _ = @first_in_group.get_or_insert((request.student, name), request.number)
  }
}

// What's wrong between this request and the first of the `earlier` ones that it conflicts with.
// Those are the ones that have been added.
pub fn Groups.first_conflict(
  self,
  sections: [Section],
  earlier: [Request],
  request: Request,
) -> Mistake? {
  var conflicts = List<(Size, Mistake)>()
  section = sections[request.section]
  if request.group is some(name) and @first_in_group.get((request.student, name)) is some(first) {
    if earlier[first - 1].drops.sorted() != request.drops.sorted() {
      conflicts.push((first, :different_drops(first)))
    }

    for partner in section.labs + section.lectures {
      other = @member(request, partner) else continue
      conflicts.push((other, :lecture_and_lab(other)))
    }
  }

  if @first_to_add.get((request.student, request.section)) is some(other)
      and (other.group is not none or request.group is not none) {
    conflicts.push((other.number, :added_twice(other.number, section.name)))
  }

  (_, mistake) = try conflicts.min_by(((number, _)) => number)
  mistake
}

// The best section of this request's group that's in the schedule, if it has a group.
pub fn Groups.current_choice(self, request: Request, schedule: [SectionId]) -> CurrentChoice? {
  var best: CurrentChoice? = none
  if request.group is none { return best }
  for section in schedule {
    number = @member(request, section) else continue
    if best is some(other) and other.number < number { continue }
    best = CurrentChoice { number, section }
  }

  best
}

// The number of the request in this one's group that adds the section.
fn Groups.member(self, request: Request, section: SectionId) -> Size? {
  entry = try @first_to_add.get((request.student, section))
  if request.group is not none and entry.group == request.group { entry.number } else { none }
}
