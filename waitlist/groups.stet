// Groups of requests, of which a student wants just one, and the mistakes that they can have.
import ./mistakes { Mistake, refuse }
import ./term { Request, Section, SectionId, StudentId, Term }
import ./term_spec { are_linked }

// A request, by its number in the records.
pub data Entry { number: Size, group: Text? }

// The section that a student has from a group, and the number of the request that lists it.
pub data CurrentChoice { number: Size, section: SectionId }

pub fn CurrentChoice.is_as_good_as(self, request: Request) -> Bool { @number <= request.number }

// An index of the requests that have been read, so that none is compared with all of the others.
pub type Groups {
  // If this request is in a group, then it's the student's only one for the section.
  pub readonly first_to_add: Map<(StudentId, SectionId), Entry> = Map(),
  pub readonly first_in_group: Map<(StudentId, Text), Size> = Map(),
}

pub spec fn in_one_group(a: Request, b: Request) -> Bool {
  a.student == b.student and a.group is not none and a.group == b.group
}

// Every entry is one of these requests', and each of them that's in a group has one.
pub spec fn indexes(groups: Groups, requests: [Request]) -> Bool {
  has_groups = every request in requests {
    if request.group is some(name) { groups.first_in_group.has((request.student, name)) }
  }

  are_true = every key, entry in groups.first_to_add {
    any request in requests {
      request.student == key.0
        and request.section == key.1
        and request.number == entry.number
        and request.group == entry.group
    }
  }

  has_groups and are_true and every request in requests {
    groups.first_to_add.get((request.student, request.section)) is some(entry)
      and if request.group is not none {
        entry.number == request.number and entry.group == request.group
      }
  }
}

// No request could be granted with a lab that's another of its group's sections.
pub spec fn keep_labs_apart(sections: [Section], requests: [Request]) -> Bool {
  every a in requests {
    every b in requests {
      if a.number != b.number and in_one_group(a, b) {
        sections.get(a.section) is some(section) and not section.labs.has(b.section)
      }
    }
  }
}

// The request that lists the best section of this one's group that's in the schedule.
pub spec fn best_held(term: Term, schedule: [SectionId], request: Request) -> Request? {
  term.requests.first_where(each => is_best_held(term, schedule, request, each))
}

pub spec fn is_best_held(
  term: Term,
  schedule: [SectionId],
  request: Request,
  best: Request,
) -> Bool {
  in_one_group(request, best) and schedule.has(best.section) and every other in term.requests {
    if in_one_group(request, other) and schedule.has(other.section) { best.number <= other.number }
  }
}

pub fn Groups.new() -> Groups { Groups {} }

// Adds the request that follows the `earlier` ones, or refuses it if it conflicts with any.
pub fn Groups.add(edit self, sections: [Section], earlier: [Request], request: Request) {
  proved require indexes(self, earlier) and keep_labs_apart(sections, earlier)
  proved require are_linked(sections) and every each in earlier { each.section < sections.size }

  claim if succeeds { indexes(self, earlier + [request]) }
  claim if succeeds { keep_labs_apart(sections, earlier + [request]) }

  if @first_conflict(sections, earlier, request) is some(mistake) {
    refuse(:request(request.number), mistake)
  }

  entry = Entry { number: request.number, group: request.group }
  _ = @first_to_add.get_or_insert((request.student, request.section), entry)
  if request.group is some(name) {
    _ = @first_in_group.get_or_insert((request.student, name), request.number)
  }
}

// What's wrong between this request and the first of the `earlier` ones that it conflicts with.
fn Groups.first_conflict(
  self,
  sections: [Section],
  earlier: [Request],
  request: Request,
) -> Mistake? {
  claim if result is none and @first_to_add.get((request.student, request.section)) is some(other) {
    other.group is none and request.group is none
  }

  claim if result is none and indexes(self, earlier) {
    sections.get(request.section) is some(added) and every other in earlier {
      if in_one_group(request, other) {
        not added.labs.has(other.section) and not added.lectures.has(other.section)
      }
    }
  }

  var conflicts = List<(Size, Mistake)>()
  section = sections[request.section]
  if request.group is some(name) and @first_in_group.get((request.student, name)) is some(first) {
    if earlier[first - 1].drops.sorted() != request.drops.sorted() {
      conflicts.push((first, :different_drops(first)))
    }

    partners = section.labs + section.lectures
    for at, partner in partners {
      invariant if conflicts.is_empty() {
        every done in partners[..at] { @member(request, done) is none }
      }

      other = @member(request, partner) else continue
      conflicts.push((other, :lecture_and_lab(other)))
    }
  }

  if @first_to_add.get((request.student, request.section)) is some(other)
      and (other.group is not none or request.group is not none) {
    conflicts.push((other.number, :added_twice(other.number, section.name)))
  }

  (_, mistake) = try conflicts.min_by(((number, _)) => number)
  mistake
}

// The best section of this request's group that's in the schedule, if it has a group.
pub fn current_choice(term: Term, schedule: [SectionId], request: Request) -> CurrentChoice? {
  claim if result is none {
    every other in term.requests {
      not (in_one_group(request, other) and schedule.has(other.section))
    }
  }

  claim if result is some(held) {
    best_held(term, schedule, request) is some(best)
      and best.number == held.number
      and best.section == held.section
  }

  var best: CurrentChoice? = none
  if request.group is none { return best }
  for at, section in schedule {
    invariant if best is some(held) {
      schedule.has(held.section) and any other in term.requests {
        in_one_group(request, other)
          and other.number == held.number
          and other.section == held.section
      }
    }

    invariant every other in term.requests {
      if in_one_group(request, other) and schedule[..at].has(other.section) {
        best is some(held) and held.number <= other.number
      }
    }

    number = term.groups.member(request, section) else continue
    if best is some(other) and other.number < number { continue }
    best = CurrentChoice { number, section }
  }

  best
}

// The number of the request in this one's group that adds the section.
fn Groups.member(self, request: Request, section: SectionId) -> Size? {
  entry = try @first_to_add.get((request.student, section))
  if request.group is not none and entry.group == request.group { entry.number } else { none }
}
