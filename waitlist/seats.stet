// Counts the places that are taken in one section, and says whether there's one for a student.
import ./term { Major, Section }

// `taken` counts all of the major's students, so it may be more than `places`. They fill the
// reserved places first.
pub data Quota { major: Major, places: Size, taken: Int }

pub data Seats { capacity: Size, taken: Int, quotas: List<Quota> }

pub type Shortage =
  | full
  | reserved  // The places that are left are kept for other majors.

pub fn Seats.empty(section: Section) -> Seats {
  quotas = section.reserved.map(kept => Quota { major: kept.major, places: kept.places, taken: 0 })
  Seats { capacity: section.capacity, taken: 0, quotas }
}

// Counts students of one major in, or out if `students` is negative.
pub fn Seats.count(edit self, major: Major, students: Int) {
  @taken += students
  for edit quota in @quotas {
    if quota.major == major { quota.taken += students }
  }
}

// Whether all of this major's students sit in its reserved places.
pub fn Seats.is_within_quota(self, major: Major) -> Bool {
  @quotas.any(quota => quota.major == major and quota.taken <= quota.places)
}

pub fn Seats.has_quota_left(self, major: Major) -> Bool {
  @quotas.any(quota => quota.major == major and quota.taken < quota.places)
}

// Whether some students sit in places that are reserved for another major, or that don't exist.
// Only the records can have put them there.
pub fn Seats.is_overcommitted(self) -> Bool {
  @taken + @quotas.sum(quota => max(quota.places - quota.taken, 0)) > @capacity
}

// Whether it would take more than one departure to make room for a student of this major.
pub fn Seats.is_closed_to(self, major: Major) -> Bool {
  @taken > @capacity or (@is_overcommitted() and not @is_within_quota(major))
}

// Why there's no place for one more student of this major, if there isn't.
pub fn Seats.shortage_for_another(self, major: Major) -> Shortage? { @shortage_with(major, 1) }

// The same for a student who has already been counted in.
pub fn Seats.shortage(self, major: Major) -> Shortage? { @shortage_with(major, 0) }

// There's room for everyone, and this major's students either fit in its own places or leave all
// of the other majors' unfilled ones free. `uncounted` of them haven't been counted in yet.
pub spec fn has_place(seats: Seats, major: Major, uncounted: Int) -> Bool {
  taken = seats.taken + uncounted
  is_in_quota = any own in seats.quotas {
    own.major == major and own.taken + uncounted <= own.places
  }

  kept_for_others = seats.quotas.sum(other => if other.major == major {
    0
  } else {
    max(other.places - other.taken, 0)
  })

  taken <= seats.capacity and (is_in_quota or taken + kept_for_others <= seats.capacity)
}

fn Seats.shortage_with(self, major: Major, uncounted: Size) -> Shortage? {
  claim (result is none) == has_place(self, major, uncounted)
  claim (result == :full) == (@taken + uncounted > @capacity)

  var spare = @capacity - @taken - uncounted
  if spare < 0 { return :full }
  for quota in @quotas {
    if quota.major != major {
      spare -= max(quota.places - quota.taken, 0)
    } else if quota.taken + uncounted <= quota.places {
      return none
    }
  }

  if spare < 0 { :reserved } else { none }
}
