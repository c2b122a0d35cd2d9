import random
import ./fixtures { complaint, request, section, single_seats, student }
import ./records { Records }

// The complaint about these requests, in records that are otherwise right.
fn conflict(requests: List<records.Request>) -> Text {
  complaint(Records {
    sections: [section("chem", 1, labs: "a b")] + single_seats("a b x y z"),
    students: [student("ann"), student("bo")],
    requests,
  })
}

fn in_g(add: Str, drop: Str = "") -> records.Request { request("ann", add, drop, group: "g") }

test "a group's requests have to drop the same sections, in any order" {
  expect conflict([in_g("x", "a b"), in_g("y", "b a")]) == "none"
  expect conflict([in_g("x", "a b"), in_g("y", "b a"), in_g("z", each("", "a", "a b chem"))])
    == "request 3: it doesn't drop the same sections as request 1 in its group"
}

test "a section that's in a group can't be added by another of the student's requests" {
  (first, second) = each(("g", "g"), ("g", "h"), ("g", ""), ("", "g"))
  expect conflict([request("ann", "x", group: first), request("ann", "x", group: second)])
    == "request 2: request 1 adds x too, and one of them is in a group"
  expect conflict([request("ann", "x", group: first), request("bo", "x", group: second)]) == "none"
}

test "a group can't have both a lecture and its lab" {
  (first, second) = each(("chem", "b"), ("b", "chem"))
  expect conflict([in_g(first), in_g("x"), in_g(second)])
    == "request 3: it and request 1 put a lecture and its lab in one group"
  expect conflict([in_g(first), request("ann", second, group: "h")]) == "none"
  expect conflict([in_g("a"), in_g("b")]) == "none"
}

test "a blank group is none, and other names are different groups" {
  blank = each("", " ")
  expect conflict([request("ann", "x", "a", group: blank), request("ann", "x", group: blank)])
    == "none"
  expect conflict([in_g("x", "a"), request("ann", "y", group: each("gg", "g\t"))]) == "none"
}

test "mistakes are named in the order of the records, and a request's own come first" {
  expect conflict([in_g("x"), in_g("x"), in_g("w")]).starts_with("request 2: request 1 adds x")
  expect conflict([in_g("x"), in_g("x", "w")]) == "request 2: there's no section w"
}

// Finds the same the slow way, by comparing each request with every earlier one.
fn conflict_by_pairs(requests: [records.Request]) -> Text {
  for at, later in requests {
    for before, earlier in requests[..at] {
      if earlier.student != later.student { continue }
      is_grouped = [earlier, later].any(each => each.group is some(name) and name != "")
      is_one_group = is_grouped and earlier.group == later.group
      if is_one_group and Set.of(earlier.drop) != Set.of(later.drop) {
        return "request {at + 1}: it doesn't drop the same sections as request {before + 1} in its group"
      }

      if is_grouped and earlier.add == later.add {
        return "request {at + 1}: request {before + 1} adds {later.add} too, and one of them is in a group"
      }

      if is_one_group and [earlier.add, later.add].sorted() is ["a" | "b", "chem"] {
        return "request {at + 1}: it and request {before + 1} put a lecture and its lab in one group"
      }
    }
  }

  "none"
}

test "the first request with a conflict is named, and the first that it conflicts with" (
  seed: u64,
) {
  var rng = random.new(seed)
  groups: List<Text?> = [none, "", "g", "g", "g", "h"]
  requests = List.filled_by(
    2 + rng.below(7),
    _ => request(
      ["ann", "ann", "bo"][rng.below(3)],
      ["chem", "a", "b", "x"][rng.below(4)],
      ["y z", "y z", "z y", "z y", "y", ""][rng.below(6)],
      rank: rng.below(3),
      group: groups[rng.below(groups.size)],
    ),
  )

  expect conflict(requests) == conflict_by_pairs(requests)
}
