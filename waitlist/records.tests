import ./fixtures { request }

const sample = `
  {
  "sections": [{"id": "art", "credits": 1.5, "capacity": 2, "reserved": {"cs": 1},
    "meetings": [{"days": ["mon", "wed"], "start": "09:00", "end": "09:50"}]}],
  "students": [{"id": "ann", "credit_limit": 18}],
  "requests": [{"student": "ann", "add": "art", "rank": 1, "drop": []}]}
  `

test "records are read from JSON" {
  office = Records.from_json(sample)
  expect office.sections[0].credits == 1.5 and office.sections[0].meetings[0].days == [:mon, :wed]
  expect office.requests == [request("ann", "art")]
}

test "JSON with a misspelled name or a value out of range is refused" {
  (good, bad) = each(
    (`"drop"`, `"drops"`),
    ("09:50", "09:00"),
    ("1.5", "-1"),
    ("1.5", "1.505"),
    (`"capacity": 2`, `"capacity": -2`),
    (`"cs": 1`, `"cs": 1, "cs": 0`),
  )

  expect Records.from_json(sample.replace(good, bad)) fails json.Error { .. }
}
