// What keeps a student out of a section: times, credits, capacity and reserved places.
import time
import waitlist { Meeting, Records, Section }
import server/scenarios
import waitlist/fixtures { meeting, request, section, single_seats, student }
import ./command { printed }

with scenarios

test "a minute's overlap is a clash, but back to back isn't, and credits may reach the limit" {
  nine_to_ten = Meeting { ..meeting(:mon, 9, 10), days: [:mon, :wed] }
  a_minute_past = time.TimeOfDay.of(9, 1, 0) else panic("that's no time")
  office = Records {
    sections: [
      Section { ..section("NINE", 1), meetings: [nine_to_ten] },
      Section {
        ..section("EARLY", 1),
        meetings: [Meeting { ..meeting(:wed, 8, 9), end: a_minute_past }],
      },
      section("TEN", 1, at: 10, credits: 1.5),
      section("HALF", 1, credits: 0.5),
    ],
    students: [student("ann", "NINE", limit: 4.5), student("bo")],
    requests: [
      request("ann", "EARLY", rank: 1),
      request("ann", "TEN", rank: 2),
      request("ann", "HALF", rank: 3),
      request("bo", "EARLY", rank: 4),
    ],
  }

  expect printed(office) == """
    Granted
      #2 ann gets TEN
      #4 bo gets EARLY

    Schedules
      ann: NINE, TEN (4.5 credits)
      bo: EARLY (3 credits)

    Still waiting
      #1 ann for EARLY: EARLY clashes with NINE
      #3 ann for HALF: it would make 5 credits, and the limit is 4.5

    """
}

test "an overfull section admits nobody, even in a one-for-one swap" {
  office = Records {
    sections: single_seats("X Y"),
    students: [student("ann", "X"), student("bo", "X"), student("cy", "Y")],
    requests: [request("ann", "Y", drop: "X", rank: 1), request("cy", "X", drop: "Y", rank: 2)],
  }

  expect printed(office) == """
    Granted
      none

    Schedules
      ann: X (3 credits)
      bo: X (3 credits)
      cy: Y (3 credits)

    Still waiting
      #1 ann for Y: Y is full
      #2 cy for X: X is full

    Over capacity in the records, and still so
      X

    """
}

test "a reserved place is swapped within its major, past a better rank" {
  office = Records {
    sections: [section("ALG", 1, reserved: [("cs", 1)]), section("ART", 2)],
    students: [
      student("ann", "ALG", major: "cs"),
      student("bo", "ART", major: "art"),
      student("cy", "ART", major: "cs"),
    ],
    requests: [
      request("ann", "ART", drop: "ALG", rank: 1),
      request("bo", "ALG", drop: "ART", rank: 2),
      request("cy", "ALG", drop: "ART", rank: 3),
    ],
  }

  expect printed(office) == """
    Granted
      A circle of 2, all at once:
        #1 ann gets ART, drops ALG
        #3 cy gets ALG, drops ART

    Schedules
      ann: ART (3 credits)
      bo: ART (3 credits)
      cy: ALG (3 credits)

    Still waiting
      #2 bo for ALG: ALG is full

    """
}
