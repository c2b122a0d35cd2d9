// Which labs a student may be given.
import waitlist { Records, Request, Section, Student }
import server/scenarios
import waitlist/fixtures { meeting, request, section, student }
import ./command { printed }

with scenarios

// BIO requires BIO-L, CHEM requires CHEM-L, and SCI accepts either.
fn sciences(students: List<Student>, requests: List<Request>, lab_course: Text = "") -> Records {
  sections = [
    section("BIO", 5, labs: "BIO-L"),
    section("CHEM", 1, labs: "CHEM-L"),
    section("SCI", 5, labs: "BIO-L CHEM-L"),
    section("BIO-L", 5, credits: 1, course: lab_course),
    section("CHEM-L", 5, credits: 1, course: lab_course),
    section("ART", 1),
  ]

  Records { sections, students, requests }
}

// ann is first in line for CHEM's one place, and already has BIO's lab.
fn both_ask_for_chem(lab_course: Text = "") -> Records {
  sciences(
    [student("ann", "BIO BIO-L"), student("bo")],
    [request("ann", "CHEM", rank: 1), request("bo", "CHEM", rank: 2)],
    lab_course,
  )
}

test "a lecture that a student doesn't take doesn't keep them from a lab" {
  expect printed(both_ask_for_chem()) == """
    Granted
      #1 ann gets CHEM and CHEM-L

    Schedules
      ann: BIO, BIO-L, CHEM, CHEM-L (8 credits)
      bo: no classes

    Still waiting
      #2 bo for CHEM: CHEM is full

    """
}

test "two labs of one course exclude each other, whatever the lectures" {
  expect printed(both_ask_for_chem(lab_course: "LAB-100")) == """
    Granted
      #2 bo gets CHEM and CHEM-L

    Schedules
      ann: BIO, BIO-L (4 credits)
      bo: CHEM, CHEM-L (4 credits)

    Still waiting
      #1 ann for CHEM: CHEM-L is the same course as BIO-L

    """
}

test "a lecture that's kept or added refuses a second of its labs" {
  office = sciences(
    [student("ann", "SCI BIO-L"), student("bo", "BIO BIO-L")],
    [request("ann", "CHEM", rank: 1), request("bo", "SCI", rank: 2, labs: "CHEM-L")],
  )

  expect printed(office) == """
    Granted
      none

    Schedules
      ann: SCI, BIO-L (4 credits)
      bo: BIO, BIO-L (4 credits)

    Still waiting
      #1 ann for CHEM: CHEM-L is the same course as BIO-L
      #2 bo for SCI: CHEM-L is the same course as BIO-L

    """
}

test "a lecture that's being dropped doesn't keep a student from a lab" {
  office = sciences([student("ann", "SCI BIO BIO-L")], [request("ann", "CHEM", drop: "SCI")])
  expect printed(office) == """
    Granted
      #1 ann gets CHEM and CHEM-L, drops SCI

    Schedules
      ann: BIO, BIO-L, CHEM, CHEM-L (8 credits)

    Still waiting
      none

    """
}

test "someone who has both of a lecture's labs may still be given it" {
  office = sciences([student("ann", "BIO BIO-L CHEM CHEM-L")], [request("ann", "SCI")])
  expect printed(office).starts_with("Granted\n  #1 ann gets SCI\n")
}

test "a lecture that a student doesn't take doesn't keep them from a circle" {
  office = sciences(
    [student("ann", "BIO BIO-L ART"), student("bo", "CHEM CHEM-L")],
    [request("ann", "CHEM", drop: "ART", rank: 1), request("bo", "ART", drop: "CHEM", rank: 2)],
  )

  expect printed(office) == """
    Granted
      A circle of 2, all at once:
        #1 ann gets CHEM and CHEM-L, drops ART
        #2 bo gets ART, drops CHEM and CHEM-L

    Schedules
      ann: BIO, BIO-L, CHEM, CHEM-L (8 credits)
      bo: ART (3 credits)

    Still waiting
      none

    """
}

test "a lecture and its lab aren't parted, and each request is told what's in its way" {
  office = Records {
    sections: [
      section("CHEM", 5, labs: "L1 L2"),
      section("L1", 1, credits: 1),
      Section { ..section("L2", 5, credits: 1), meetings: [meeting(:tue, 14, 16)] },
      Section { ..section("ART", 5), meetings: [meeting(:tue, 15, 16)] },
      section("GYM", 5, credits: 1),
    ],
    students: [student("ann", "CHEM L1"), student("bo", "ART"), student("cy")],
    requests: [
      request("ann", "GYM", drop: "L1", rank: 1),
      request("bo", "CHEM", rank: 2),
      request("bo", "ART", rank: 3),
      request("cy", "L2", rank: 4),
      request("cy", "GYM", drop: "ART", rank: 5),
    ],
  }

  expect printed(office) == """
    Granted
      none

    Schedules
      ann: CHEM, L1 (4 credits)
      bo: ART (3 credits)
      cy: no classes

    Still waiting
      #1 ann for GYM: it would leave CHEM without a lab
      #2 bo for CHEM: L1 is full; L2 clashes with ART
      #3 bo for ART: already enrolled in ART
      #4 cy for L2: it would leave L2 without its lecture
      #5 cy for GYM: it would drop ART, which isn't in the schedule

    """
}
