# Course waitlists with swaps

A library, and a small command, that clears a university's waitlists together. It fills open places
in order of rank, follows the vacancies that result, and finds circles of students who can all swap
at once. It reports the new schedules, and why each remaining request is still waiting.

## The command

    stet build
    tmp/main examples/spring.json

```text
Granted
  #7 di gets CS-201, drops MATH-220
  #5 ed gets MATH-220
  A circle of 3, all at once:
    #1 ann gets CHEM-101 and CHEM-L1, drops ART-110
    #2 bo gets HIST-150, drops CHEM-101 and CHEM-L1
    #3 cy gets ART-110, drops HIST-150

Schedules
  ann: CHEM-101, CHEM-L1 (4 credits)
  bo: HIST-150 (3 credits)
  cy: ART-110 (3 credits)
  di: CS-201 (4 credits)
  ed: CHEM-101, CHEM-L2, MATH-220 (7 credits)

Still waiting
  #4 ed for ART-110: ART-110 clashes with CHEM-L2
  #6 ann for CS-201: the places left in CS-201 are reserved for other majors
```

`#7` is the seventh request in the file. With no file, the command reads standard input. `--json`
prints the report as JSON, in the shape that waitlist/reports.stet gives. It exits with 1 for a
mistake in the records, 2 for a wrong option or an unreadable file, and 3 if output was lost.

Some records make the search for a circle very long, so it gives up on a request after 10,000 dead
ends, and marks it as undecided. `--search-limit N` changes that. Giving up breaks no rule, but an
undecided request may have a circle that wasn't found.

**Expect some undecided requests** if a course's lectures share their labs, a few courses are popular,
and students offer one drop for several choices. Such a university is called crowded here. The even
one gives each lecture its own labs, and spreads the demand. All of them are made up.

| University | Students | Requests | Search limit | Granted | Undecided | Time |
|-|-:|-:|-:|-:|-:|-:|
| Even | 50,000 | 50,000 | 10,000 | 17,298 | 0 | 2 s |
| Crowded | 10,000 | 6,396 | 10,000 | 1,612 | 3 | 3 s |
| | | | 100 | 1,604 | 133 | 0.3 s |
| Crowded | 20,000 | 12,898 | 10,000 | 3,042 | 349 | 40 s |
| | | | 100 | 3,025 | 441 | 1.4 s |

These figures vary widely. Other crowded universities of 10,000 students have left up to 4% of their
requests undecided, and taken half a minute. A higher limit takes longer, and needn't leave fewer.

## The records
One JSON object has three lists, as in examples/spring.json. Fields in brackets may be left out.

| List | Field | Meaning |
|-|-|-|
| `sections` | `id`, `credits`, `capacity` | |
| | [`meetings`] | Each has `days` (`mon` to `sun`), `start` and `end`. Back to back isn't a clash. |
| | [`reserved`] | How many of the places are kept for each major, as in `{"cs": 2}` |
| | [`labs`] | The sections of which each student has to take one |
| | [`course`] | Nobody is given a second section of one course, apart from its lab. |
| `students` | `id`, `credit_limit`, [`major`], [`enrolled`] | |
| `requests` | `student`, `add` | |
| | `rank` | The lowest is served first, and a tie goes to the one that's listed first. |
| | [`drop`] | Sections to give up only if `add` is granted. A lecture takes its lab with it. |
| | [`labs`] | The labs that will do, best first. Without it, any will. |

NOTES.md has the finer rules, and the questions that the spec leaves open.

## The library
The folder waitlist/ is a package that only computes. Build `Records` in code, or read them:

```stet
import io
import waitlist

fn main() {
  report = waitlist.clear(waitlist.Records.from_json(io.read_stdin()))
  for waiting in report.waiting {
    for reason in waiting.reasons { Console.print("{waiting.student}: {reason.text()}") }
  }
}
```

## What's proved, and what isn't
Every grant goes through waitlist/roll.stet. These are proved of the schedules that it keeps:
- No student gains a time clash, and everyone whose schedule changes is within their credit limit.
- Nobody is left with a lecture and no lab, or a lab and no lecture, unless they came in that way.
- A student loses a class only if a request of theirs was granted that offered it, or its lecture.
  Granting a request gives them the section that it asked for in the same step.
- The counts of places taken, in all and by each major that has places reserved, are true.

Two rules are checked on every step against those counts, and it's proved that no step gets past
without meeting them:
- A section that anyone is let into is within its capacity.
- Nobody is let into a place that's reserved for another major.

If the search ever proposed a step that broke any of these rules, the program would stop with no
report. That it never does is only tested.

These are only tested too: reading the records, writing the report, the order of rank, the rule
against taking a course twice, that no open place or circle is missed, that circles are fair, and
that each reason is true. The tests replay the reports for thousands of small made-up colleges on a
separate plain model, which tries every set of requests. test/large.py runs the largest inputs.
