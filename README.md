# Course waitlists with swaps

Registration stalls when every student is waiting for a place that another is ready to give up. This
program clears all of a university's waitlists together. It fills open places in order of rank, follows
the vacancies that result, and finds circles of students who can all swap at once. It reports the new
schedules, and why each remaining request is still waiting. It's a library in Stet, with a small command
that drives it.

It's proved that a report overfills no section, gives nobody a time clash or too many credits, parts
no lecture from its lab, and takes a class away only in return for the one that was asked for. It's
only tested that places go in order of rank, and that circles are found and are fair.
[What's proved, and what isn't](#whats-proved-and-what-isnt) has the whole list.

## Clearing the waitlists
From the top of this project, build the command and give it a file of records:

    stet build
    tmp/main examples/spring.json

It prints what it granted, in the order in which the office can enter it:

```text
Granted
  #7 di gets CS-201, drops MATH-220
  #5 ed gets MATH-220
  A circle of 3, all at once:
    #1 ann gets CHEM-101 and CHEM-L1, drops ART-110
    #2 bo gets HIST-150, drops CHEM-101 and CHEM-L1
    #3 cy gets ART-110, drops HIST-150

Schedules
  ann: CHEM-101, CHEM-L1 (4 credits)
  bo: HIST-150 (3 credits)
  cy: ART-110 (3 credits)
  di: CS-201 (4 credits)
  ed: CHEM-101, CHEM-L2, MATH-220 (7 credits)

Still waiting
  #4 ed for ART-110: ART-110 clashes with CHEM-L2
  #6 ann for CS-201: the places left in CS-201 are reserved for other majors
```

`#7` is the seventh request in the file. With no file, the command reads standard input. It exits with
1 for a mistake in the records, 2 for a wrong option or an unreadable file, and 3 if output was lost.

| Option | What it does |
|-|-|
| `--json` | It prints the report as JSON, in the shape that waitlist/reports.stet gives. |
| `--tomorrow` | It prints [the records for the next run](#tomorrows-records) in place of the report. |
| `--search-limit N` | It sets how hard to look for each circle. A request that the search gives up on is marked as [undecided](#undecided-requests-and-how-long-a-run-takes). |

## The records
The records are one JSON object, which has three lists. These are in examples/swap.json, where ann and
bo each have the place that the other wants:

```json
{
  "sections": [
    {"id": "ART", "credits": 3, "capacity": 1,
     "meetings": [{"days": ["mon", "wed"], "start": "09:00", "end": "10:15"}]},
    {"id": "BIO", "credits": 4, "capacity": 1}
  ],
  "students": [
    {"id": "ann", "credit_limit": 16, "enrolled": ["ART"]},
    {"id": "bo", "credit_limit": 16, "enrolled": ["BIO"]}
  ],
  "requests": [
    {"student": "ann", "add": "BIO", "drop": ["ART"], "rank": 1},
    {"student": "bo", "add": "ART", "drop": ["BIO"], "rank": 2}
  ]
}
```

Fields in brackets may be left out, and a field that isn't listed here is a mistake.

| List | Field | Meaning |
|-|-|-|
| `sections` | `id`, `credits`, `capacity` | The other lists name a section by its id. Its capacity is how many places it has. |
| | [`meetings`] | Each has `days` (`mon` to `sun`), a `start` and an `end`, which are kept to the millisecond. Back to back isn't a clash. |
| | [`reserved`] | It says how many of the places are kept for each major, as in `{"cs": 2}`. |
| | [`labs`] | Each student has to take one of these sections. Nobody is given a second while they have this lecture. |
| | [`course`] | Nobody is given two sections of one course, apart from a lecture and its own lab. Blank means none. |
| `students` | `id`, `credit_limit` | No change leaves a student with more credits than their limit. |
| | [`major`] | It lets the student take the places that are reserved for that major. |
| | [`enrolled`] | The student has these sections now, including their labs. |
| `requests` | `student`, `add` | This student is waiting for this section. |
| | `rank` | The lowest is served first, and a tie goes to the one that's listed first. |
| | [`drop`] | These sections are given up only if `add` is granted. A lecture takes its lab with it. |
| | [`labs`] | These labs will do, best first. Without it, any will. |
| | [`group`] | One student's requests with exactly the same group are alternatives. Blank means none. |
| | [`granted`] | `true` marks a request that was granted before this run, as `--tomorrow` does. `false` or `null` is no mark. |

**Spell each major in one way.** It's a mistake if a student's major differs from one in any section's
`reserved` only in the case of the letters A to Z, in spaces at either end, or in both. That's so even
if the student has no request, the reservation is for no places, or their own spelling is reserved too.
The command names the first such student, and the first such section for them:

    waitlist: student ann: its major "cs" is spelled "CS" in section ALG

Majors are otherwise compared exactly. Places may be reserved for a major that nobody has, and
spellings may differ where no reservation is concerned. So other misspellings, such as `CompSci` for
`CS`, aren't noticed, and that student can't take the reserved places.

**The same goes for courses and groups.** It's a mistake if two sections' courses differ only in that
way, or two of one student's groups. Blank ones don't count. The command names the first that differs
from an earlier one, and the first that it differs from:

    waitlist: section B: its course "cs101 " is spelled "CS101" in section A
    waitlist: request 2: its group "elective" is spelled "Elective" in request 1

## This class, or else that one
A group lists a student's choices, best first in the order of the records. Each keeps its own rank.
In examples/groups.json, ann would give up GYM for FILM, or else for POETRY, or else for LATIN:

```json
{"student": "ann", "add": "FILM", "drop": ["GYM"], "rank": 1, "group": "elective"},
{"student": "ann", "add": "POETRY", "drop": ["GYM"], "rank": 1, "group": "elective"},
{"student": "ann", "add": "LATIN", "drop": ["GYM"], "rank": 1, "group": "elective"},
{"student": "bo", "add": "POETRY", "drop": ["FILM"], "rank": 2}
```

    tmp/main examples/groups.json

```text
Granted
  #2 ann gets POETRY, drops GYM
  A circle of 2, all at once:
    #1 ann gets FILM, drops POETRY
    #4 bo gets POETRY, drops FILM

Schedules
  ann: FILM (3 credits)
  bo: POETRY (3 credits)

Still waiting
  none

No longer needed
  #3 ann for LATIN: has FILM
```

A student's **current choice** is the best of the group's sections that's in their schedule, however
it got there, so the same groups can be run again on tomorrow's enrollments. With none, each request
works as a plain one. With one, each better request stays on its waitlist, and drops the current choice
in place of its own `drop`. The others can't be granted, and if that's so at the end they're no longer
needed (`not_needed` in JSON). A circle grants one request of a group at most.

**A fallback can cost a swap.** Open places are filled before circles are sought, so a student takes an
open fallback. They can then trade it, but no longer the class that they dropped. Had bo wanted GYM for
FILM, and had someone else taken the GYM place that ann left, she would have stayed in POETRY.

It's a mistake if a group's requests don't name the same sections in `drop`, if a group has both a
lecture and one of its labs, or if two of a student's requests add one section and either is in a group.

## Tomorrow's records
`--tomorrow` clears the waitlists just as the same command would without it, and prints the records
for the next run in place of the report. They're one line of JSON, with or without `--json`. Each
student is enrolled in their new schedule. Every request that's still waiting is carried over unchanged,
whatever its reason, and so is the rest of its group. Other requests are finished with, and are left
out. One that's carried over and has been granted, that day or earlier, is marked `"granted":true`.

On Monday, ann settles for POETRY, and bo takes the place that she leaves in GYM:

    tmp/main examples/monday.json --tomorrow > tmp/tuesday.json
    tmp/main examples/monday.json

```text
Granted
  #2 ann gets POETRY, drops GYM
  #3 bo gets GYM

Schedules
  ann: POETRY (3 credits)
  bo: GYM (3 credits)

Still waiting
  #1 ann for FILM: FILM is full
  #4 bo for POETRY: POETRY is full
```

tmp/tuesday.json has the new enrollments, and these requests:

```json
{"student":"ann","add":"FILM","rank":1,"drop":["GYM"],"labs":[],"group":"elective"},
{"student":"ann","add":"POETRY","rank":1,"drop":["GYM"],"labs":[],"group":"elective","granted":true},
{"student":"bo","add":"POETRY","rank":3,"drop":[],"labs":[]}
```

On Tuesday, the office raises FILM's capacity from 0 to 1, and runs those records. Requests are numbered
by their new positions, and Wednesday's records have none left.

    sed 's/"capacity":0/"capacity":1/' tmp/tuesday.json > tmp/raised.json
    tmp/main tmp/raised.json --tomorrow > tmp/wednesday.json
    tmp/main tmp/raised.json

```text
Granted
  #1 ann gets FILM, drops POETRY
  #3 bo gets POETRY

Schedules
  ann: FILM (3 credits)
  bo: GYM, POETRY (6 credits)

Still waiting
  none
```

**A marked request is never granted again,** even if its student trades the class away or is withdrawn
from it, and it's in no list of the report. It keeps its number, and is checked for mistakes. Don't
delete it, since ann's is what makes POETRY the class that she gives up for FILM.

Give a day's two commands the same `--search-limit`, or their schedules may differ. Write to a new
file, since the shell empties the one after `>` before the command reads anything.

## The library
The folder waitlist/ is a package that only computes, so it reaches no file or network. To use it in
another Stet program, copy the folder to the top of that project, and add a `folder` line to its
package.stet. These commands do that for a new program beside this one:

    stet new ../reasons tool empty
    cp -R waitlist ../reasons/waitlist
    echo "folder waitlist restricted" >> ../reasons/package.stet

The program can then build `Records` in code, or read them from JSON. Save this one as
../reasons/src/main.stet:

```stet
import io
import waitlist

fn main() {
  report = waitlist.clear(waitlist.Records.from_json(io.read_stdin()))
  for waiting in report.waiting {
    for reason in waiting.reasons { Console.print("{waiting.student}: {reason.text()}") }
  }
}
```

    stet run ../reasons/src/main.stet < examples/spring.json

```text
ed: ART-110 clashes with CHEM-L2
ann: the places left in CS-201 are reserved for other majors
```

`waitlist.tomorrow(office)` returns the next run's `Records`, and `json.encode` writes them as the
command does. Like `clear`, it takes a search limit too.

## What's proved, and what isn't
The search only proposes steps. Every one goes through waitlist/roll.stet, which checks it at run
time, and would stop the program with no report if it broke a rule. It's proved that no step gets
past that check without meeting these rules. The claims are on `waitlist.clear`, for any records and
any search limit, and compare the report with the records in the words of waitlist/rules.stet.
- After each step, a section that it let anyone into is within its capacity, and they haven't taken
  a place that's reserved for another major.
- No section ends up over its capacity, unless it came in that way and hasn't grown.
- No student gains a time clash, and everyone whose schedule changes is within their credit limit.
- Nobody is given a second section of one course, apart from a lecture and its own lab.
- No grant gives a student a lab if one of their lectures would then have another of its labs in
  their schedule.
- Nobody is left with a lecture and no lab, or a lab and no lecture, unless they came in that way.
- A grant gives its student the section that the request asked for, and at most one lab that it
  accepts.
- A student loses a class only at the moment that they get what they offered it for. That includes a
  class gained earlier in the run. Offering a lecture offers its lab too.
- A grant takes every class in its request's `drop`, or the group's current choice if there is one.
  Only a lab that the request accepts for its new lecture may stay.
- A request in a group gives just one of the group's sections. If the student has a current choice,
  it gives a better one, and takes only the current choice and its lab.

These are proved of the report too:
- Its schedules are just what its steps make of those in the records, and their credits are true.
- Each request is granted once, listed once as waiting, or listed once as no longer needed. One that's
  marked as granted is none of these.
- A request that has never been granted is listed as no longer needed if, and only if, its student ends
  up with a choice that's at least as good. The entry names the best that they have.
- The report lists all the sections that are over capacity, and no section that isn't.
- There's no report if a student's major and a reserved one differ only in the case of A to Z or in
  outer spaces. Nor is there if two sections' courses do, or two of one student's groups, unless blank.

These are proved of `waitlist.tomorrow`, beside the report for the same records and search limit:
- Sections are unchanged, and so are students, except that each has just the report's schedule.
- Every waiting request is carried over, and so is every other request of its group, in the order of
  the records. No others are.
- They're unchanged, except that one is marked just if it has been granted, that day or earlier. As a
  marked one is never granted, no request is granted twice, however many days it's carried over.
- A waiting request starts tomorrow's run offering the same classes as it did at the end of today's.

**Where the proofs stop.** They begin at a `Records` value and end at a `Report` or the next
`Records`, so reading and writing JSON and printing are only tested. They say nothing of a call that
refuses the records, panics or never ends, and a program that granted nothing would satisfy them.

The proofs are about one run and the records that it leaves, so they can't see what the office does to
those overnight. A request whose mark is deleted can be granted again. So can one in records that were
written before there were marks. The program doesn't mend those, so add `"granted":true` by hand.

**Checked at run time, with no proof:** no request is reported as waiting while it suits its student and
has an open place. That includes a better choice for someone who has a fallback. The check shares its
code with the clearing, so it wouldn't notice a request that was wrongly judged not to suit.

**Only tested:**
- Other bad records are refused, the right mistake is named, and good records always get a report.
- Places go in order of rank, and a student gets the best lab that they can have.
- Nobody is refused a lab because of a lecture that they wouldn't be taking. That's proved of the
  check on one change of schedule, but not of the search or the report that use it.
- A circle doesn't give a student a lab in one grant, and in a later one a lecture that lists it with
  another of their labs.
- A circle grants one request of a group at most.
- Circles are fair in [the three ways below](#fair-circles), within the limit on those checks.
- No circle is missed for a waiting request, unless it's marked as undecided. Two kinds don't count.
  In one, a student's requests fit their schedule only together, or only in a certain order. In the
  other, more than one student would have to leave a section to let one in, as when it's overfull.
- Each waiting request names the right student and section, and its reasons are true.
- The requests that wait, and those that are no longer needed, are in order of rank.
- Tomorrow's records are accepted. If they're run as they are, and no request was undecided, nothing is
  granted, and the same requests wait in the same order for the same reasons.

waitlist/audit.tests replays the reports for thousands of small made-up colleges on a separate plain
model, which tries every set of requests. It does that at the default search limit, and at limits so
low that the search gives up. The scripts in test/ and slow/ replay every step for the largest
inputs, and check the reasons and that no open place or two-way swap is missed. At that size nothing
checks longer circles, fairness, the choice of lab, or who gets an open place first.

waitlist/two_days.tests and test/large_tomorrow.py run small and large records for two days, and
waitlist/week.tests runs small ones for five, with new places and withdrawals each night.

## Fair circles
A circle is made fair before it's granted. It isn't made as it stands if it would work
- without some of its members,
- with some of them replaced, each by a request that's ahead of theirs for the same section, and the
  rest unchanged, or
- with labs that are better for some member and worse for none. Someone who lists labs prefers them in
  that order. Someone who lists none prefers a lab that they have, and likes the others equally.

Each of these checks gives up after 10,000 dead ends for each member, and the circle is then granted
with no mark. A higher `--search-limit` raises that number, and a lower one leaves it alone. Replacing
just one member, or one member's lab, is always tried in full. In the table below, the last two checks
give up only in the single courses. With 60 or 100 labs, that's at most twice in a run.

## Undecided requests, and how long a run takes
Some records make the search for a circle very long, so it gives up on a request after 10,000 dead
ends, and marks it as undecided. `--search-limit N` changes that number. Giving up breaks no rule, but
an undecided request may have a circle that wasn't found.

**Expect some undecided requests** if a course's lectures share their labs, a few courses are popular,
and students offer one drop for several choices. Such a university is called crowded here. The even
one gives each lecture its own labs, and spreads the demand. A single full course whose lectures share
dozens of labs is harder still, and may leave most of its requests undecided. All of these are made
up by test/university.py.

| Records | Students | Requests | Search limit | Granted | Undecided | Time |
|-|-:|-:|-:|-:|-:|-:|
| Even | 50,000 | 50,000 | 10,000 | 17,413 | 0 | 3 s |
| Crowded | 6,000 | 3,832 | 10,000 | 973 | 0 | 0.5 s |
| Crowded | 10,000 | 6,396 | 10,000 | 1,615 | 60 | 2 s |
| | | | 100 | 1,597 | 227 | 0.3 s |
| The same, with each student's requests in a group | 10,000 | 6,396 | 10,000 | 1,861 | 50 | 3 s |
| Crowded | 20,000 | 12,898 | 10,000 | 3,067 | 419 | 15 s |
| | | | 100 | 3,034 | 447 | 1.4 s |
| One course, 60 labs | 1,500 | 594 | 10,000 | 262 | 235 | 8 s |
| One course, 100 labs | 2,400 | 1,098 | 10,000 | 437 | 657 | 34 s |
| | | | 1,000 | 447 | 209 | 4 s |
| One course, 160 labs | 4,000 | 2,803 | 10,000 | 1,006 | 1,544 | 3 minutes |
| | | | 100 | 695 | 2,108 | 1 minute |

**The search limit doesn't bound a run's time.** It counts the dead ends in one search, and a request
may be searched for again in each round. Nor does a lower limit shorten the checks on fairness. The last
course, which is `large_course(4_000, 8, 160, 3_000)`, takes a minute even at a limit of 100, and other
records may take longer still.

The times are from one machine. The other figures vary widely with the records, since each circle
changes which others are possible. A higher limit takes longer, and needn't grant more or leave fewer
undecided.

## Where to read more
NOTES.md has the rules that must always hold, and the finer ones that aren't given here. To change the
program, start with AGENTS.md and waitlist/AGENTS.md, which say where everything is.
