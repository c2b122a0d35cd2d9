# Reviews

## 2027-01-07, at 1f5440a
One bug was found, and it's a narrow one.

### What was tried
- 197,000 small random colleges, with shared labs, reserved places, groups and records that already
  break a rule, against a new brute-force model. It checked who gets each open place, the choice of
  lab, and that circles are fair and none is missed. Each college's tomorrow's records were run
  unchanged, and a third of them with more places too. Three had a missed circle, all of a kind that
  NOTES.md allows (5 below).
- About 80 odd inputs, with each accepted one piped through `--tomorrow` twice: edge numbers and times,
  odd ids, repeated keys, and files that are cut short, doubled or not UTF-8. Also a link, a pipe, a
  full disk, and README.md's examples, including the library's. Only a trifle turned up: a time keeps
  its fraction of a second to just three digits.
- Large inputs, of up to 50,000 students and 100,000 requests. All took under a minute but one (4 below).

### Bug: after `--tomorrow`, a student who's still waiting loses an open place to a worse rank
ann would like lab L1, or else L2, or else L3. She also waits to change lectures. Monday's records are:

```json
{"sections": [
  {"id": "A", "credits": 3, "capacity": 2, "labs": ["L1", "L2", "L3"]},
  {"id": "B", "credits": 3, "capacity": 0, "labs": ["L1", "L3"]},
  {"id": "L1", "credits": 1, "capacity": 0},
  {"id": "L2", "credits": 1, "capacity": 1},
  {"id": "L3", "credits": 1, "capacity": 1}],
 "students": [
  {"id": "ann", "credit_limit": 18, "enrolled": ["A", "L2"]},
  {"id": "bo", "credit_limit": 18}],
 "requests": [
  {"student": "ann", "add": "L1", "rank": 1, "group": "lab"},
  {"student": "ann", "add": "L2", "rank": 1, "group": "lab"},
  {"student": "ann", "add": "L3", "rank": 1, "group": "lab"},
  {"student": "ann", "add": "B", "drop": ["A"], "rank": 2},
  {"student": "bo", "add": "A", "labs": ["L1"], "rank": 9}]}
```

1. Run them with `--tomorrow`. In the output, raise B's capacity to 1. Those are Tuesday's records, in
   which ann gets B and L3, and drops A and L2.
2. Run Tuesday's with `--tomorrow`, raise L1's capacity to 1, and run that for Wednesday's report.

**The right answer** is `ann gets L1, drops L3`, with bo still waiting. She has her third choice, and
has been first in line for L1 all along. The ticket says "If I'm still waiting, I keep my place in line"
(rule 18, and see 6 and 13), and NOTES.md counts a section that came as a lab as the current choice. The
program gives that answer for Wednesday's sections and students with Monday's requests.

**The program** prints `#3 bo gets A and L1`, and `#1 ann for L1: L1 is the same course as L3`. No number
of places in L1 would now move her up. NOTES.md does say that a worse choice is left out of tomorrow's
records, but here that line and rule 18 can't both hold.

### For the owner to decide
Each of these was seen. The program does as README.md, NOTES.md or a ticket says, but it could hurt.

1. **A student can be put back in a class that they gave up, ahead of those who wait for it.** This is
   NOTES.md's open question. ann has the group X or else Y at rank 1, and a plain request for Z that
   drops Y at rank 2. bo waits for Y at rank 3. On Monday only Y has a place, and ann gets it. If Z opens
   on Tuesday, the report says `ann gets Z, drops Y` and then `ann gets Y`, and bo goes on waiting. Had Z
   been open on Monday, bo would have got Y. She also gets Y back if the office withdraws her by hand.
2. **A dead request is carried over for ever, and can come back to life.** The ticket asks for this
   ("whatever its reason"). If ann waits for A as "already enrolled", and is later withdrawn from A, the
   next run enrolls her again at her old rank. An offer whose drop was spent revives if she regains it.
3. **A misspelling can change the answer with no warning.** With the courses `CS101` and `cs101 `, ann
   is given a second section of the course. With the groups `Elective` and `elective`, she gets both
   choices. If her major is `CS` with a no-break space after it, the places reserved for `CS` stay empty.
4. **One very large course takes minutes, and is mostly left undecided.** From test/university.py,
   `large_course(4000, 8, 160, 3000)` has 2,803 requests. It took 159 s, beside other runs, and left 1,805
   undecided. With `--search-limit 100` it still took 47 s. README.md's worst figure is 20 s.
5. **Some swaps that would break no limit aren't made, or marked as undecided.** If A has two students
   and one place, ann can't swap it for bo's B, though A would be no fuller. A circle is also passed over
   if two would have to leave a section to let one in, even when two do. And moving one class from 10 to
   11 and another from 11 to 10 waits, though both have room.
6. **Writing tomorrow's records over today's loses both.** `tmp/main f.json --tomorrow > f.json` leaves
   f.json empty. The shell does that, and README.md warns of it, but it's an easy slip in a daily job.

## 2027-01-07, again, at 92884f4
Two more bugs were found, both in circles whose lectures share labs. The one above is still there.

### What was tried
The first review had small colleges, so this one had middling ones, and looked at whole circles.
- 15,000 colleges of 20 to 150 students, at search limits from 0 to 10,000, with 98,570 circles. Open
  places went in order of rank, and no one member of a circle could be replaced. No circle of up to
  eight had a spare member, and a bounded search for missed circles of up to five found none unmarked.
- 3,000 colleges over five days of `--tomorrow`, with new places and withdrawals between them. Each
  day's records were accepted, and if run unchanged kept their schedules, waiting order and reasons.
- 3,000 colleges with their sections and students shuffled and their ranks scaled, which changed
  nothing. Putting a renamed copy in the same file changed the schedules once, in the way of bug 2.
- 26 large inputs, such as a circle of 20,000, a chain of 50,000 vacancies, groups of up to 20 and
  88,000 requests with labs and reservations. The slowest took 17 s.
- About 20 odd command lines and files, including a byte-order mark, UTF-16 and closed streams.

### Bug 1: a circle moves students out of labs that they could all have kept
Three students want each other's lectures. None asks for another lab.

```json
{"sections": [
  {"id": "A", "credits": 3, "capacity": 1, "labs": ["L1", "L2"]},
  {"id": "B", "credits": 3, "capacity": 1, "labs": ["L1", "L2"]},
  {"id": "C", "credits": 3, "capacity": 1, "labs": ["L1", "L2"]},
  {"id": "L1", "credits": 1, "capacity": 2},
  {"id": "L2", "credits": 1, "capacity": 1}],
 "students": [
  {"id": "ann", "credit_limit": 18, "enrolled": ["A", "L1"]},
  {"id": "bo", "credit_limit": 18, "enrolled": ["B", "L2"]},
  {"id": "cy", "credit_limit": 18, "enrolled": ["C", "L1"]}],
 "requests": [
  {"student": "ann", "add": "B", "drop": ["A"], "rank": 1},
  {"student": "bo", "add": "C", "drop": ["B"], "rank": 2},
  {"student": "cy", "add": "A", "drop": ["C"], "rank": 3}]}
```

**The right answer** is that only the lectures change. NOTES.md says that someone who lists no labs
keeps theirs "unless it clashes, the new lecture doesn't list it or their circle needs it". This circle
doesn't need it: if bo lists `"labs": ["L2"]`, the program makes it with no change of lab.

**The program** prints `#2 bo gets C and L1, drops B and L2` and `#3 cy gets A and L2, drops C and L1`.

- If bo lists `["L2", "L1"]` and cy lists `["L1", "L2"]`, both get their second choice, though both
  could have their first. README.md says that "a student gets the best lab that they can have".
- It happens in a circle of two as well. Put bo's request in a group, and add A as his fallback, with
  the same drop and rank. He swaps with ann, and then swaps both lecture and lab with cy.
- It isn't rare where lectures share a few labs. In about 1,700 of the 64,140 circles above that had
  a choice of lab, some members could have had better labs, and nobody a worse one. It wasn't seen in
  the three inputs from test/university.py that were checked for it.

### Bug 2: a circle goes to ranks 8 and 9, when one of the same size would serve ranks 2 and 3
ann can get B through bo and cy, or through di and ed. Both pairs ask for C and A, and offer B and C.

```json
{"sections": [
  {"id": "A", "credits": 3, "capacity": 1, "labs": ["L1", "L2", "L3", "L4"]},
  {"id": "B", "credits": 3, "capacity": 2, "labs": ["L1", "L2", "L3", "L4"]},
  {"id": "C", "credits": 3, "capacity": 2, "labs": ["L1", "L2", "L3", "L4"]},
  {"id": "L1", "credits": 1, "capacity": 2},
  {"id": "L2", "credits": 1, "capacity": 1},
  {"id": "L3", "credits": 1, "capacity": 1},
  {"id": "L4", "credits": 1, "capacity": 1}],
 "students": [
  {"id": "ann", "credit_limit": 18, "enrolled": ["A", "L1"]},
  {"id": "bo", "credit_limit": 18, "enrolled": ["B", "L2"]},
  {"id": "cy", "credit_limit": 18, "enrolled": ["C", "L3"]},
  {"id": "di", "credit_limit": 18, "enrolled": ["B", "L4"]},
  {"id": "ed", "credit_limit": 18, "enrolled": ["C", "L1"]}],
 "requests": [
  {"student": "ann", "add": "B", "drop": ["A"], "rank": 1},
  {"student": "bo", "add": "C", "drop": ["B"], "labs": ["L3"], "rank": 2},
  {"student": "cy", "add": "A", "drop": ["C"], "labs": ["L2"], "rank": 3},
  {"student": "di", "add": "C", "drop": ["B"], "labs": ["L1"], "rank": 8},
  {"student": "ed", "add": "A", "drop": ["C"], "labs": ["L4"], "rank": 9}]}
```

**The right answer** is the circle of #1, #2 and #3, which the program makes if #4 and #5 are removed.
ann gets the same either way, and bo and cy are first in line for C and A. NOTES.md says that the lowest
rank is served first, and lets a circle pass someone higher only "if they have nothing to give it".
Its rule on replacing one member isn't broken, since bo and cy can only come in together.

**The program** grants #1, #4 and #5. bo and cy wait, as "C is full" and "A is full", and neither is
marked as undecided. di and ed win whichever pair has the better ranks.

### For the owner to decide
These were seen too, and are as README.md, NOTES.md or a ticket says.

1. **Listing a fallback can cost a first choice that was open, with no circle involved.** A, B and C
   share the lab L1, whose one place ann has with A. Her group is B at rank 3, or else ART at rank 1,
   dropping A. bo asks for C at rank 2. B, C and ART are open. She gets ART, bo gets her lab, and she
   waits for B. Without the fallback she gets B. README.md warns only that a fallback can cost a swap.
2. **The lab that's picked for a student can cost them their next class.** ann asks for CHEM with any
   lab, and for ART, both at rank 1. L1 and L2 are open, and only L1 clashes with ART. She's given L1,
   and ART's last place goes to rank 9.
3. **A student can keep a lab that they offered and don't need, while another waits for it.** ann has
   BIO with L1 and CHEM with L2, and asks for SCI, dropping BIO and L1. If SCI lists `["L1", "L2"]`, she
   keeps both labs, and bo waits for BIO as "L1 is full". If it lists `["L2", "L1"]`, he gets in.
4. **The report's advice to raise `--search-limit` can cost minutes for nothing.** One course of 150
   students took 0.1 s by default, and 113 s at 10,000,000, with 77 grants and nothing undecided both
   times. README.md's crowded 10,000 took 65 s at 1,000,000, and its undecided rose from 3 to 22.
