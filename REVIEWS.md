# Reviews

## 2027-01-07, at 1f5440a
One bug was found, and it's a narrow one.

### What was tried
- 197,000 small random colleges, with shared labs, reserved places, groups and records that already
  break a rule, against a new brute-force model. It checked who gets each open place, the choice of
  lab, and that circles are fair and none is missed. Each college's tomorrow's records were run
  unchanged, and a third of them with more places too. Three had a missed circle, all of a kind that
  NOTES.md allows (5 below).
- About 80 odd inputs, with each accepted one piped through `--tomorrow` twice: edge numbers and times,
  odd ids, repeated keys, and files that are cut short, doubled or not UTF-8. Also a link, a pipe, a
  full disk, and README.md's examples, including the library's. Only a trifle turned up: a time keeps
  its fraction of a second to just three digits.
- Large inputs, of up to 50,000 students and 100,000 requests. All took under a minute but one (4 below).

### Bug: after `--tomorrow`, a student who's still waiting loses an open place to a worse rank
ann would like lab L1, or else L2, or else L3. She also waits to change lectures. Monday's records are:

```json
{"sections": [
  {"id": "A", "credits": 3, "capacity": 2, "labs": ["L1", "L2", "L3"]},
  {"id": "B", "credits": 3, "capacity": 0, "labs": ["L1", "L3"]},
  {"id": "L1", "credits": 1, "capacity": 0},
  {"id": "L2", "credits": 1, "capacity": 1},
  {"id": "L3", "credits": 1, "capacity": 1}],
 "students": [
  {"id": "ann", "credit_limit": 18, "enrolled": ["A", "L2"]},
  {"id": "bo", "credit_limit": 18}],
 "requests": [
  {"student": "ann", "add": "L1", "rank": 1, "group": "lab"},
  {"student": "ann", "add": "L2", "rank": 1, "group": "lab"},
  {"student": "ann", "add": "L3", "rank": 1, "group": "lab"},
  {"student": "ann", "add": "B", "drop": ["A"], "rank": 2},
  {"student": "bo", "add": "A", "labs": ["L1"], "rank": 9}]}
```

1. Run them with `--tomorrow`. In the output, raise B's capacity to 1. Those are Tuesday's records, in
   which ann gets B and L3, and drops A and L2.
2. Run Tuesday's with `--tomorrow`, raise L1's capacity to 1, and run that for Wednesday's report.

**The right answer** is `ann gets L1, drops L3`, with bo still waiting. She has her third choice, and
has been first in line for L1 all along. The ticket says "If I'm still waiting, I keep my place in line"
(rule 18, and see 6 and 13), and NOTES.md counts a section that came as a lab as the current choice. The
program gives that answer for Wednesday's sections and students with Monday's requests.

**The program** prints `#3 bo gets A and L1`, and `#1 ann for L1: L1 is the same course as L3`. No number
of places in L1 would now move her up. NOTES.md does say that a worse choice is left out of tomorrow's
records, but here that line and rule 18 can't both hold.

### For the owner to decide
Each of these was seen. The program does as README.md, NOTES.md or a ticket says, but it could hurt.

1. **A student can be put back in a class that they gave up, ahead of those who wait for it.** This is
   NOTES.md's open question. ann has the group X or else Y at rank 1, and a plain request for Z that
   drops Y at rank 2. bo waits for Y at rank 3. On Monday only Y has a place, and ann gets it. If Z opens
   on Tuesday, the report says `ann gets Z, drops Y` and then `ann gets Y`, and bo goes on waiting. Had Z
   been open on Monday, bo would have got Y. She also gets Y back if the office withdraws her by hand.
2. **A dead request is carried over for ever, and can come back to life.** The ticket asks for this
   ("whatever its reason"). If ann waits for A as "already enrolled", and is later withdrawn from A, the
   next run enrolls her again at her old rank. An offer whose drop was spent revives if she regains it.
3. **A misspelling can change the answer with no warning.** With the courses `CS101` and `cs101 `, ann
   is given a second section of the course. With the groups `Elective` and `elective`, she gets both
   choices. If her major is `CS` with a no-break space after it, the places reserved for `CS` stay empty.
4. **One very large course takes minutes, and is mostly left undecided.** From test/university.py,
   `large_course(4000, 8, 160, 3000)` has 2,803 requests. It took 159 s, beside other runs, and left 1,805
   undecided. With `--search-limit 100` it still took 47 s. README.md's worst figure is 20 s.
5. **Some swaps that would break no limit aren't made, or marked as undecided.** If A has two students
   and one place, ann can't swap it for bo's B, though A would be no fuller. A circle is also passed over
   if two would have to leave a section to let one in, even when two do. And moving one class from 10 to
   11 and another from 11 to 10 waits, though both have room.
6. **Writing tomorrow's records over today's loses both.** `tmp/main f.json --tomorrow > f.json` leaves
   f.json empty. The shell does that, and README.md warns of it, but it's an easy slip in a daily job.
