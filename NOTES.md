# Notes

## Open questions about the spec
There are none.

## Rules that must always hold
1. Nobody is let into a section that would then be over its capacity.
2. Nobody is given a place that's reserved for another major.
3. I never gain a time clash, and no change leaves me over my credit limit.
4. I lose a class only if I offered to drop it, and only at the moment that I get the one I asked for. While I have one of a group's sections, the group offers that current choice in place of its own `drop`, and only ever exchanges it for a better one. It never gives me a second.
5. I get a lecture and its required lab together, or neither.
6. I'm never given a lab when one of my lectures would then have another of its labs in my schedule. I'm never refused one because of a lecture that I wouldn't be taking.
7. An open place never goes to someone ranked behind me if I could have taken it.
8. I'm never left waiting for a place that I could take, even if I have a fallback, and the reason that I'm given is true.
9. Each request is granted, waiting or no longer needed, and only one of these. One that's marked as granted is none of them, so a request is granted once at most, however many days it's carried over. If I get X, trade it away and then get my fallback, I'm not moved back to X, even if it's open.
10. No circle is granted that would work without some of its members, with some of them replaced by requests that are ahead of theirs for the same sections and the rest unchanged, or with labs that are better for some member and worse for none. That holds within the limit on those checks, which README.md gives along with which labs are better.
11. Records in which a student's major and a reserved one differ only in case or outer spaces never get a report. Nor do those in which two sections' courses do, or two of one student's groups.
12. Tomorrow's records are always accepted, and give me just the schedule that today's report does. If I'm still waiting, I keep my place in line, and none of my group's choices is forgotten.

## Other rules

### Requests and open places
- There's one rank across all waitlists, but open places are filled before any circle is sought, and again after each one. So a student who offers one class in two requests gets an open place in preference to a better-ranked swap.
- A place isn't held for someone who can't take it at that moment, even if a later step would have freed them to.
- Each request is a separate wish, and has to suit the student by itself. So two that fit only together, such as moving one class from 9 to 10 and another from 10 to 9, both wait, even if both have room.
- A request's drop has to be in the schedule when it's granted. So a class that's offered in several requests pays for just one, and the others wait, unless they're in a group that has a current choice. And a request may drop a class that another will bring in.
- A plain request that's listed twice counts twice. If the student gets the class and then trades it away, the second can bring it back.
- If a request doesn't suit its student and the section is also full, the reason given is the student's own.
- A student has at most one major, so the records office chooses which of a double major counts. A major fills its reserved places first, and then competes for the rest. Reserved places are never released to others.
- Records that already break a rule, as after an instructor's override, are let stand, and nobody is removed. An overfull section admits nobody until it's back within its capacity, even in a one-for-one swap. Where outsiders sit in reserved places, only majors within their quota get in. No circle is sought that brings someone into a section where it would take more than one departure to make room. But if enough members leave it anyway, making the circle fair may put someone there. An old clash or a missing lab may stay. A student who is over their credit limit gets only a request that brings them within it.

### Labs
- To change labs, ask for the new lab and drop the old one.
- A lab that several lectures share stays for as long as the student has one of them. Someone who moves between such lectures and lists no labs keeps the one that they have at that moment, even if `drop` names it, unless it clashes, the new lecture doesn't list it, or their circle needs it or could return it only by giving another member a worse lab. Someone who lists labs gets the first that they can have, even if they hold one that they list later.
- A new lab is refused beside another if they have the same `course`, or by rule 6. Either way, the reason given is that they're the same course. For rule 6, the lecture being added counts, and one being dropped doesn't. A circle is made all at once, so every lecture that it gives a student counts, whichever request is listed first. Someone who already has both labs may still be given a lecture that lists them.

### Circles
- Circles are sought in rounds, each in order of rank, and small ones first. A circle that only becomes possible during a round may have to wait for the next.
- A circle may pass someone who is higher on a waitlist, if they have nothing to give it, or if a member who stays would have to change labs to let them in.
- If a circle could be made fairer in several ways, spare members go first, then better-ranked requests come in, and then labs improve. Where two members want the same better lab, either may get it, whatever their ranks.
- A student can be in a circle more than once. Each of their requests has to suit their schedule by itself, and after each of the ones before it. A circle in which they fit only in a certain order may be missed, and not marked as undecided.

### Groups
- Only a group moves a student up. Someone who offers one class in two plain requests, and gets the second, isn't moved if the first opens later in the run. Nobody is moved to a better lab that opens after their grant.
- If a request outside a group trades away the last of its sections that the student has, the group starts again. It may then give a worse section than the one that was traded, and take its `drop` if the student has that class.
- A group's section counts as its current choice even if it came as the lab of a lecture that another request added. A choice that a student has, but wasn't granted, gets no mark. So if they give it up while its group waits, it can be granted, once.
- A group in which nothing waits is left out of tomorrow's records, so it doesn't start again if the student gives its section up on a later day.

### The records
- A lab can't require a lab of its own. Credits have at most two decimal places, and go up to 1,000,000. A meeting can't run past midnight, and every section lasts the whole term.
- A group's drops are compared as they're written, so naming a lecture isn't the same as naming it and its lab.
- A request's own mistakes are named before its conflict with an earlier one, and that before any mistake in a later request. If two requests conflict in two ways, their drops are named.
- A second spelling is named only if the records have no other mistake, with majors first, then courses, then groups. If a section has several other spellings of a major, the first is named. Only the space character counts as a space there, and not a tab or a no-break space.
- A null `course`, `major`, `group` or `granted` is the same as none, and is left out of tomorrow's records. So is a `granted` that's false.
