# Notes

## Open questions about the spec
1. **What does a rank compare?** Each request has one number, and a lower one is served first, across all waitlists. That suits a position on a waitlist, a time of joining or a student's own order of choice. It can't express a position and an order of choice at once. A tie goes to the request that's listed first.
2. **May a circle pass someone who is higher on a waitlist?** Here it may, if that person has nothing to give the circle, since the place would never have come free for them.
3. **What if the records already break a rule,** as after an instructor's override? They're accepted, and nobody is removed. An overfull section admits nobody until it's back within its capacity, even in a one-for-one swap. Where outsiders sit in reserved places, only majors within their quota get in. A circle never brings anyone into a section where it would take more than one departure to make room. An old clash or a missing lab may stay. A student who is over their credit limit gets only a request that brings them within it.
4. **Which places may a double major take?** A student has at most one major, so the records office chooses which counts.
5. **Does a student keep a shared lab that they list second?** Here their own order comes first, so they're moved to their first choice if it has room. Someone who lists no labs is kept where they are if that works, but is moved if a circle needs their place.
6. **Should one student's requests be granted as a package?** Say that ann wants to move one class from 9 to 10 and another from 10 to 9, and both have room. Each request clashes by itself, so both wait. A circle can also be missed, and not marked as undecided, if a student has three requests in it and stays within their credit limit only when the one that frees credits isn't entered last. The alternative is to judge only the final schedule, which makes the search harder.
7. **Should a fallback cost a student their first choice?** Say that ann offers one class for X at rank 1 and for Y at rank 2, and only Y is open. She gets Y, and if X opens later in the run it goes to someone else, even at rank 9. Nor is she moved to a better lab that opens after her grant. The alternative is to move her up, which would mean taking back a grant.
8. **Are two labs exclusive because of a lecture that the student doesn't take?** Here they are, if any lecture lists both, and the reason given is that they're the same course. The alternative is to count only the student's own lectures.
9. **Should a place that's reserved for a major that nobody has be refused as a mistake?** Here it's accepted. Majors are compared exactly, so a place for `CS` stays empty while students of `cs` wait.
10. **How many undecided requests are acceptable?** A large course with shared labs can leave half of its requests that way (README.md has figures). Settling them all would take an integer-programming solver, with no bound on its time.

## Rules that must always hold
1. Nobody is let into a section that would then be over its capacity.
2. Nobody is given a place that's reserved for another major.
3. I never gain a time clash, and no change leaves me over my credit limit.
4. I lose a class only if I offered to drop it, and only at the moment that I get the one I asked for.
5. I get a lecture and its required lab together, or neither.
6. An open place never goes to someone ranked behind me if I could have taken it.
7. I'm never left waiting for a place that I could take, and the reason that I'm given is true.

## Other rules
- Open places are filled before any circle is sought, and again after each one. So a student who offers one class in two requests gets an open place in preference to a better-ranked swap.
- A class that's offered in several requests pays for just one. The others then wait, since their drop is gone.
- A request may drop a class that the student doesn't have yet. It applies once another request has brought that class in.
- A request that's listed twice counts twice. If the student gets the class and then trades it away, the second can bring it back.
- A place isn't held for someone who can't take it at that moment, even if a later step would have freed them to.
- Circles are sought in rounds, each in order of rank, and small ones first. A circle that only becomes possible during a round may have to wait for the next.
- Nobody is in a circle that works without them, as far as 10,000 dead ends for each member can show. A higher search limit raises that number, and a lower one leaves it alone. Nobody in one could be replaced by a better-ranked request for the same section.
- A student can be in a circle more than once. Each of their requests has to suit their schedule by itself, and after each of the ones before it.
- If a request doesn't suit its student and the section is also full, the reason given is the student's own.
- A major fills its reserved places first, and then competes for the rest. Reserved places are never released to others.
- A lab that several lectures share stays for as long as the student has one of them. Someone who moves between such lectures and lists no labs keeps the one that they have at that moment, even if `drop` names it, unless it clashes, the new lecture doesn't list it or their circle needs it. Someone who lists labs gets the first that they can have, which may be their own.
- To change labs, ask for the new lab and drop the old one. Nobody is given two labs of one lecture.
- A lab can't require a lab of its own.
- Credits have at most two decimal places, and go up to 1,000,000. A meeting can't run past midnight, and every section lasts the whole term.
