# Notes

## Open questions about the spec
1. **What does a rank compare?** Each request has one number, and a lower one is served first, across all waitlists. That suits a position on a waitlist, a time of joining or a student's own order of choice. It can't express a position and an order of choice at once. A tie goes to the request that's listed first.
2. **May a circle pass someone who is higher on a waitlist?** Here it may, if that person has nothing to give the circle, since the place would never have come free for them.
3. **What if the records already break a rule,** as after an instructor's override? They're accepted, and nobody is removed. An overfull section admits nobody until it's back within its capacity, even in a one-for-one swap. An old clash may stay. A student who is over their credit limit gets only a request that brings them within it.
4. **Which places may a double major take?** A student has at most one major, so the records office chooses which counts.

## Rules that must always hold
1. Nobody is let into a section that would then be over its capacity.
2. Nobody is given a place that's reserved for another major.
3. I never gain a time clash, and no change leaves me over my credit limit.
4. I lose a class only if I offered to drop it, and only at the moment that I get the one I asked for.
5. I get a lecture and its required lab together, or neither.
6. An open place never goes to someone ranked behind me if I could have taken it.
7. I'm never left waiting for a place that I could take, and the reason that I'm given is true.
