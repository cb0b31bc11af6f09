# Notes

## Open questions about the spec
None.

## Rules that must always hold
Unless it says otherwise, each rule is about every bus: plain or strict, grounded or not, and floating high or not.

1. No two neighboring wires ever switch in opposite directions from one word to the next, whatever the words are. That includes the check wires and the edges of groups.
2. I get back the words that I sent, even if any one wire of each frame was wrong, and I'm told which wire it was. On a strict bus I can also name a broken wire, and that still holds of the other wires, whatever the broken one does.
3. A frame that no single wrong wire explains is never passed off as a word. If I name a broken wire, that covers the other wires alone.
4. No supported grouping that fits my table budget needs fewer wires than the one I'm given.
5. A layout never goes over my wire budget or my table budget, and I'm only refused when no layout fits both, or my word has more than 1,048,576 bits.
6. The switching counts are what someone watching each wire would count.
7. The same request always gives the same layout and the same frames, in every version and for every width up to the cap, so the two ends of a cable can plan apart. A request is the kind, the width, the table budget, and whether the bus is grounded or floats high, which it only does if I ask.
8. Whatever three numbers I give, I get a layout or a refusal, at no more cost than the widest allowed word takes.
9. If a refusal names a table budget as enough, planning again with it succeeds, and with one byte less it's refused. If it says that none is enough, none is.
10. A strict bus has the groups and table of the plain bus of that width and table budget, and exactly two more wires.
11. On a strict bus with no broken wire named, two wrong wires are never read as a word.
12. A strict bus never reads a dead cable as a word, at any width, with or without a broken wire named. A dead cable is all low or all high or, on a bus that floats high, high but for its shields.
13. On a grounded bus, every shield is low in every frame that's encoded. A bus that floats high is a grounded strict one.

## Other rules
- The table budget counts the lookup table alone. It doesn't count the wiring: where each group lies, which wires each check covers, and which wire each outcome of the checks blames.
- The supported groupings are any mix of the sizes of group. Of the layouts with the fewest wires, one with the smallest table is chosen. Further ties go to the fewest wires before the checks, then the fewest code wires, and then the smallest groups first. So groups lie in rising order of size.
- A wrong shield counts as a wrong wire on every bus. One is reported as a repair. One with a second wrong wire makes the frame beyond repair, even if the data is intact, since that's how a burst across neighbors shows up.
- On a plain bus of 8, 32 or 64 bits, 14 to 19% of frames with two wrong wires are read as another word, and 16 to 23% if the two are neighbors. A dead cable that it reads as a word may come with no repair.
- Refusals of a plan come in this order: no bits, more bits than wires, too many bits, no table that fits, and too few wires.
- A plan with more data bits than wires is refused without a search, so that refusal doesn't say how many wires would do.
- If no table budget would do, a refusal's text ends with "; no table budget would be enough". A plan that succeeds does no work to find such a budget.
- A negative number that's named as a broken wire is refused as `no_such_wire`.
- Asking twice that a bus be grounded, or that it float high, changes nothing.
