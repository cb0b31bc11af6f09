# Notes

## Open questions about the spec
None.

## Rules that must always hold
1. No two neighboring wires ever switch in opposite directions from one word to the next, whatever the words are. That includes the check wires and the edges of groups.
2. I get back the words that I sent, even if any one wire of each frame was wrong, and I'm told which wire it was.
3. A frame that no single wrong wire explains is never passed off as a word. If I name a broken wire, that covers the other wires alone.
4. No supported grouping that fits my table budget needs fewer wires than the one I'm given.
5. A layout never goes over my wire budget or my table budget, and I'm only refused when no layout fits both, or my word has more than 1,048,576 bits.
6. The switching counts are what someone watching each wire would count.
7. The same kind, width and table budget always give the same layout and the same frames, in every version and for every width up to the cap, so the two ends of a cable can plan apart. The same goes for a grounded bus and for one that floats high, which both ends have to ask for.
8. Whatever three numbers I give, I get a layout or a refusal, at no more cost than the widest allowed word takes.
9. If a refusal names a table budget as enough, planning again with it succeeds, and with one byte less it's refused. If it says that none is enough, none is.
10. A strict bus has the groups and table of the plain bus of that width and table budget, and exactly two more wires. Every rule above holds for it.
11. On a strict bus with no broken wire named, two wrong wires are never read as a word.
12. With a broken wire named, I get back the words that I sent, whatever that wire does, even if one other wire of each frame is wrong.
13. A strict bus never reads a dead cable as a word, at any width, with or without a broken wire named.
14. On a grounded bus, every shield is low in every frame that's encoded. Every rule above holds for it.
15. A bus is only grounded if I ask. One that isn't keeps its layout, frames, answers and speed.
16. A bus that floats high never reads a cable as a word if it's all low, all high, or high but for its shields, with or without a broken wire named. Every rule for a grounded strict bus holds for it.
17. A bus only floats high if I ask. One that doesn't keeps its layout, frames and answers.

## Other rules
- The table budget is in bytes, and counts the lookup table alone. It doesn't count the wiring: where each group lies, which wires each check covers, and which wire each outcome of the checks blames.
- The supported groupings are any mix of groups of 1 to 16 bits.
- On a plain bus, two or more wrong wires can be read as another word, unnoticed. At 8, 32 and 64 bits, that's 14 to 19% of frames with two wrong wires, and 16 to 23% if the two are neighbors. That's an accepted limit, since refusing them would change the frames.
- So is reading a dead cable as a word, and a plain bus never calls a frame dead. Whether it gives a word for a cable that's all low or all high depends on its layout, and it may report no repair.
- On a strict bus, three wrong wires can be read as another word, and so can two besides a named broken wire.
- A frame is dead if all its wires are at one level, leaving out a named broken wire. On a bus that floats high, so is one whose shields are low and whose other wires are high. With none named, a frame one wire from dead is lost too, but isn't called dead.
- A named broken wire is never listed as a repair, and its level is ignored. It may be a check or a shield.
- Naming a broken wire is refused on a plain bus, and then if the cable has no such wire, which includes a negative number. Both come before any refusal of the stream.
- A strict bus takes at most about twice as long as a plain one, on the same words and faults, whichever wires are wrong or named as broken.
- Of the layouts with the fewest wires, one with the smallest table is chosen. Further ties go to the fewest wires before the checks, then the fewest code wires, and then the smallest groups first. So groups lie in rising order of size.
- A wrong shield counts as a wrong wire. One is reported as a repair. One with a second wrong wire makes the frame beyond repair, even if the data is intact, since that's how a burst across neighbors shows up.
- A word or frame with a bit set beyond its width is refused, and never trimmed. So is a stream that ends partway through one.
- Refusals come in this order: no bits, more bits than wires, too many bits, no table that fits, and too few wires.
- A plan with more data bits than wires is refused without a search, so that refusal doesn't say how many wires would do.
- A refusal as `needs_table_bytes` or `needs_wires` also gives the least table budget that would be accepted with the same kind, width and wire budget, or none. Its text ends with "; a table budget of 32 bytes would be enough" or "; no table budget would be enough". It may take as long as a plan with the largest table budget, but a plan that succeeds does no work for it.
- Grounding is asked of a bus that's already planned, so the budgets are judged first, and a refusal's table budget says nothing about grounding. Grounding a bus twice changes nothing, even if it floats high. Nor does asking twice that it float high.
- A grounded bus has the wires, groups, table and diagram of the one that isn't, and its groups' wires are at the same levels. Its checks may rest at other levels. A shield that arrives high is a wrong wire like any other.
- A strict bus is refused grounding where it couldn't then keep rules 12 and 13. README.md lists those.
- Every strict bus whose table has 8 bytes or less refuses to float high, even the ones that could keep the rules, so that a user can tell which will. It's the table's size that counts, and not its budget.
- A grounded plain bus loses a frame whose wires are all low, except on the layouts where a strict one can't be grounded.
- Encoding, mending, simulating a fault and counting take no longer on a grounded bus, with the same wires wrong. A frame that's all low has no wrong shield to give it away there, so it may take up to twice as long.
