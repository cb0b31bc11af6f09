# Notes

## Open questions about the spec
- **What does the table budget count?** The spec names a wire budget in one place and a table budget in another, so the caller gives both. The table budget is in bytes, and counts the codebook's lookup table, which grows with the largest group. It doesn't count the wiring (where each group lies, and which wires each check covers), which grows with the cable and is gates, not memory, in hardware.
- **Which groupings are supported?** Any split of the data bits into groups of 1 to 16 whole bits, in any mix. The spec asks for small codebooks, and each further bit would double the table.
- **What if two or more wires are wrong?** The spec promises nothing. A frame is refused unless it's within one wire of a frame that could have been sent. Several wrong wires can land that near to another frame, and then the wrong word comes out unnoticed. At 8, 32 and 64 bits, that's 14 to 19% of frames with two wrong wires, and 16 to 23% if the two are neighbors. One more check and its shield would refuse them all, but would change every frame, against rule 7.
- **Should a dead cable be refused?** It isn't always. With every wire low, an 8-bit bus with a table budget of 32 bytes or more gives a word. With every wire high, so do most buses with a table budget under 8 bytes, and at 64 bits no repair is reported. Refusing those frames would break rule 2, unless the frames changed.
- **Should a refusal name the table budget that would be enough?** It doesn't. For 32 bits on 64 wires, a budget of 1 byte is told that the smallest table needs 2, and a budget of 2 is told that it needs 75 wires. Neither says that 32 bytes would do. Saying so would take a search of the tables beyond the budget.

## Rules that must always hold
1. No two neighboring wires ever switch in opposite directions from one word to the next, whatever the words are. That includes the check wires and the edges of groups.
2. I get back the words that I sent, even if any one wire of each frame was wrong, and I'm told which wire it was.
3. A frame that no single wrong wire explains is never passed off as a word.
4. No supported grouping that fits my table budget needs fewer wires than the one I'm given.
5. A layout never goes over my wire budget or my table budget, and I'm only refused when no layout fits both, or my word has more than 1,048,576 bits.
6. The switching counts are what someone watching each wire would count.
7. The same width and table budget always give the same layout and the same frames, in every version, so the two ends of a cable can plan apart.
8. Whatever three numbers I give, I get a layout or a refusal, at no more cost than the widest allowed word takes.

## Other rules
- Of the layouts with the fewest wires, one with the smallest table is chosen. Further ties go to the fewest wires before the checks, then the fewest code wires, and then the smallest groups first. So groups lie in rising order of size.
- A wrong shield counts as a wrong wire. One is reported as a repair. One with a second wrong wire makes the frame beyond repair, even if the data is intact, since that's how a burst across neighbors shows up.
- A word or frame with a bit set beyond its width is refused, and never trimmed. So is a stream that ends partway through one.
- Refusals come in this order: no bits, more bits than wires, too many bits, no table that fits, and too few wires.
- A plan with more data bits than wires is refused without a search, so that refusal doesn't say how many wires would do.
