# Reviews

## 2027-01-09, after grounded shields (b95dcee)
I found one bug, where grounding meets the strict bus's rule on dead cables.

### Bug: with its shields tied to ground, a strict bus can read an unplugged cable as a word
If the receiver's wires float high, an unplugged cable arrives with every wire high but the shields, since those are tied to ground.

| Bus | Frame given to `mend` | What it returned |
|-|-|-|
| `plan(8, 22, 32, :strict).grounded()` | 0x2a_afef | The word 163, and a repair of wire 0 |
| `plan(32, 64, 12_288, :strict).grounded()` | 0x2aaa_ffff_bfff_effd | The word 0xa17a17af, and a repair of wire 2 |
| `plan(3, 13, 2, :strict).grounded()` | 0x1555 | The word 7, and no repair |

**The right answer** is that an unplugged cable is never read as a word, as on the same buses ungrounded ("frame 0 is dead: every wire is high"). That's NOTES.md's rule 13, which rule 14 extends to grounded buses. The owner asked for the strict bus with "An unplugged 8-bit cable reads as the word 207. I'll pay two wires to end that", and for the grounded one so as to tie its shields to ground.

It happens on 129 of the 813 grounded strict layouts of up to 130 bits, including 64 bits with a table budget of 12,288, and on 327 of the 813 for at least one choice of broken wire. The ticket's (32, 64, 256) isn't affected. A cable that's all low is always caught.

No claim is false. NOTES.md calls a frame dead only if *all* its wires are at one level, so this frame is outside the letter of the rule, but a cable whose shields are tied to ground can never be all high. The owner may need a say, since rule 2 requires these answers of today's frames, and rule 7 says that frames never change.

### Known gaps that could hurt a user, for the owner to decide
1. **Grounding only one end of a plain bus can give wrong words, reported as good repairs.** Encode 0x2c on `plan(8, 20, 32)` and mend it on the grounded bus: it gives 0x94, and a repair of wire 10. Half of the 256 words come out wrong, and the rest are lost. That bus's shields are low already, so a user could think that grounding changes nothing. I saw wrong words on 52 of the 819 plain layouts of up to 130 bits, and on no strict one. Ends with different table budgets can do it on either kind: for 32 bits with 4,096 and 12,288 bytes, 32 of 5,000 words came out wrong on a plain bus, and 13 on a strict one.
2. **Too many wrong wires are often read as another word.** On ten layouts of 8 to 4,096 bits, that was 12 to 21% of frames with two on a plain bus, 6 to 11% with three on a strict one, and 10 to 21% with two besides a named broken wire.
3. **A plain bus can read a dead cable as a word.** An all-low frame gives 207 on `plan(8, 20, 32)`, and 1024 on `plan(11, 31, 2).grounded()`.
4. **Some strict buses can't be grounded** (NOTES.md's open question), and a refusal can point to one. `plan(11, 31, 1, :strict)` says that 2 bytes would be enough, and `grounded` then refuses that bus.
5. **An all-low frame takes up to 1.8 times as long on a grounded bus** (12 ns against 7 at 32 bits), though the ticket says "no longer". No other case in bench/grounded.stet stood out.

### What I tried
I added the package to a separate program, and compared the built code with a model in Python. All of this agreed:
- **Coding:** 4,038 buses of 1 to 2,036 bits, of both kinds, grounded and not. Frames were rebuilt from README.md's description, and each wire was made wrong in turn. I also compared the switching counts, and tried pairs of wrong wires, broken wires and dead frames.
- **Small buses:** every possible frame on 40 buses of up to 19 wires, against brute force, with and without a broken wire on the strict ones.
- **Planning:** every width of up to 400 bits with every size of table, at the exact wire budget and one less, against a separate search. That included each refusal's text.
- **Edges:** the least and greatest Ints as budgets, empty, cut and too-wide streams, and grounded round trips at 1,048,576 bits. The widest plan took about 1.2 s.
- **README.md:** its three examples, the demo, its table of wires and the three benchmarks.

## 2027-01-09, a second look (b3ec662)
I looked where the review above didn't. I found no new answer that the rules forbid, and one small bug in speed. The code hasn't changed, so the bug above is still open. The first gap below could hurt a user more than this one.

### Bug: a wide strict bus can take over three times as long as a plain one
Plan both kinds with a table budget of 12,288, and encode the same random words. In every frame, flip the first check and the shield before it, which are wires 768 and 769 at 512 bits. Time `mend_lossy` on the plain bus against `mend_lossy_around` on the strict one, with that shield named as broken. That's how bench/strict.stet compares them, but it never makes a check wrong.

| Data bits | Plain, in ns a word | Strict | Ratio, over two runs |
|-:|-:|-:|-|
| 64 | 9 | 22 | 2.4 to 2.6 |
| 256 | 24 | 85 | 2.9 to 3.5 |
| 512 | 45 | 159 | 3.1 to 3.5 |
| 2,048 | 176 | 645 | 3.4 to 3.7 |

**The right answer** is "at most about twice as long as a plain one, on the same words and faults", which NOTES.md takes from the owner's ticket, and README.md repeats. Flipping the first two checks and naming the first takes 2.3 to 3.2 times as long, from 512 bits up to the widest word with a table budget of 256 or more. The strict bus does recover these words, and the plain one doesn't. If the second wrong wire is picked at random, the ratio was at most 2.2.

### Known gaps that could hurt a user, for the owner to decide
1. **Grounding takes away most of a strict bus's protection against a partly unplugged cable.** Take `plan(32, 64, 1024, :strict)`, and let some wires at one edge read low, as README.md advises for unplugged wires. These are the shares of 5,000 random words that came out as *another word*:

   | Wires that read low | Not grounded | Grounded |
   |-|-:|-:|
   | 0 to 7 | 0% | 34% |
   | 47 to 62 | 0% | 20% |

   With wires 47 to 62 low, the grounded frame for 0xcafef00d arrives as 0x2e06_081a_a00a, and `mend` gives 0x82fef2ad and a repair of wire 14. At 64 bits with 12,288 bytes, the first 8 wires give 2% against 23%, and the last 16 give 0% against 20%. On the plain 32-bit bus, the first 8 give 3% against 59%. A cable that's off by two pins shows it too: 40 of the 256 words come out wrong on the grounded `plan(8, 22, 32, :strict)`, and none if it isn't grounded. README.md allows this, since three or more wires are wrong, but it doesn't say that grounding makes it so much likelier.
2. **With a broken wire named, a dead cable with one more wire high can be read as a word.** On that grounded bus, `mend_around([0x8], broken_wire: 1)` gives 0xbc5e2f0d and a repair of wire 50. There's such a frame for 32 of its 63 choices of broken wire, and for none on the bus that isn't grounded. The rule on frames one wire from dead leaves out named wires.
3. **NOTES.md's list of the plain buses that read a dead cable as a word misses two,** of the 819 layouts of up to 130 bits. `plan(3, 10, 8)` reads all low as 5, and `plan(9, 23, 8)` reads all high as 487.

### What I tried
All of this was right:
- **Wide plans:** 13,542 plans of up to 1,048,576 bits, against a separate search, down to the table and the order of the groups. They include every width over 400 bits at which saving a check beats or ties the shortest span. The widest plan took at most 1.9 s and 78 MB.
- **Other builds:** 53,098 frames on 604 buses, with up to three wrong wires, broken wires and dead frames mixed in one stream, and lengths on both sides of a block of 64. A release, `--dev`, `--min`, `--no-avx512`, JavaScript and Wasm all gave the same frames, counts and verdicts.
- **As a dependency:** `stet prove`, `stet prove deps` and `stet release` pass in a program that adds the package, and eight tasks can share a bus.
- **Mismatched kinds:** a plain end and a strict one gave no wrong word, on four layouts. Nor did a reversed or inverted strict cable, or one that's off by one pin.
- **Speed:** 16 kinds of fault or call, at eight widths up to the cap and three table budgets, on both kinds of bus, grounded and not. Only the bug above and the known cost of an all-low frame stood out.
