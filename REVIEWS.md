# Reviews

## 2027-01-08, at e71b9d9

### What was tried
- 3,600 small terms with closures, stations, absences and pairs apart were replanned plainly, with
  `--keep` and with `--moves`, and compared with trying every plan. Both options always found the
  best. A plain replan missed it five times, each in a term with several pairs apart (see the bug).
- 540 terms of up to 64 apprentices and 70 weeks were built around a hidden plan, and replanned after
  a leaver and after closures. A separate model found no broken rule, changed past, wrong count or
  panic. In 160 more, `--keep` was checked against every way to rehouse a closed workshop's crew.
- 470 classes of 6 to 16 were planned with six seeds each, to look for plans that fall far short.
- Tight rotations with closures, 200 workshops and 520 weeks were timed.
- By hand: odd `closed` lines, a week with everything closed, byte-order marks, CR LF, huge numbers,
  old plans that were empty, cut short or piped in, and a full disk.

### Bug: with two crews and someone kept from two classmates, an easy term gets a far worse plan
README.md and NOTES.md (rule 9) allow a miss for a hard term. These terms aren't hard: each has only
a few plans for a week. The program exits with 0, and gives no warning.

**Twelve pairs are lost.** Run `plan`, with the default options, on this:

    weeks: 4
    apprentices: Ada, Ben, Cho, Dev, Eve, Finn, Gus, Hana, Ivo, Jo
    workshop Welding: 9
    workshop Joinery: 2
    apart: Ada, Ben
    apart: Ada, Cho
    apart: Cho, Dev

- The right answer has 41 of 45 pairs. Ada and Dev take Joinery in two weeks, and Ben and Cho in the
  other two, so that everyone works with at least seven classmates. `--seed 2` prints such a plan.
- The program prints the same week four times, with Ada and Dev in Joinery. That's 29 pairs, and Ada
  and Dev never meet anyone else. `--swaps 200000000` gives 29 too, as do 16 of the seeds 1 to 40.

**Someone is left alone for no reason.**

    weeks: 1
    apprentices: Ada, Ben, Cho, Dev
    workshop Welding: 4
    workshop Joinery: 2
    apart: Ada, Ben
    apart: Ada, Dev
    required Welding: Cho

- Only two plans keep the rules. The right one is `Welding: Ada, Cho` and `Joinery: Ben, Dev`, which
  counts as 2 pairs.
- The program prints `Welding: Ben, Cho, Dev` and `Joinery: Ada`, which counts as 3 - 4 = -1. The
  seeds 1 to 20 all do the same, and so does `--swaps 200000000`.

**A closure can bring it about,** by leaving two crews open.

    weeks: 2
    apprentices: Ada, Ben, Cho, Dev, Eve, Finn, Gus
    workshop Welding: 5
    workshop Joinery: 2
    workshop Wiring: 5
    closed Welding: 2
    closed Wiring: 1
    apart: Ben, Finn
    apart: Ben, Gus
    apart: Cho, Gus

- The right answer has 17 of 21 pairs, as `--seed 5` finds. The program prints 11.

### For the owner to decide
These look deliberate, or fall in a gap that the notes name, but could hurt a user.
1. **`--keep` says "Moves: 0" when the old plan has lost weeks.** If the file is cut short at the end
   of a week, or has been emptied by `> plan.txt` and `--from` is 1, the missing weeks are planned
   afresh. Nothing says so, and the coordinator may conclude that nobody has to be told. Should the
   summary name the weeks that weren't posted?
2. **A station counts though its workshop was closed.** With `required Welding: everyone`,
   `closed Welding: 1-2` and a past week 1 that still has Ada and Ben in Welding, `--from 2` credits
   both, and says nothing. A coordinator who records a closure afterwards, and forgets to edit the
   past, has apprentices who never get the station. Should that give a warning?
3. **A `#` in a list drops the rest of it.** `apprentices: Eve #2, Finn` adds only "Eve", and Finn is
   in no crew. NOTES.md says that a name can't have a `#`, but it's read as a comment, not refused.
4. **A past crew can be on two lines if its number is spelled in two ways.** `Welding, crew 2: Ada,
   Ben` and `Welding, crew 02: Cho, Dev` count as two crews in a past week, so four meetings may be
   missed. The same lines are refused in a posted week. A past week takes any words after the comma,
   so `Welding, Joinery: Ada, Ben` is accepted too, as Welding alone.
5. **It's slow to give up when closures leave two stations the same single week.** Say that Ada needs
   two workshops in weeks 20-21, and both are closed in week 20. For 64 apprentices, a year's plan
   takes 8 seconds and its replan 14, and 520 weeks take 72 and 146. The message then suggests more
   `--swaps`, which can't help, and doesn't mention the closures.

## 2027-01-08, second review, at 2eb2635
The code is the same as in the first review. This one looked at ordinary terms that are too large
for trying every plan, and found two more bugs.

### What was tried
- 496 terms of 6 to 30 apprentices, most with stations and spare places, were compared with a
  separate annealer. It did clearly better on 21, all of them full rotations (bug 1).
- 232 replans for classes of up to 64 were each run with several values of `--moves` (bug 2).
- 400 terms were built around a hidden plan, with crews of 0 to 25, over 64 crews, up to 90 weeks,
  overlapping stations and weeks with nobody there. Each was planned, and replanned in all three
  ways from a damaged copy of that plan. There was no broken rule, changed past, wrong count, refusal
  or panic, and `--keep` never made more moves than the damage. In four, a plain plan or replan had
  fewer pairs than the hidden one, at worst 30 for 37.
- 10,000 term files and old plans were garbled with odd Unicode, punctuation and repeated or lost
  lines. None gave a panic, and each plan that `plan` printed read back unchanged.
- Years for 64 were timed, with crews of 2 to 32 and repeating stations. The slowest run took 11
  seconds.
- By hand: two plans in one file, a week given twice, a link, a folder, UTF-16, a closed output, and
  extreme numbers for the options.

### Bug 1: a full rotation leaves people working alone, when nobody need be
A full rotation has everyone required in every workshop, with as many weeks as workshops. It goes
wrong when there are spare places. The program exits with 0, and gives no warning. This isn't the
first review's bug, since nobody is kept apart.

**Six apprentices who could all stay together.** Run `plan`, with the default options, on this:

    weeks: 4
    apprentices: Ada, Ben, Cho, Dev, Eve, Finn
    workshop Welding: 6
    workshop Joinery: 6
    workshop Wiring: 6
    workshop Plumbing: 6
    required Welding: everyone
    required Joinery: everyone
    required Wiring: everyone
    required Plumbing: everyone

- The right answer has all 15 pairs, and nobody alone. The class can simply take the four workshops
  together, one a week, so this isn't the "hard term" that NOTES.md (rule 9) allows for.
- The program prints 8 pairs and seven crews of one, which README.md's ranking counts as
  8 - 28 = -20. `--swaps 200000000` is no better. Each of the seeds 1 to 20 has four or more crews of
  one.

**Other sizes do the same.** Each workshop here has one crew. The last column is the other
annealer's plan, which was checked against the rules, and has nobody alone.

| Apprentices | Workshops and weeks | Crew size | Printed | Possible |
|-|-|-|-|-|
| 8 | 6 | 4 | 22 pairs, 19 crews of one | 28 pairs |
| 12 | 4 | 6 | 46 pairs, 2 crews of one | 58 pairs |
| 20 | 5 | 8 | 144 pairs, 1 crew of one | 182 pairs |
| 32 | 16 | 4 | 369 pairs, 69 crews of one | 393 pairs |

With a seventh week, the first of those gets all 28 pairs, and nobody is alone.

**Two leavers can bring it about.** Change the term above to have eight apprentices, by adding Gus and
Hana, and a size of 2 for each workshop. Plan it, add `leaves Ada: after week 1` and
`leaves Hana: after week 1`, and replan with `--from 2`.

- The right answer has 13 pairs and nobody alone, as `--moves 100` finds from the same files.
- The plain replan prints 10 pairs and six crews of one.
- In a year for 64, with four workshops of eight crews of 2, each required every four weeks, two
  leavers after week 2 give 88 crews of one. `--moves 500` has 2, and 38 more pairs.

### Bug 2: a generous `--moves` tears up the timetable, for pairs that a few moves would gain
Write this term with all of P1 to P32 listed, and save its `plan` as old.txt:

    weeks: 13
    apprentices: P1, P2, ..., P32
    workshop Welding: 4, 4, 4, 4, 4, 4, 4, 4

Add `absent P1: 2`, which costs one pair, and run `replan term.txt old.txt --from 2 --moves 500`.

- The right answer has all 496 pairs and at most 4 moves. `--moves 10` prints such a plan, and
  README.md says that among plans with the most pairs, `--moves` wants the fewest moves.
- The program prints the same 496 pairs with 245 moves, so all 32 apprentices have to be told, and
  not four. Nine of the seeds 1 to 10 make 225 moves or more. `--swaps 200000000` does find 4.
- README.md allows a miss for a hard term, but the program solves this one when the limit is lower.
- For 64 apprentices, 26 weeks, sixteen crews of 4, `absent P1: 4` and `--from 4`, `--moves 100` makes
  12 moves and `--moves 2000` makes 1,316. Both have all 2,016 pairs.
- Of 200 such terms, with about enough weeks for all to meet, 25 had a higher limit give over three
  times the moves and no more pairs. In 11, a higher limit gave fewer pairs.

### For the owner to decide
These follow the first review's five.

6. **Of two plans in one file, the older is used without a word.** After `replan ... >> plan.txt`,
   the next replan reads only up to the first summary. It prints and counts the replaced weeks as
   the past, and exits with 0, so long as they agree with the term file on who was away. Should a
   week's heading after the summary be refused?
7. **A corrected copy of the last past week is dropped.** If the old plan has Week 1, Week 2, another
   Week 2 and Week 3, then a plain `--from 3` counts the first Week 2 and ignores the second.
   `--keep` and `--from 4` both refuse that file. README.md says that the past ends at "the heading
   of the week to plan again", but any heading ends it there. Should a plain replan refuse it too?
8. **`--keep` drops the coordinator's comments from posted weeks,** even when nobody moves. A line
   such as `# Bring boots` under Week 3 is gone after `--from 2 --keep`. Should they be kept?
