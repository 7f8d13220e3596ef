# Reviews

## 2027-01-08, at e71b9d9

### What was tried
- 3,600 small terms with closures, stations, absences and pairs apart were replanned plainly, with
  `--keep` and with `--moves`, and compared with trying every plan. Both options always found the
  best. A plain replan missed it five times, each in a term with several pairs apart (see the bug).
- 540 terms of up to 64 apprentices and 70 weeks were built around a hidden plan, and replanned after
  a leaver and after closures. A separate model found no broken rule, changed past, wrong count or
  panic. In 160 more, `--keep` was checked against every way to rehouse a closed workshop's crew.
- 470 classes of 6 to 16 were planned with six seeds each, to look for plans that fall far short.
- Tight rotations with closures, 200 workshops and 520 weeks were timed.
- By hand: odd `closed` lines, a week with everything closed, byte-order marks, CR LF, huge numbers,
  old plans that were empty, cut short or piped in, and a full disk.

### Bug: with two crews and someone kept from two classmates, an easy term gets a far worse plan
README.md and NOTES.md (rule 9) allow a miss for a hard term. These terms aren't hard: each has only
a few plans for a week. The program exits with 0, and gives no warning.

**Twelve pairs are lost.** Run `plan`, with the default options, on this:

    weeks: 4
    apprentices: Ada, Ben, Cho, Dev, Eve, Finn, Gus, Hana, Ivo, Jo
    workshop Welding: 9
    workshop Joinery: 2
    apart: Ada, Ben
    apart: Ada, Cho
    apart: Cho, Dev

- The right answer has 41 of 45 pairs. Ada and Dev take Joinery in two weeks, and Ben and Cho in the
  other two, so that everyone works with at least seven classmates. `--seed 2` prints such a plan.
- The program prints the same week four times, with Ada and Dev in Joinery. That's 29 pairs, and Ada
  and Dev never meet anyone else. `--swaps 200000000` gives 29 too, as do 16 of the seeds 1 to 40.

**Someone is left alone for no reason.**

    weeks: 1
    apprentices: Ada, Ben, Cho, Dev
    workshop Welding: 4
    workshop Joinery: 2
    apart: Ada, Ben
    apart: Ada, Dev
    required Welding: Cho

- Only two plans keep the rules. The right one is `Welding: Ada, Cho` and `Joinery: Ben, Dev`, which
  counts as 2 pairs.
- The program prints `Welding: Ben, Cho, Dev` and `Joinery: Ada`, which counts as 3 - 4 = -1. The
  seeds 1 to 20 all do the same, and so does `--swaps 200000000`.

**A closure can bring it about,** by leaving two crews open.

    weeks: 2
    apprentices: Ada, Ben, Cho, Dev, Eve, Finn, Gus
    workshop Welding: 5
    workshop Joinery: 2
    workshop Wiring: 5
    closed Welding: 2
    closed Wiring: 1
    apart: Ben, Finn
    apart: Ben, Gus
    apart: Cho, Gus

- The right answer has 17 of 21 pairs, as `--seed 5` finds. The program prints 11.

### For the owner to decide
These look deliberate, or fall in a gap that the notes name, but could hurt a user.
1. **`--keep` says "Moves: 0" when the old plan has lost weeks.** If the file is cut short at the end
   of a week, or has been emptied by `> plan.txt` and `--from` is 1, the missing weeks are planned
   afresh. Nothing says so, and the coordinator may conclude that nobody has to be told. Should the
   summary name the weeks that weren't posted?
2. **A station counts though its workshop was closed.** With `required Welding: everyone`,
   `closed Welding: 1-2` and a past week 1 that still has Ada and Ben in Welding, `--from 2` credits
   both, and says nothing. A coordinator who records a closure afterwards, and forgets to edit the
   past, has apprentices who never get the station. Should that give a warning?
3. **A `#` in a list drops the rest of it.** `apprentices: Eve #2, Finn` adds only "Eve", and Finn is
   in no crew. NOTES.md says that a name can't have a `#`, but it's read as a comment, not refused.
4. **A past crew can be on two lines if its number is spelled in two ways.** `Welding, crew 2: Ada,
   Ben` and `Welding, crew 02: Cho, Dev` count as two crews in a past week, so four meetings may be
   missed. The same lines are refused in a posted week. A past week takes any words after the comma,
   so `Welding, Joinery: Ada, Ben` is accepted too, as Welding alone.
5. **It's slow to give up when closures leave two stations the same single week.** Say that Ada needs
   two workshops in weeks 20-21, and both are closed in week 20. For 64 apprentices, a year's plan
   takes 8 seconds and its replan 14, and 520 weeks take 72 and 146. The message then suggests more
   `--swaps`, which can't help, and doesn't mention the closures.
