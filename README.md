# partners

`partners` is a command for the coordinator of a trade school. It puts up to 64 apprentices into
workshop crews for each week of a term, so that each of them works with as many classmates as
possible. It keeps to her crew sizes, required stations, absences, closures and pairs to keep apart.
If someone leaves, it can replan the rest of the term.

## Planning a term

First describe the term in a text file. This one is examples/autumn.txt:

    # A four-week term for twelve apprentices.
    weeks: 4
    apprentices: Ada, Ben, Cho, Dev, Eve, Finn
    apprentices: Gus, Hana, Ivo, Jo, Kai, Lena

    workshop Welding: 3, 3   # two crews of up to three
    workshop Joinery: 3
    workshop Wiring: 3

    required Welding: everyone
    required Wiring, weeks 1-2: Ada, Kai
    absent Finn: 2
    apart: Ben, Gus

Then build the program, and give it that file. Run these from the project's top folder:

    stet release -o out/partners
    out/partners plan examples/autumn.txt > plan.txt

The file plan.txt now has each week's crews, and a summary that would list any pairs who meet more
than once:

    Week 1
      Welding, crew 1: Dev, Eve, Kai
      Welding, crew 2: Ada, Ivo, Lena
      Joinery: Ben, Cho, Finn
      Wiring: Gus, Hana, Jo

    Week 2
      Welding, crew 1: Ben, Ivo, Jo
      Welding, crew 2: Dev, Hana
      Joinery: Eve, Gus, Lena
      Wiring: Ada, Cho, Kai
      # Away: Finn

    Week 3
      Welding, crew 1: Eve, Finn, Ivo
      Welding, crew 2: Cho, Jo, Lena
      Joinery: Ben, Hana, Kai
      Wiring: Ada, Dev, Gus

    Week 4
      Welding, crew 1: Gus, Ivo, Kai
      Welding, crew 2: Ben, Dev, Lena
      Joinery: Cho, Eve, Hana
      Wiring: Ada, Finn, Jo

    Summary
      Pairs who work together: 46 of 66
      Classmates each works with: 6 to 8 of 11
      Repeated pairings: 0

The same input always gives the same plan, and you can ask for another with `--seed 2`. If the
program finds no plan that keeps your rules, it prints none, and tells you why.

## The term file

Lines can come in any order, and `#` starts a comment. Every term needs the first three kinds. A
workshop that someone is required to work in is called a *station*.

| Line | Meaning |
|-|-|
| `weeks: 10` | The length of the term, which can be up to 520 |
| `apprentices: Ada, Ben, Cho Li` | The class, on as many lines as you like |
| `workshop Welding: 4, 3` | A workshop with two crews, of up to 4 and up to 3 |
| `required Welding: Ada, Ben` | Each works there at least once. You can also write `everyone`, or `everyone except Ada, Ben` |
| `required Welding, weeks 1-4: Ada` | The same, within those weeks, or with `week 3` in just that one |
| `absent Ada: 3, 5-6` | Weeks away. Someone who joins late is absent for the weeks before |
| `leaves Ada: after week 4` | Away from then on, and let off any station whose weeks run later |
| `apart: Ada, Ben` | They never share a crew. With more names, no two of them do |
| `closed Welding: 3, 5-6` | Weeks in which none of the workshop's crews runs. It can't name a single crew |

Apprentices only meet those in their own crew. A week that's planned with a closure says so,
after its crews:

    Week 3
      Joinery: Ada, Ben
      # Closed: Welding, Wiring
      # Away: Cho

When you replan, that line is only a comment.

## Which plan is better

Plans that keep the rules are ranked like this:
1. The better plan has more pairs who work together over the whole term, past included. Each crew of
   one counts as four pairs lost.
2. If two plans tie on that, the better one has the lighter repeats. A pair's second meeting weighs
   1, their third weighs 2, and so on.

So no number of repeats outweighs one new pair, and nobody is left alone just to save repeats.

## Replanning

Change the term file, and say which week to start from. Keep a leaver on the list of apprentices.

    cp examples/autumn.txt term.txt
    echo 'leaves Dev: after week 2' >> term.txt
    out/partners replan term.txt plan.txt --from 3 > new-plan.txt

Send the output to a new file, since `> plan.txt` would empty the old plan before it's read, and
`>> plan.txt` would leave two plans in it. It's bad input if a week that the replan uses has its
heading twice, anywhere in the file. Those are the past weeks, and with `--keep` or `--moves`, the
posted ones.

Weeks 1 and 2 are printed just as they were, and their pairings and stations count. If they went
differently, edit them first. They have to agree with the term file on who was away, and each
crew has to be on one line. A crew with no number is taken to be crew 1.

The other weeks are planned afresh. If that finds no plan, the search starts again from their old
crews. So if those kept the rules, and someone has only left, there's always a new plan.

### Keeping the posted timetable

Planning afresh changes nearly everyone's crews. If people are planning around them, give one of
these two options:

| Option | What it wants |
|-|-|
| `--keep` | The fewest moves, even if that leaves someone alone. The ranking above breaks ties |
| `--moves N` | With at most N moves: the most pairs, with a crew of one as four lost, then the fewest moves, and then the lighter repeats |

The old plan's weeks from `--from` up to its summary are *posted*. A *move* is one apprentice, in
one posted week, put in another crew than their posted one, even in the same workshop. Someone who
is now away is just taken out, and someone with no posted crew is *added* to one. Weeks that the old
plan doesn't reach are planned as usual, and those beyond the term's end are ignored.

All the rules still hold, so a new `apart` line, a station that's still owed, a closure, or a crew
that has shrunk or gone can force moves. If no plan within N is found, the exit code is 1, and the
message gives the fewest moves found. The summary ends with who has to be told:

      Moves: 1
        Ada in week 2: from Welding, crew 2 to Joinery
        Finn in week 2: added to Welding

Posted weeks are read as strictly as past ones, and only `crew` and a number from 1 can follow a
workshop's comma. But they may break today's rules, and needn't agree with the term file on who is
away.

## Limits

The program searches for a good plan, and can't try them all.
- It may miss the best plan. A nearly full rotation, in which everyone needs every workshop and
  there's hardly a place to spare, still depends on the seed. For example, 48 apprentices in seven
  workshops of 7, for seven weeks, get from 817 to 889 pairs with seeds 1 to 4. So try a few seeds
  for such a term.
- It may find no plan for a very tightly ruled term, such as one with very many pairs kept apart. It
  then says "no plan was found", and gives its nearest miss. It only says "no plan is possible" when
  counting weeks or places shows that.
- For a hard term, `--keep` may miss the fewest moves, and `--moves` the most pairs. A higher limit
  can then give a worse plan than a lower one.

`--swaps N` sets how many swaps the search's main pass tries for each week, which is two million by
default. More of them take longer, but can find a plan or save moves in a tight term.

The time grows with the weeks. Forty weeks for 64 apprentices take about 0.7 seconds and 1.4 MB on a
processor with AVX-512, and three or four times as long with only AVX2. A full rotation with spare
places takes most of a second more, or longer for over 32 weeks. In a year for 64, `--keep` parts a
pair in about 0.1 seconds, and takes about a second if every week has to change. `--moves` takes up
to about three.

The exit code is 1 if there's no plan, 2 for bad input, 3 if output was lost, 141 if its reader
closed the pipe, and 102 if memory ran out.

## How it works

Each apprentice has one word with a bit for everyone they've met, and repeats are counted in further
layers of words. So a swap is scored with a few ANDs and bit counts, and millions can be tried.

To plan weeks afresh, the program deals people into crews and runs three searches in turn. The first
mends any broken rules. The second, which does most of the work, anneals the plan with swaps that
keep the rules. The third tries chains of swaps that break a rule and then mend it. `--keep` and
`--moves` use a fourth search, which starts from the posted crews. Whatever the searches find is
checked before it's printed. src/searches.stet has a map of them.

## What's proved, checked and tested

The proofs are about the term as it was read, and about runs that finish. They don't rule out a
panic. Nothing proves that a plan is the best by the ranking, or close to it.

**Checked on every run.** In each newly planned week, everyone present is in exactly one crew,
nobody who is away is in any, no crew is over its size, nobody is in a workshop that's closed, and
no pair marked apart shares a crew. Every required station whose weeks haven't all passed is done.
It's proved that the check accepts just the plans that keep these rules, and that no plan is printed
unless it has passed.

**Proved of what you read.**
- The term is read from the whole of the file that the command names.
- Nothing is planned for a term of over 520 weeks.
- The output is the past, then the new weeks, then the summary, and nothing else. The summary ends
  with the moves just if `--keep` or `--moves` was given.
- Each new week lists just the crews that were checked, with their workshops and their members'
  names, then just the workshops that are closed, in the term's order, and those who are away.
- The past that's printed is the old plan's file, byte for byte, up to its end, its summary or the
  first heading that's beyond it. The past that's counted comes from those same lines, with one
  crew for each crew's line. It has each person who was present in one crew, and nobody else in any.
- No past is read from a file that has the heading of one of its weeks twice.
- Every number in the summary, each repeat that it lists and each "Missed" line follows from the
  crews, past and new, however many weeks there are. No repeat or missed station is left out.
- If it says "no plan is possible", then no plan keeps the rules. In a replan, that means no plan
  with the same past.

**Proved of `--keep` and `--moves`,** for the posted weeks as they were read.
- The list has every move and addition, in order, and nothing else, and its count is exact.
- With `--keep`, nobody is moved who could simply go back to their posted crew without breaking a
  rule.
- With `--moves N`, no plan with more than N moves is printed.

**Proved of the searches.** It's only tested that the command gives each search your options, such
as the N of `--moves`, and prints the plan that the search found.

For `--keep` and `--moves`:
- If the rest of the term is all posted, and keeps the rules once those who are away are taken out,
  then `--keep` moves nobody.
- `--keep` finds a plan whenever a plain replan does.
- If `--keep`'s plan has at most N moves, then `--moves N` finds a plan too, and it's at least as
  good by `--moves`'s order.

For weeks that are planned afresh, the annealing makes several passes, and gives each plan a *cost*.
Its main pass uses a quick approximate cost, and the others use a *ranked* one.
- The ranked cost puts plans in exactly the order of the ranking above.
- The layered masks always give each pair's exact number of meetings, in all the weeks but the one
  that's being worked on.
- In the annealing, a swap's score is just what it would add to the whole plan's cost. That's also
  so when 64 are scored at once, in bytes. Those can't overflow so long as no try is allowed to add
  more than 30 to the cost, which is checked as the search runs.
- When the annealing tries several swaps together and takes them back, the crews are as they were.
- The annealing's plan ranks at least as high as the one that it started from, and as every pass's
  result. No pass's result costs more than its start, by that pass's own cost.
- The plan that the chains end with ranks at least as high as the one that they started from. That's
  checked on every call.
- A plan that's judged unbeatable, so that the search stops early, really is: no plan that keeps the
  rules ranks higher.
- When a plan is judged to have every pair, so that the search stops looking for more, no plan that
  keeps the rules has more, with a crew of one counted as four lost.

**Only tested.**
- Reading the term file's lines, including splitting a list and matching a name. Given those, it's
  proved that an `apart` group marks just its own pairs, that `everyone except` lets off just those
  who are named, that a group's station goes to just those of them who don't leave first, and that
  closing a workshop for a run of weeks closes just those, and undoes no other closure.
- In an old plan, telling a heading, a comment and a crew's line apart, reading a heading's
  number, finding the workshop and the people that a line names, and refusing a crew that's on two
  lines.
- Reading the posted weeks, and refusing a slip in them or a second copy of one.
- That a replan always succeeds if someone has only left, and that their leaving alone breaks no
  rule, so that `--keep` moves nobody.
- That `--keep` finds the fewest moves, and `--moves` the most pairs.
- The wording of the reasons for having no plan, including their weeks, and the exit codes.
- That the search finds a plan, and a good one: mending broken rules, which swaps it tries and
  accepts, and that those keep pairs apart and stations done. A swap that broke a rule would fail
  the check, and stop the program.

The tests run the whole command on written and generated terms, and a separate model checks the
printed text (src/commands/). Small terms are compared with trying every plan, and the annealing has
to give just the same plan as a plain version of it. The scripts in test/ run the built program on
terms of up to 64 apprentices and 520 weeks. They check its plans against the rules, and against
plans that are known to be good, and those in slow/ try more seeds and shapes.

`stet prove --thorough` proves the claims, and `stet prove --list-claims` lists them.
`stet test --thorough --scripts` runs all of the tests but those in slow/.
