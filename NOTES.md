# Notes

## Open questions about the spec
None.

## Rules that must always hold
1. Every apprentice who is present is in exactly one crew each week, and nobody who is away is in any.
2. No workshop is over capacity, and nobody is planned into one for a week in which it's closed.
3. Pairs marked apart never share a crew.
4. Every apprentice works at each of their required stations in at least one of its weeks, unless
   they leave first, or its weeks had all passed before a replan, which then lists it as "Missed".
   Nothing else lets anyone off, not even a closure, since that's the coordinator's decision. A
   station that still has weeks to run, but can no longer be done, means that there's no plan.
5. Replanning leaves past weeks untouched, even if they break today's rules. Their pairings and
   stations count, and they're given no `# Closed` line that they didn't have.
6. Pairings are counted exactly, in past weeks and in new ones.
7. If no plan is found that keeps these rules, none is printed, and the coordinator is told why. A
   reason or a nearest miss gives the weeks from the first to the last that remain for the stations
   that it speaks of, and counts only those.
8. A term of over 520 weeks is refused before any planning.
9. Plans are judged by README.md's ranking, so a plan never gives up a new pair, or leaves someone
   alone, for the sake of fewer repeats. With `--keep` or `--moves`, the moves count too, as
   README.md says. The search may miss the best plan for a hard term, but never breaks a rule above.
10. `--keep` finds a plan whenever a plain replan does, and moves nobody who could simply go back to
    their posted crew without breaking a rule. If people have only left, and the posted plan kept
    the rules, nobody moves.
11. With `--moves N`, no plan with more than N moves is ever printed. If `--keep`'s plan is within N,
    the answer is at least as good.
12. The list of moves gives every move and addition, and nothing else, and its count is exact. An
    addition can be to any crew, and is never counted as a move.
13. A replan never chooses between two copies of a week that it uses.

## Other rules that a user would notice
- A workshop may have nobody in it, even if it's a required station. Empty crews aren't printed, but
  a workshop that a `closed` line shuts is listed as closed even if it would have been empty anyway.
  Leavers are listed among those who are away.
- The summary covers the whole term, and everyone on the list, including leavers and pairs kept
  apart. "Repeated pairings" counts every meeting after a pair's first.
- Parting a pair costs `--keep` four moves, and not two, if their one shared week was the only visit
  to a station for both, in a workshop with one crew.
- `--from` may be one more than the last week, which plans nothing and counts the plan afresh.
- A workshop that closes for good stays in the term file, with a size of 0 or a `closed` line, so
  that past weeks can still name it.
- An old plan's past and posted weeks are headed exactly `Week 1`, `Week 2` and so on, in order. The
  past ends at the next heading of any kind. Posted weeks end at a heading that follows the term's
  last week and has a higher number. What follows is only searched for second copies, which are
  reported before any other slip. A second copy's heading is `Week` and the number, with nothing
  after it but a comment, so `Week 02` is one, and `Week 2 again` isn't.
- In an old plan, `crew 2` and `Crew2` are the same crew, and a comma with nothing after it is
  crew 1. In a posted week, `crew 02` is crew 2 as well. In a past week it's another crew, since any
  words can follow the comma there.
- Only the past keeps its comments. Posted weeks are printed afresh, even if nobody moves.
- Names match whatever their case. They can't have a comma, a colon, a `#` or a control character,
  and no apprentice can be called "everyone".
- Lines end with LF or CR LF. Any other line break inside a line is refused, even in a comment.
- A number in the term file, or a posted crew's, can be up to 2^56. Only memory limits the number of
  workshops.
