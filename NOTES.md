# Notes

## Open questions about the spec
None.

## Rules that must always hold
1. Every apprentice who is present is in exactly one crew each week, and nobody who is away is in any.
2. No workshop is over capacity.
3. Pairs marked apart never share a crew.
4. Every apprentice gets their required stations, unless they leave first or the time for one has
   already passed.
5. Replanning leaves past weeks untouched.
6. Pairings are counted exactly, in past weeks and in new ones.
7. If no plan is found that keeps these rules, none is printed, and the coordinator is told why.
8. A term of over 520 weeks is refused before any planning.
9. A plan never gives up a new pair, or leaves someone alone, for the sake of fewer repeats. Plans
   are judged by README.md's ranking, though the search may miss the best one for a hard term.
   Gaining pairs never breaks a rule above. With `--keep` or `--moves`, the moves count too, as
   README.md says, and `--keep` leaves someone alone rather than make a move.
10. With `--keep`, nobody is moved who could simply go back to their posted crew without breaking a
    rule. If people have only left, and the posted plan kept the rules, nobody moves.
11. `--keep` finds a plan whenever a plain replan does.
12. With `--moves N`, no plan with more than N moves is ever printed. If `--keep`'s plan is within N,
    the answer is at least as good.
13. The list of moves gives every move and addition, and nothing else, and its count is exact.
14. Nobody is ever planned into a workshop for a week in which it's closed.
15. A replan never chooses between two copies of a week that it uses.

## Other rules that a user would notice
- A required station is a workshop that an apprentice has to work in at least once, either in the
  whole term or in a given run of weeks. It doesn't mean that the workshop has to be staffed.
- A workshop has room for one or more crews, each with its own size. Apprentices meet only those in
  their own crew. A size is a maximum, so a crew may be smaller, or empty.
- A past that breaks today's rules is kept, since a pair may have been marked apart, or a workshop
  made smaller or closed, after those weeks happened. Its pairings and stations count, and it's
  given no `# Closed` line that it didn't have.
- A station that still has weeks to run, but can no longer be done, stops a replan. Letting someone
  off is the coordinator's decision.
- A closure lets nobody off a station. It has to be done while the workshop is open, and there's no
  plan if it can't be, or if the open workshops have too few places.
- Parting a pair costs `--keep` four moves, and not two, if their one shared week was the only visit
  to a station for both, in a workshop with one crew.
- A reason for having no plan gives the weeks from the first to the last that remain for the
  stations that it speaks of, and counts only those. That goes for a nearest miss too.
- The search may find no plan for a term with very many pairs kept apart, and then says so.
- Empty crews aren't printed. Those who are away, leavers included, are listed in a comment. So is
  each workshop that a `closed` line shuts that week, even if it would have been empty anyway.
- "Repeated pairings" counts every meeting after a pair's first. The summary covers the whole term,
  and everyone on the list, including leavers and pairs kept apart.
- A station whose weeks had all passed before a replan, and that wasn't done, is listed as "Missed"
  in the summary.
- `--from` may be one more than the last week, which plans nothing and counts the plan afresh.
- Someone who joins late is marked absent for the weeks before. A workshop that closes for good stays
  in the term file, with a size of 0 or a `closed` line, so that past weeks can still name it.
- In a posted week, `crew 2`, `Crew2` and `crew 02` are the same crew. A comma with nothing after it
  is crew 1, as it is in a past week.
- Posted weeks end at a heading that follows the term's last week and has a higher number. What
  follows is only searched for second copies. Any other heading there is out of order.
- A second copy's heading is `Week` and the number, with nothing after it but a comment. So
  `Week 02` is one, and `Week 2 again` isn't. It's reported before any other slip in the old plan.
- A posted crew's number can be up to 2^56, like any number in the term file.
- Someone who's added to a posted week can go in any crew, and that's never counted as a move.
- Names match whatever their case. They can't have a comma, a colon, a `#` or a control character,
  and no apprentice can be called "everyone".
- Lines end with LF or CR LF. Any other line break inside a line is refused, even in a comment.
- Only memory limits the number of workshops, and the time grows with the weeks.
