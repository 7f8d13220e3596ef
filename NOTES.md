# Notes

## Open questions about the spec
- **What is a required station?** It's taken to be a workshop that an apprentice has to work in at
  least once, either in the whole term or in a given run of weeks. A run of one week pins them
  there. It isn't taken to mean a workshop that has to be staffed.
- **How do crews relate to workshops?** A workshop has room for one or more crews, each with its own
  size. Apprentices meet only those in their own crew. A size is a maximum, so a crew may be
  smaller, or empty.
- **What if the past breaks today's rules?** It's kept, since a pair may have been marked apart, or
  a workshop made smaller, after those weeks happened.

## Rules that must always hold
1. Every apprentice who is present is in exactly one crew each week, and nobody who is away is in any.
2. No workshop is over capacity.
3. Pairs marked apart never share a crew.
4. Every apprentice gets their required stations, unless they leave first or the time for one has
   already passed.
5. Replanning leaves past weeks untouched.
6. Pairings are counted exactly, in past weeks and in new ones.
7. If no plan is found that keeps these rules, none is printed, and the coordinator is told why.
