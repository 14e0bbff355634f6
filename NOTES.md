# Notes

## Open questions
- **How is a boundary join declared?** The spec doesn't say, and CIM has no class for it. Here it's
  a `BoundaryJoin` in this program's own namespace. Regions may also refer to one shared point.
- **Do dangling equipment and unsupplied islands prevent a clean verdict?** The spec only has them
  listed, and an open breaker makes an island in a correct model. So they don't.
- **What else prevents one?** Here, anything that could hide a switch, a join or a voltage does:
  a broken reference, values that disagree, or equipment of an unknown class.
- **Are 380 kV and 400 kV one level?** Some neighbors call the same network by both. Here they're
  two, so a bus that has both isn't clean.

## Rules that must always hold
1. Two points share a bus exactly when closed switches or declared boundary joins connect them.
2. A line or a transformer never collapses into a bus: it merges no points, and it keeps its row.
3. The verdict is never clean if a switch's position is missing, or a bus mixes voltage levels.
4. An island is listed as unsupplied exactly when no source reaches it.
5. Broken or contradictory input is refused or reported, and never passes as clean.
6. The order of the files doesn't change the tables or the verdict.
