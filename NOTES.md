# Notes

## Open questions about the spec
- **Should a disturbance that only wanders wider, over thousands of orbits, count as growing?** It
  doesn't. The owner calls the undamped balances at yaw -102.13° and -77.87° in
  cases/crease-undamped.txt stable. Their disturbances do stay within a few times their size for
  1,000 orbits, but they're chaotic, and some are a hundred times as wide after 10,000. README.md
  gives this limit, and rules 3 and 12 hold within it.

## Rules that must always hold
1. In every listed balance, gravity, drag and the orbit's turning really leave no net twist.
2. No rotation is listed twice, and none that was found is left out, except that one balance stands
   for a whole continuous family. With `--rows`, being counted in a table's last line takes the place
   of being listed.
3. A balance isn't called stable if a small disturbance of it grows, or if the 1° nudge in README.md
   topples it. One that survives the nudge keeps its verdict, and so does one that's upside down.
4. A design is recommended only if it has a stable balance that aims the camera well enough at every
   listed density. So none is recommended on a balance that the nudge topples.
5. If any design that was tried passes, on both its balances and its releases, one is recommended,
   and none that passes aims better.
6. Every stable upside-down balance that was found for the design that's shown is reported beside
   it. Each has its own row in the warning, whatever `--rows` is.
7. Nothing is searched or reported for a file, a `--starts` or a `--rows` that's beyond a limit in
   README.md.
8. No design is recommended unless it settles both from every listed release and from 0.01° beside
   it, at every listed density, without ever turning over.
9. Without `release`, nothing is flown but the nudges and the small disturbances that test a balance,
   and the report says nothing of releases.
10. `--rows` never changes which design is shown, any verdict, or the exit code.
11. In each table of balances, the rows shown and the count after them add up to the rows that it has
    without `--rows`. Without it, no row is left out.
12. No balance is said to double, and so left out of a recommendation or a warning, unless a small
    disturbance of it grows, within README.md's limit.

## Other rules
- Each density is judged by itself, so the suitable balance needn't be the same one at each.
- A balance is suitable if the camera is within an angle of straight down that the team gives.
- A steady drift is a growing disturbance. A satellite that nothing holds about some axis isn't
  stable and isn't recommended.
- There's no damping unless the team gives some. A wobble that drag slowly pumps up counts as growing.
- Orientations within 0.01° of each other are the same rotation. Families that come within 2° of
  each other are one family.
- A balance is upside down if the camera is more than 90° from straight down. One at exactly 90° is
  nudged.
- Where two stable balances are on target at one density, the design is scored by the better one.
- Camera errors are compared to a millionth of a degree. In a tie, the shorter boom wins, and then
  the lighter trim.
- A wobble that takes over 110,000 orbits to double can't be told from rounding, and doesn't count
  as growing. A steady fall counts however slow it is.
- Where a face is edge on to the air, the balance is tested on eight sides. If nothing grows on any,
  it's stable with no flight of small disturbances. If nothing holds it on one, it isn't stable, and
  it drifts unless it doubles.
- A balance that only that flight shows to be stable is "stable until it loses energy" just if the
  same flight, with a little more damping, doesn't show it.
- A balance drifts if its weakest restoring twist is under 10⁻⁸ of the largest possible twist. Drag
  has none about the direction of flight, so there it's gravity's, or 10⁻⁵ of drag's if that's more.
  That holds even near the line, where the answer is ragged.
- A flight that can't be finished in 20 million steps, from a nudge, a release or beside one, is an
  error, since any verdict would be a guess. It ends the whole run, even if another design passes, or
  its own design has already failed another flight.
- A balance gets just the one nudge, though a nudge about another axis may topple one that survives.
- A hold is faint if it's under 10⁻⁴ of the largest possible twist. The search goes round such an axis
  whatever `--starts` is, and that only adds rows. It never changes which families are listed.
- Damping is the same about every axis, and acts on turning relative to the orbit, so it moves no
  balance.
- Just the designs whose balances pass are flown from the releases. Each makes all of its flights,
  even if one has failed. The flights change no balance, no balance's verdict and no warning's rule.
- A flight that turns over ends there, since which way up it then lands is luck. A release that
  starts upside down turns over in orbit 1, and an error of exactly 90° or `max_error_deg` isn't over.
- A release's second flight keeps its `turning_deg_s`, about the satellite's own axes. The two
  flights count as one.
- The moment between two orbits belongs to both.
- `"release": null` is an error, though a null `boom` or `trim` is left out, since it would skip the
  flights unnoticed. `within_orbits` is written as a `count` is, with no point or exponent.
- A release's angles may be of any size. A release that turns 10¹² times as fast as its orbit can't
  be flown, and is an error.
- In the table of flights, half a degree rounds up.
- If nothing is recommended and designs were flown, the report shows the flown one with the most
  flights that settle, then the best aim at its worst density, and then the first.
- If none was flown either, it shows the design that passes at the most densities. Of those, it's the
  one with a stable balance at the most densities, and then the one that aims best at the worst of
  them. Either way, its upside-down balances are still reported.
- A satellite that's very light for its air is accepted, though the search can mislead there.
- A boom along one of the satellite's axes has its sides square to the other two. Any other boom is
  tilted from the nearest axis, by the shortest turn.
- A boom of length 0 leaves its tip mass at its root.
- An unknown field in the file is an error. So is a design that's too extreme to calculate with,
  such as one whose drag is 10¹² times gravity's twist, or one so long and thin that rounding would
  swamp its drag. Then no design is reported.
