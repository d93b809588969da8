# Notes

## Rules that must always hold
README.md gives the limits of the search and of the flights, and these hold within them.

1. In every listed balance, gravity, drag and the orbit's turning really leave no net twist.
2. Each rotation that was found is listed just once, except that one balance stands for a whole
   continuous family. Only `--rows` leaves rows out of a table, and then its last line counts exactly
   those. That never changes which design is shown, any verdict, or the exit code.
3. A balance isn't called stable if a small disturbance of it grows, even as a steady drift, or if
   the 1° nudge topples it. It's said to double only if a small disturbance grows, and to topple only
   if the nudge topples it. One that's upside down is never nudged.
4. A design is recommended only if it passes at every listed density. There it has a stable balance
   that aims the camera well enough, and it settles both from every listed release and from 0.01°
   beside it, without ever turning over.
5. If any design that was tried passes, one is recommended, and none that passes aims better.
6. Every stable upside-down balance that was found for the design that's shown is reported beside
   it, whether or not it's recommended. Each has its own row in the warning, whatever `--rows` is.
7. Nothing is searched or reported for a file, a `--starts` or a `--rows` that's beyond a limit in
   README.md.

## Other rules

### The file
- An unknown field is an error. So is `"release": null`, since it would skip the flights unnoticed,
  though a null `boom` or `trim` is left out.
- `within_orbits` and a `count` are written with no point or exponent. A release's angles may be of
  any size.
- A design that's too extreme to calculate with is an error, and then no design is reported. Examples
  are one whose drag is 10¹² times gravity's twist, and one so long and thin that rounding would swamp
  its drag.
- A boom along one of the satellite's axes has its sides square to the other two. Any other boom is
  tilted from the nearest axis, by the shortest turn.
- A boom of length 0 leaves its tip mass at its root.
- Damping is the same about every axis, and acts on turning relative to the orbit, so it moves no
  balance.

### The search
- Families that come within 2° of each other are one family.
- A hold is faint if it's under 10⁻⁴ of the largest possible twist. The search goes round such an axis
  whatever `--starts` is, and looks there only for balances that aren't in a family.

### Verdicts
- A wobble that takes over 110,000 orbits to double can't be told from rounding, and doesn't count
  as growing. A steady fall counts however slow it is.
- A hold is measured against the largest possible twist. Drag has none about the direction of flight,
  so there that's gravity's, or 10⁻⁵ of drag's if that's more.
- Where a face is edge on to the air, the balance is tested on eight sides. If nothing grows on any,
  it's stable with no flight of small disturbances. If nothing holds it on one, it isn't stable, and
  it drifts unless it doubles.
- A balance that only that flight shows to be stable is "stable until it loses energy" just if the
  same flight, with a little more damping, doesn't show it.

### Flights
- Without `release`, only the nudges and the small disturbances are flown, and the report says nothing
  of releases.
- A design that's flown makes all of its flights, even if one has failed.
- Giving up on a flight from a nudge, a release or beside one ends the whole run, since any verdict
  would be a guess. That's so even if another design passes, or its own design has already failed
  another flight.
- A release that turns 10¹² times as fast as its orbit can't be flown, and is an error.
- A flight that turns over ends there. A release that starts upside down turns over in orbit 1, and
  an error of exactly 90° or `max_error_deg` isn't over.
- A release's second flight keeps its `turning_deg_s` about the satellite's own axes.
- The moment between two orbits belongs to both.
- In the table of flights, half a degree rounds up.

### The choice
- Where two stable balances are on target at one density, the design is scored by the better one.
- Camera errors are compared to a millionth of a degree. In a tie, the shorter boom wins, and then
  the lighter trim.
