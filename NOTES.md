# Notes

## Open questions about the spec
- **Does "a suitable balance at every listed density" mean the same balance?** A balance moves as
  the air thickens, so each density is judged by itself. The report shows the orientation at each.
- **What is "suitable"?** Here, the camera is within an angle of straight down that the team gives.
- **Is a steady drift a "growing disturbance"?** Here it is. A satellite that nothing holds about
  some axis, such as a perfectly square one on a boom, isn't stable and isn't recommended.
- **Is there any damping?** The spec names none, so there's none unless the team gives some. Without
  it, drag makes nearly every lopsided satellite wobble more and more, if slowly, and that counts.

## Rules that must always hold
1. In every listed balance, gravity, drag and the orbit's turning really leave no net twist.
2. No rotation is listed twice, and none that was found is left out, except that one balance stands
   for a whole continuous family.
3. A balance isn't called stable if a small disturbance of it grows.
4. A design is recommended only if it has a stable balance that aims the camera well enough at every
   listed density.
5. If any design that was tried passes, one is recommended, and none that passes aims better.
6. Every stable upside-down balance that was found for the recommended design is shown beside it.

## Other rules
- Orientations within 0.01° of each other are the same rotation. Families that come within 2° of
  each other are one family.
- A balance is upside down if the camera is more than 90° from straight down.
- Where two stable balances are on target at one density, the design is scored by the better one.
- Camera errors are compared to a millionth of a degree. In a tie, the shorter boom wins, and then
  the lighter trim.
- A wobble that takes over 110,000 orbits to double can't be told from rounding, and doesn't count
  as growing. A steady fall counts however slow it is.
- Where a face is edge on to the air, drag differs on either side. The balance is tested on eight
  sides, and is stable only if it's stable on all of them.
- A balance drifts if its weakest restoring twist is under 10⁻⁸ of the largest possible twist.
- Damping is the same about every axis, and acts on turning relative to the orbit, so it moves no
  balance.
- If nothing is recommended, the report shows the design that passes at the most densities, and of
  those, the one whose stable balances aim best. Its upside-down balances are still reported.
- A boom of length 0 leaves its tip mass at its root.
- An unknown field in the file is an error. So is a design that's too extreme to calculate with,
  such as one whose drag is 10¹² times gravity's twist, and then no design is reported.
