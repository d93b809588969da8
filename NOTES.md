# Notes

## Open questions about the spec
- **Does "a suitable balance at every listed density" mean the same balance?** A balance moves as
  the air thickens, so each density is judged by itself. The report shows the orientation at each.
- **What is "suitable"?** Here, the camera is within an angle of straight down that the team gives.
- **Is a steady drift a "growing disturbance"?** Here it is. A satellite that nothing holds about
  some axis, such as a perfectly square one on a boom, isn't stable and isn't recommended.
- **Is there any damping?** The spec names none, so there's none unless the team gives some. Without
  it, drag makes nearly every lopsided satellite wobble more and more, if slowly, and that counts.

## Rules that must always hold
1. In every listed balance, gravity, drag and the orbit's turning really leave no net twist.
2. No rotation is listed twice, and merging loses none that was found.
3. A balance isn't called stable if a small disturbance of it grows.
4. A design is recommended only if it has a stable balance that aims the camera well enough at every
   listed density.
5. If any design that was tried passes, one is recommended, and none that passes aims better.
6. Every stable upside-down balance that was found for the recommended design is shown beside it.
