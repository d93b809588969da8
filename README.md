# satpoint

Will a small satellite point its camera at Earth without motors? Describe it as boxes and flat
panels, and `satpoint` finds the orientations in which gravity, drag and the orbit's turning put no
net twist on it. It tests each against small disturbances and a nudge of 1°, and picks the boom
length or trim mass that aims the camera best. If you list the ways that it may be let go, it also
flies each design from those, to see whether it gets there.

    stet build
    tmp/main examples/boom.json
    tmp/main examples/trim.json --starts 5000
    tmp/main examples/boom.json --rows 2

The report lists the chosen design's balances at each density, compares all the designs, and ends
with the verdict and any stable balances that are upside down or off target. The exit code is 0 if a
design is recommended, 1 if none is, and 2 for an error. A closed pipe ends it with 141, and running
out of memory with 102. A file name of `-` reads standard input.

## Describing a satellite

The file is JSON, and [examples/](examples) has two to start from. Positions and directions are
`[x, y, z]`, in any right-handed axes that are fixed in the satellite.

| Field | Meaning |
|-|-|
| `altitude_km` | The height of the circular orbit |
| `densities_kg_m3` | The densities of air that the design has to work in, each from 0 to 1e-9. Thicker air is too thick to orbit in, and is an error |
| `camera` | Its `direction`, and `max_error_deg`, the most that it may be from straight down |
| `boxes` | Each has a `size_m` and a `mass_kg`, and may have a `center_m`, a `yaw_pitch_roll_deg` and a `name`. Parts may overlap or be inside others |
| `panels` | The same, with one side of 0, as in `[0.3, 0, 0.2]` |
| `boom` (optional) | A square rod with a point mass at its tip: `root_m`, `direction`, `width_m`, `kg_per_m`, `tip_mass_kg`, and the `length_m` to try |
| `trim` (optional) | A point mass: its `position_m`, and the `mass_kg` to try |
| `release` (optional) | The `states` that it may be let go in, and `within_orbits`, the time that it has to settle. See [Releases](#releases) |
| `drag_coefficient` | 2.2 if it's left out |
| `damping_n_m_s` | The twist that resists turning, for each radian a second. 0 if it's left out |

The values to try are evenly spaced, as in `{"from": 0, "to": 4, "count": 9}`. Every boom length is
tried with every trim mass. That may make 10,000 designs at most, and more is an error. Of the designs
that pass, the one with the least camera error at its worst density wins.

## Reading a balance

    density  camera error    yaw  pitch   roll  down  ahead  disturbance
      1e-12         0.00°  0.00°  0.00°  0.00°    +z     +x  stable

With yaw, pitch and roll all 0, the satellite's x is ahead, y is to the right and z is straight
down. It yaws about z, then pitches about its new y, and then rolls about its new x. `down` and
`ahead` name the satellite's axes that are nearest to those directions.

- **stable:** no small disturbance grows, and unless it's upside down, it survives the nudge below.
- **stable until it loses energy:** none grows, but only the orbit's spin holds it, and any friction
  would topple it. This still passes, so give your `damping_n_m_s` to rule it out.
- **topples after a 1° nudge:** no small disturbance grows, but this one does, so it isn't stable.
- **doubles in N orbits:** a disturbance grows. With no damping, drag slowly pumps up the wobble of
  most lopsided satellites.
- **drifts:** nothing holds it about some axis, as when a satellite is perfectly square.
- **one of a family:** its neighbors balance too, and of those found, the one that aims best is listed.

Where a face is edge on to the air, drag differs from side to side, and a wobble that would grow on
one side may be checked by another. So twelve very small disturbances are flown, for 1,000 orbits, or
for ten of that side's doublings if that's longer. The balance is said to double only if one of them
grows sixteenfold, or all are still widening at the end. N is then the worst side's figure, and the
real growth can be slower. **Slow growth can't be told,** in two ways:
- Nothing is flown if the worst side, or a steady fall on any side, takes over 1,000 orbits to double,
  or if the flight would take over some 600,000 swings. The balance is still said to double, though it
  may be stable.
- A disturbance that takes more than about a quarter of the flight to double is missed, unless all
  twelve widen. With no damping, a few wander wider like that over thousands of orbits, and that
  doesn't count as growing. Some of those in cases/crease-undamped.json stay within a few times their
  size for 1,000 orbits, but are a hundred times as wide after 10,000.

A hold of under 10⁻⁸ of the largest possible twist counts as none, and near that line the answer is
ragged. A cube with a box at the tip of its boom lists some twenty families, and their number can
change with `--starts`.

Each balance that would be stable, of either kind, and isn't upside down gets one nudge. It starts at
rest relative to the orbit, turned 1°, right-handed, about the axis midway between ahead, right and
down, and flies 200 orbits with its damping. It topples if the camera error ever differs from the
balance's by more than 10°. Turning that leaves the camera error alone doesn't count. Upside-down
balances aren't nudged, so that no warning is lost.

That's only one trial: **a larger nudge, another axis or a longer flight may still topple a stable
balance.** A few flights are chaotic, and then a tiny change in the numbers can change the verdict.

The search starts from 1,024 orientations. Where a balance is only faintly held about some axis, as a
square box with a boom is, it also goes all the way round that axis. It can still miss a balance, even
a stable one that's upside down. That's mostly in thick air, so confirm a final design with a larger
`--starts`, which may be 1,000,000 at most. The examples take about a second on four cores, and one
design of 100 parts at three densities can take a minute.

**The search can mislead for a satellite that's very light for its air,** though such a file is
accepted. At 1e-9 kg/m³, the box in cases/plain-box.json rightly gets 24 balances at 4 kg, 4 of them
stable. At 40 g it gets 20, none stable, and no upside-down warning.

A flight takes longer the faster the satellite wobbles, and the more parts it has. With little
damping, a few parts that weigh 40 g take some seconds at 1e-9 kg/m³, and lighter ones up to a minute
or two. A flight of more than about 600,000 swings is given up, and the run ends with an error.

The satellite is rigid, and Earth is a sphere with still air. Air pushes straight back on the first
surface that it meets, so parts shade each other, and there's no lift. Sunlight and magnetism are
left out.

## A shorter report

With `--rows N`, each table of balances shows only its first N rows, and a last line counts any that
are left out. N is a whole number from 1 to 1000, and anything else is an error.

    At 5e-13 kg/m³: 24 balances, 4 stable
      density  camera error      yaw   pitch   roll  down  ahead  disturbance
        5e-13         6.77°  180.00°  -6.77°  0.00°    +z     -x  stable
        5e-13         6.84°    0.00°   6.84°  0.00°    +z     +x  stable
      and 22 more

N is for the whole table, even the warning's, which covers every density. But **the warning keeps
every stable upside-down balance,** so it can have more than N rows. The table under `Recommended`
stays whole, and so do the tables of designs and of releases.

A balance that's left out is still found and judged, and counts in its heading. The option never
changes the design that's shown, a verdict or the exit code.

## Releases

    "release": {"within_orbits": 100, "states": [
      {"yaw_pitch_roll_deg": [0, 30, 0], "turning_deg_s": [0.02, 0, 0]}]}

`within_orbits` is a whole number from 1 to 1000, and there are 1 to 100 `states`. A state's angles
mean what a balance's do. Its turning is relative to the orbit, right-handed about the satellite's
own x, y and z, each from -10 to 10. Either is all zeros if it's left out.

Each design whose balances pass is flown from every state, at every density, with its damping, for
`within_orbits` orbits and then 20 more. The camera error is watched from the very start, and the
outcome is the first of these that applies. Orbits count from 1.

- **turns over in orbit N:** the error exceeds 90°. That's final, since which way up it lands is luck.
- **doesn't settle:** it exceeds `max_error_deg` during the last 20 orbits.
- **settles after N orbits:** N is the last orbit in which it exceeds `max_error_deg`, or 0.

No real release is exact, so a flight that settles is flown once more, from its state turned 0.01°,
right-handed, about the nudge's axis, with the same turning. If that flight turns over, doesn't settle
or settles after more orbits, it takes the first one's place, in its row and in every count.

A design then passes only if all of its flights settle. The table of designs counts them under
`settled`, with `-` for a design that wasn't flown. If designs were flown and none passes, the one
shown has the most flights that settle, and then the best aim. Its flights come before the verdict:

    Releases, with 30 orbits to settle
      density  release  widest  at the end  outcome
        1e-13        1     28°          3°  settles after 13 orbits
        1e-13        2       -           -  turns over in orbit 1

`widest` is the largest camera error of the whole flight, and `at the end` that of the last 20 orbits.

**Only the listed states are tried, and for only that long.** Another release, or a longer flight,
may still turn over. **A slow fall from an unstable balance may still outlast the flight,** even from
0.01° beside it. **A chaotic flight, or one near a line, can go either way,** so try a few states close
to each one that matters.

One boom of the example, flown from 100 states for 1,000 orbits at its three densities, takes up to a
minute and a half on four cores. A flight is given up after 20 million steps, as a nudge's is, and the
run ends with an error. A light satellite with no damping can get there in thick air.

## What's proved, and what's tested

The proofs follow a run from the description that was read to the report and the exit code. They
take the calculated masses, twists, camera errors, growth rates and steps of a flight as they come,
so **the physics is only tested.** They cover runs that finish, and don't rule out a crash, a needless
error or a long wait.

**Proved:**
- **Limits.** Nothing is searched in air of more than 1e-9 kg/m³, or for more than 10,000 designs or
  a `--starts` of more than 1,000,000, or with a `--rows` outside 1 to 1000. A file that's refused
  gets no report. That a run within the limits is accepted, what a refusal says, and the output and
  exit code for a bad `--starts` or `--rows`, are only tested.
- **Designs.** Every boom length is studied with every trim mass, at every listed density, and the
  choice is made from just those studies. That the values are evenly spaced and rising is only
  tested.
- **The search.** No balance that's found is lost. It's listed, or else the same rotation is, or a
  member of its family that aims no worse. The same goes for its twin, half a turn about the direction
  of flight, if that balances too. Going round a faint axis adds only balances that aren't in a
  family, and that it finds them is only tested. Two balances are one family only if the search walked
  between them, perhaps by way of others, and no member of a family is called stable. That such a walk
  stays within a family, and that a family is listed just once, are only tested.
- **Repeats.** No list has two balances that are the same rotation, and that means within 0.01°, give
  or take 0.00002°. That holds for quaternions of length 1, and each one's length is checked on every
  run.
- **Verdicts.** Each balance's camera error is the one calculated for its own orientation. Small
  disturbances are calculated on eight sides of it, since drag can differ from side to side. If one
  grows on any side, it's called stable only if a flight of 1,000 orbits or more saw its disturbances
  stay small, and if a flight saw that, it isn't said to double. What that flight sees is only tested,
  so **it isn't proved that every stable balance is called stable.** Only the nudge can change that
  verdict, and only from stable to "topples". An upside-down balance always keeps its verdict.
  Below, "stable" means called stable.
- **The nudge.** A balance that isn't upside down is called stable only if it was nudged and flown for
  all 200 orbits, and each step ended with a camera error within 10° of the balance's. It topples only
  if a step ended further off. The nudge's size and axis are only tested.
- **Releases.** A design is flown just if there are releases and its balances pass, and then from
  every state at every density. A flight settles only if it ran all of its orbits, each from where
  the last ended, and no step ended more than 90° off, or beyond the camera's limit in the last 20.
  A release settles just if its flight does, and so does the one from 0.01° beside it, and the worse of
  those two is the one that counts. A flight's outcome and its N follow from the widest error that was
  recorded for each orbit. That those catch a swing's top inside a step, and are no wider than the
  flight, is only tested. So are the limits on `release`, the motion that a state's numbers stand for,
  and the turn to beside it.
- **The choice.** A design is recommended only if it has a stable balance within the camera's limit
  at every density, and all of its flights settle. If any design passes on both, one is recommended,
  and no other that passes aims better at its own worst density. If none does, the one shown has
  balances that pass at the most densities, then is stable at the most, then has the most flights
  that settle, and then aims best at its worst stable density. The first design wins a tie. Counting
  the flights that settle is only tested.
- **The report.** Its lists, its verdict and its warning are all of that one design. Without
  `--rows`, the lists have a row for each balance, and the warning has one for each stable balance
  that's off target. A row says "stable" just if its balance is, and the report warns that it could
  settle upside down just if a stable balance is upside down. If the design was flown, each flight has
  a row, which says "settles" or "turns over" just if it does. The table of designs has the right
  verdict for each, and the right yes or no under `stable upside down`.
  **The printed numbers are only tested,** even the recommended boom length and trim mass, and a
  balance's angles and axes. So are the reasons for a refusal, the order of rows, and laying the rows
  out as text.
- **A shorter report.** With `--rows N`, each list and the warning have rows for just their first N
  balances, and the warning also for every later one that's upside down. If any are left out, a last
  line gives their exact number. The design that's shown, the other sections and the exit code don't
  depend on N. That the lists' headings don't either is only tested.
- **The command.** It prints that whole report and nothing else, and exits with 0 if a design passes
  and 1 if none does. A file that's refused, a design that can't be calculated, or a failed write
  gives 2, unless a closed pipe ends the run first.

**Checked on every run:** the calculated net twist of each listed balance is under 10⁻⁸ of a rough
bound on the largest that the satellite could meet. Drag has no twist about the direction of flight,
so that part is held to a tighter bound.

**Only tested:** everything else, including these.

| What | Against |
|-|-|
| The printed balances' twists and camera errors | Newton's law and thin sheets of air, with none of the program's physics |
| Mass, inertia and outlines | Formulas, and a grid of rays |
| The growth of small disturbances | The textbook chart, and simulated flights, also of drawn satellites with a face edge on to the air |
| The nudged flight | A plainer method that uses the same twists. Drawn satellites' verdicts agree up to 1e-9 kg/m³, and one dart's stray agrees to 1% in air up to 100 times thicker |
| The flights from releases | That same method, to 0.05° over five orbits. A pendulum's energy for 1,020 orbits, a steady spin and a damped one |
| That the search finds every balance | Known answers, drawn square boxes with a boom, and a count that has to cancel |
| That a family is listed once | Known answers, and a plain method that tries every walk between balances |
| The report's text | A plain model of the rules, and twenty whole reports |
| That a square satellite is quick | The built program's time for a slightly wider box |
| Reading the file, and giving up on a flight | Examples, and runs of the built program |
