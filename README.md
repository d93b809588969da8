# satpoint

Will a small satellite point its camera at Earth without motors? `satpoint` is a command that helps
a student team find out. You describe the satellite as boxes and flat panels, with its orbit and the
densities of air that it will meet. It finds the *balances*, which are the orientations in which
gravity, drag and the orbit's turning put no net twist on the satellite, and it tests which of them
are stable. Then it recommends the boom length or trim mass that aims the camera best, and warns you
if that design could also settle upside down.

The rules for choosing a design and reporting on it are proved, but **the physics is only tested.**
[What's proved](#whats-proved-and-whats-tested) has the details. Read the
[cautions](#limits-and-cautions) before you trust a design.

## A first run

[examples/boom.json](examples/boom.json) describes a 6U CubeSat with a fin, and asks which of nine
booms, from 0 to 4 m long, keeps its camera within 10° of straight down.

    stet build
    tmp/main examples/boom.json

The report lists the chosen design's balances at each density, and compares all the designs. It ends
with this verdict:

    Recommended: a boom of 4 m
    At every listed density, it has a stable balance with the camera within 6.77° of straight down.
      density  camera error      yaw   pitch   roll  down  ahead  disturbance
        2e-14         0.25°  180.00°  -0.25°  0.00°    +z     -x  stable
        1e-13         1.35°  180.00°  -1.35°  0.00°    +z     -x  stable
        5e-13         6.77°  180.00°  -6.77°  0.00°    +z     -x  stable

    Warning: it could also settle upside down. These balances are stable too.
      density  camera error      yaw   pitch     roll  down  ahead  disturbance
        2e-14       179.69°    0.00°  -0.31°  180.00°    -z     +x  stable, UPSIDE DOWN
        2e-14       179.75°  180.00°   0.25°  180.00°    -z     -x  stable, UPSIDE DOWN
        1e-13       178.59°    0.00°  -1.41°  180.00°    -z     +x  stable, UPSIDE DOWN
        1e-13       178.65°  180.00°   1.35°  180.00°    -z     -x  stable, UPSIDE DOWN
        5e-13       173.16°    0.00°  -6.84°  180.00°    -z     +x  stable, UPSIDE DOWN
        5e-13       173.23°  180.00°   6.77°  180.00°    -z     -x  stable, UPSIDE DOWN

So the 4 m boom aims best, but the same satellite could rest just as steadily with its camera toward
space. To see which way up it lands, list the ways that it may be [released](#releases).

    tmp/main FILE [--starts N] [--rows N]

A file name of `-` reads standard input. `--starts` makes [the search](#the-search) wider, and
`--rows` makes [the report shorter](#a-shorter-report). The exit code is 0 if a design is
recommended, 1 if none is, and 2 for an error. A closed pipe ends the run with 141, and running out
of memory with 102.

## Describing a satellite

The file is JSON, and [examples/](examples) has two to start from. Positions and directions are
`[x, y, z]`, in any right-handed axes that are fixed in the satellite.

| Field | Meaning |
|-|-|
| `altitude_km` | The height of the circular orbit |
| `densities_kg_m3` | The densities of air that the design has to work in, each from 0 to 1e-9. Thicker air is too thick to orbit in, and is an error |
| `camera` | Its `direction`, and `max_error_deg`, the most that it may be from straight down |
| `boxes` | Each has a `size_m` and a `mass_kg`, and may have a `center_m`, a `yaw_pitch_roll_deg` and a `name`. Parts may overlap or be inside others |
| `panels` | The same, with one side of 0, as in `[0.3, 0, 0.2]` |
| `boom` (optional) | A square rod with a point mass at its tip: `root_m`, `direction`, `width_m`, `kg_per_m`, `tip_mass_kg`, and the `length_m` to try |
| `trim` (optional) | A point mass: its `position_m`, and the `mass_kg` to try |
| `release` (optional) | The `states` that it may be let go in, and `within_orbits`, the time that it has to settle. See [Releases](#releases) |
| `drag_coefficient` | 2.2 if it's left out |
| `damping_n_m_s` | The twist that resists turning, for each radian a second. 0 if it's left out |

The values to try are evenly spaced, as in `{"from": 0, "to": 4, "count": 9}`. A *design* is one
boom length with one trim mass, and every pairing is tried. More than 10,000 designs is an error.

## Reading a balance

    density  camera error    yaw  pitch   roll  down  ahead  disturbance
      1e-12         0.00°  0.00°  0.00°  0.00°    +z     +x  stable

With yaw, pitch and roll all 0, the satellite's x is ahead, y is to the right and z is straight
down. It yaws about z, then pitches about its new y, and then rolls about its new x. `down` and
`ahead` name the satellite's axes that are nearest to those directions. A balance is *upside down*
if its camera is more than 90° from straight down. The last column gives its verdict:

- **stable:** No small disturbance grows. Unless it's upside down, it also survives a nudge of 1°.
- **stable until it loses energy:** No small disturbance grows, but only the orbit's spin holds it,
  and any friction would topple it.
- **topples after a 1° nudge:** No small disturbance grows, but the nudge does, so it isn't stable.
- **doubles in N orbits:** A small disturbance grows. With no damping, drag slowly pumps up the
  wobble of most lopsided satellites.
- **drifts:** Nothing holds it about some axis, as when a satellite is perfectly square, so it isn't
  stable.
- **one of a family:** Its neighbors balance too. Of those that were found, the one that aims best
  is listed.

## Which design is chosen

A design passes if, at every listed density, it has a stable balance of either kind with the camera
within `max_error_deg`. If you list releases, it has to settle from all of them too. Of the designs
that pass, the one with the least camera error at its worst density is recommended.

If none passes, the report shows the closest. That's the one whose balances pass at the most
densities. Ties go to the one with a stable balance at the most densities, then to the one with the
most flights that settle, and then to the one that aims best at the worst density where it has
a stable balance.

Either way, the warning lists that design's stable balances that are upside down or off target.

## Releases

    "release": {"within_orbits": 100, "states": [
      {"yaw_pitch_roll_deg": [0, 30, 0], "turning_deg_s": [0.02, 0, 0]}]}

`within_orbits` is a whole number from 1 to 1000, and there are 1 to 100 `states`. A state's angles
mean what a balance's do. Its turning is relative to the orbit, right-handed about the satellite's
own x, y and z, each from -10 to 10. Either is all zeros if it's left out.

Each design whose balances pass is flown from every state, at every density, with its damping, for
`within_orbits` orbits and then 20 more. The camera error is watched from the very start, and the
outcome is the first of these that applies. Orbits count from 1.

- **turns over in orbit N:** the error exceeds 90°. That's final, since which way up it lands is
  luck.
- **doesn't settle:** it exceeds `max_error_deg` during the last 20 orbits.
- **settles after N orbits:** N is the last orbit in which it exceeds `max_error_deg`, or 0.

No real release is exact, so a flight that settles is flown once more, from its state turned 0.01°,
right-handed, about the nudge's axis, with the same turning. If that flight turns over, doesn't
settle or settles after more orbits, it takes the first one's place, in its row and in every count.

A design then passes only if all of its flights settle. The table of designs counts them under
`settled`, with `-` for a design that wasn't flown. The flights of the design that's shown come
before the verdict:

    Releases, with 30 orbits to settle
      density  release  widest  at the end  outcome
        1e-13        1     28°          3°  settles after 13 orbits
        1e-13        2       -           -  turns over in orbit 1

`widest` is the largest camera error of the whole flight, and `at the end` that of the last 20
orbits.

## A shorter report

With `--rows N`, each table of balances shows only its first N rows, and a last line counts any that
are left out. N is a whole number from 1 to 1000, and anything else is an error.

    At 5e-13 kg/m³: 24 balances, 4 stable
      density  camera error      yaw   pitch   roll  down  ahead  disturbance
        5e-13         6.77°  180.00°  -6.77°  0.00°    +z     -x  stable
        5e-13         6.84°    0.00°   6.84°  0.00°    +z     +x  stable
      and 22 more

N is for the whole table, even the warning's, which covers every density. But **the warning keeps
every stable upside-down balance,** so it can have more than N rows. The table under `Recommended`
stays whole, and so do the tables of designs and of releases.

A balance that's left out is still found and judged, and counts in its heading. The option never
changes the design that's shown, a verdict or the exit code.

## How it works

### The physics

The satellite is rigid, and Earth is a sphere with still air. Air pushes straight back on the first
surface that it meets, so parts shade each other, and there's no lift. Sunlight and magnetism are
left out.

### The search

The search starts from the 24 orientations that are square to the orbit, and from 1,000 more that
are spread evenly. `--starts` changes that second number, to anything from 0 to 1,000,000. Where a
balance is only faintly held about some axis, as a square box with a boom is, the search also goes
all the way round that axis. Orientations within 0.01° of each other are listed once.

### Small disturbances

Each balance's rates of growth are calculated. But where a face is edge on to the air, drag differs
from side to side, and a wobble that would grow on one side may be checked by another. So twelve
very small disturbances are then flown, for 1,000 orbits, or for ten of that side's doublings if
that's longer. The balance is said to double only if one of them grows sixteenfold, or all are still
widening at the end. The time that it's said to take is then the worst side's, and the real growth
can be slower.

### The nudge

Each balance that would be stable, of either kind, gets one nudge. It starts at rest relative to the
orbit, turned 1°, right-handed, about the axis midway between ahead, right and down, and flies 200
orbits with its damping. It topples if the camera error ever differs from the balance's by more than
10°. Turning that leaves the camera error alone doesn't count. Upside-down balances aren't nudged,
so that no warning is lost.

## Limits and cautions

### A recommended design may still fail

- **There's only one nudge.** A larger nudge, another axis or a longer flight may still topple a
  stable balance. One recommended box with a flat tail turns over in its fourth orbit when it's let
  go 1° off in another direction.
- **"Stable until it loses energy" passes,** and there's no damping unless you give some. So give
  your `damping_n_m_s`. Even 1e-10 rules out the box that's recommended in cases/loses-energy.json.
- **Each density is judged by itself.** The balance that passes may be another one at each, and
  nothing checks that the satellite stays upright on its way between them as the air changes.
- **Only the listed releases are tried, and for only that long.** Another release, or a longer
  flight, may still turn over. A slow fall from an unstable balance may outlast the flight, even
  from 0.01° beside it.
- **A chaotic flight, or one near a line, can go either way.** A tiny change in the numbers can then
  change the result of a nudge or a release, so try a few states close to each one that matters.
- **Very slow growth can be missed** where a face is edge on. A disturbance that takes more than
  about a quarter of its flight to double is missed, unless all twelve widen. One that only wanders
  wider over thousands of orbits doesn't count as growing. In cases/crease-undamped.json, some stay
  within a few times their size for 1,000 orbits, but are a hundred times as wide after 10,000.

### A good design may be refused

- **Very slow growth isn't checked by a flight** where a face is edge on. Nothing is flown if the
  worst side, or a steady fall on any side, takes over 1,000 orbits to double, or if the flight
  would take over some 600,000 swings. The balance is still said to double, though it may be stable.
- **A very faint hold counts as none,** even if it's about an axis that leaves the camera on target.
  The line is 10⁻⁸ of the largest possible twist, and near it the answer is ragged. At 1e-14 kg/m³,
  one square 3U passes with a boom of 2.22 m, and fails with one of 2.3 m. A cube with a box at the
  tip of its boom lists some twenty families, and their number can change with `--starts`.

### The search can miss or mislead

- **It can miss a balance,** even a stable one that's upside down in a recommended design. That's
  mostly in thick air, so confirm a final design with a larger `--starts`, such as 10,000.
- **It can mislead for a satellite that's very light for its air.** Such a file is accepted, and the
  report gives no hint. At 1e-9 kg/m³, the box in cases/plain-box.json rightly gets 24 balances at
  4 kg, 4 of them stable. At 100 g it gets 33. At 40 g it gets 20, none stable, and no upside-down
  warning.

### Some runs are slow, and some are given up

A flight takes longer the faster the satellite wobbles, and the more parts it has. These times are
for four cores.

| Run | Time |
|-|-|
| Either example | Under a second |
| A plain box or cube, from 1,000,000 starts | 3 or 4 seconds |
| A box that's within 0.1 µm of a cube | About 10 seconds |
| A few parts that weigh 40 g, with little damping, at 1e-9 kg/m³ | Some seconds, and up to a minute or two if they're lighter |
| One design of 100 parts, at three densities | About a minute |
| One boom of the example, flown from 100 states for 1,000 orbits | Up to two minutes |

**A flight from a nudge or a release is given up after 20 million steps,** which is about 600,000
swings, and the run then ends with an error. That takes thick air and little damping, and a light
satellite gets there soonest. But a 6 kg dart at 1e-9 kg/m³ does too, if `within_orbits` is 1,000.
The error says to check the units, and if they're right, try fewer orbits.

## What's proved, and what's tested

In short, the proofs show that the program is true to its own calculations. It recommends a design
just when one passes, picks the best that does, and never hides a stable upside-down balance that it
found for that design. Here and below, "stable" means that the program calls it stable.

The proofs take the calculated masses, twists, camera errors, growth rates and steps of a flight as
they come. So **it's only tested that the physics is right, that the search finds every balance, and
that the printed numbers are right.** The proofs cover runs that finish, and don't rule out a crash,
a needless error or a long wait.

### Step by step

**Limits and designs**
- *Proved:* Nothing is searched in air of more than 1e-9 kg/m³, for more than 10,000 designs or a
  `--starts` of more than 1,000,000, or with a `--rows` outside 1 to 1000. A file that's refused
  gets no report.
- *Proved:* Every boom length is studied with every trim mass, at every listed density. The choice
  is made from just those studies.
- *Only tested:* A run within the limits is accepted, and the values to try are evenly spaced and
  rising. The words of an error are only tested too, as are the output and exit code for a bad
  `--starts` or `--rows`.

**The search**
- *Proved:* No balance that's found is lost. Either it's listed, or the same rotation is, or a
  member of its family that aims no worse. The same goes for its twin, half a turn about the
  direction of flight, if that balances too.
- *Proved:* No list has two balances that are the same rotation, which means within 0.01°, give or
  take 0.00002°. That needs quaternions of length 1, and each one's length is checked on every run.
- *Proved:* Two balances are one family only if the search walked between them, perhaps by way of
  others. No member of a family is called stable. Going round a faint axis adds no member of a
  family.
- *Checked on every run:* Each listed balance's calculated net twist is under 10⁻⁸ of a rough bound
  on the largest that the satellite could meet. Drag has no twist about the direction of flight, so
  that part is held to a tighter bound.
- *Only tested:* Going round a faint axis finds the balances there. A walk stays within its family,
  and each family is listed just once.

**Verdicts**
- *Proved:* Each balance's camera error is the one that's calculated for its own orientation.
- *Proved:* Small disturbances are calculated on eight sides of each balance. If one grows on any
  side, the balance is called stable only if a flight of 1,000 orbits or more saw them stay small.
  If a flight saw that, it isn't said to double.
- *Proved:* Only the nudge can change that verdict, and only from stable to "topples". An
  upside-down balance always keeps its verdict.
- *Proved:* A balance that isn't upside down is called stable only if it was nudged and flown for
  all 200 orbits, and each step ended with a camera error within 10° of the balance's. It topples
  only if a step ended further off.
- *Only tested:* The nudge has the right size and axis, and the flight of small disturbances sees
  what really happens. So **it isn't proved that every stable balance is called stable.**

**Releases**
- *Proved:* A design is flown just if there are releases and its balances pass. It's then flown from
  every state at every density.
- *Proved:* A flight settles only if it ran all of its orbits, each from where the last one ended.
  No step ended more than 90° off, and none in the last 20 orbits ended beyond the camera's limit.
- *Proved:* A release settles just if both its flight and the one from 0.01° beside it do, and the
  worse of the two is the one that counts. A flight's outcome and its N follow from the widest error
  that was recorded for each orbit.
- *Only tested:* Those errors catch the top of a swing inside a step, and are no wider than the
  flight was. The limits on `release`, the motion that a state's numbers stand for, and the turn to
  beside it are only tested too.

**The choice**
- *Proved:* A design is recommended only if it has a stable balance within the camera's limit at
  every density, and all of its flights settle. If any design passes, one is recommended, and no
  other that passes aims better at its own worst density.
- *Proved:* If none passes, the one that's shown is [the closest](#which-design-is-chosen). Either
  way, the first design wins a tie.
- *Only tested:* The flights that settle are counted rightly.

**The report**
- *Proved:* The lists, the verdict and the warning are all of that one design. Without `--rows`, the
  lists have a row for each balance, and the warning has one for each stable balance that's off
  target.
- *Proved:* A row says "stable" just if its balance is. The report warns that the design could
  settle upside down just if one of its stable balances is upside down.
- *Proved:* If the design was flown, each flight has a row, which says "settles" or "turns over"
  just if it does. The table of designs has the right verdict for each, and the right yes or no
  under `stable upside down`.
- *Proved:* With `--rows N`, each list and the warning have rows for just their first N balances,
  and the warning also keeps every later one that's upside down. If any are left out, a last line
  gives their exact number. The design that's shown, the other sections and the exit code don't
  depend on N.
- *Proved:* The command prints that whole report and nothing else. It exits with 0 if a design
  passes, and with 1 if none does. A file that's refused, a design that can't be calculated, or a
  failed write gives 2, unless a closed pipe ends the run first.
- *Only tested:* **The printed numbers are right,** even the recommended boom length and trim mass,
  and a balance's angles and axes. The reasons for a refusal, the order of the rows and their layout
  as text are only tested too, and so is that the lists' headings don't depend on `--rows`.

### What the tests compare with

Whatever isn't called proved above is only tested. These are the main checks.

| What | Against |
|-|-|
| The printed balances' twists and camera errors | Newton's law and thin sheets of air, with none of the program's physics |
| Mass, inertia and outlines | Formulas, and a grid of rays |
| The growth of small disturbances | The textbook chart, and simulated flights, also of drawn satellites with a face edge on to the air |
| The nudged flight | A plainer method that uses the same twists. Drawn satellites' verdicts agree up to 1e-9 kg/m³, and one dart's stray agrees to 1% in air up to 100 times thicker |
| The flights from releases | That same method, to 0.05° over five orbits. A pendulum's energy for 1,020 orbits, a steady spin and a damped one |
| That the search finds every balance | Known answers, drawn square boxes with a boom, and a count that has to cancel |
| That a family is listed once | Known answers, and a plain method that tries every walk between balances |
| The report's text | A plain model of the rules, and the 33 whole reports in cases/ |
| That a square satellite is quick | The built program's time for a slightly wider box |
| Reading the file, and giving up on a flight | Examples, and runs of the built program |

## Working on it

`stet test --fix` runs the tests, and `stet prove` proves the claims. A change has to pass
`stet prove --thorough` and `stet test --thorough --scripts`. [NOTES.md](NOTES.md) has the rules that
must always hold, and the smaller ones that this page leaves out.

| Job | Modules in src/ |
|-|-|
| Reading the command and the file | main, description |
| The physics | body, silhouette, twist, attitude |
| Finding balances | search, settling, repeats, families, faint |
| Small disturbances | stability, and on a crease, where a face is edge on, crease and crease_flight |
| The nudge and the releases | nudge_flight and release_flight, which take their steps from motion, then outcome and trial |
| Studying each design, and choosing one | study, advice |
| The report | report, excerpt, wording |
| Mathematics | geometry, roots, singular |

Each module's tests are beside it. They share the satellites in samples.tests and the slow model in
plain_flight.tests, while physics.tests checks a report from first principles.
