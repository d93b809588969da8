# Reviews

Bugs 1 to 3 have been mended since, and so have the first two gaps of the second look. The other gaps
stand.

## 2027-01-09, of e382063

Two bugs were found. Neither is in `--rows`.

**Tried:**
- `--rows` at six sizes on every file in cases/ and examples/, against the full report, and odd values
  of it and of `--starts`. Extreme numbers, nulls, repeated keys, a link, a folder and a report piped
  back in. Nothing crashed.
- 500 drawn CubeSats, each also with 10,000 starts and in turned axes. No exit code changed. 25 booms
  and trims gave the same counts of balances as the same parts written as boxes.
- A separate model, with its own outlines and a Runge-Kutta flight. It agreed on 7,422 balances and 194
  nudges. Of 144 releases, ten differed, by up to 7° or one orbit, and none in its kind of outcome. Most
  of the ten are chaotic. It then flew some 8,000 balances from tiny disturbances, which found bug 1.

### Bug 1: a stable balance is said to double, so a good design is refused and a warning is lost

    {"altitude_km": 400, "densities_kg_m3": [3e-12], "damping_n_m_s": 1e-6,
     "camera": {"direction": [1, 0, 0], "max_error_deg": 10},
     "boxes": [{"size_m": [0.2, 0.1, 0.1], "mass_kg": 2.6}],
     "panels": [{"size_m": [0.1, 0, 0.2], "center_m": [0, 0.05, -0.15], "mass_kg": 0.3},
                {"size_m": [0, 0.1, 0.3], "center_m": [0, 0, -0.2], "mass_kg": 0.1}]}

**Right:** it's recommended, for its balance at yaw -12.66°, pitch -90°, roll 0°, with a warning of
the upside-down one at -167.34°, 90°, 0°. In the separate model, each was turned by 0.001°, 0.03° and
1°, about 20 random axes each. No disturbance reached 1.7 times its first size, and after 60 orbits
all were under a thousandth of it. README.md's own nudge dies away too.

**It did:** both rows say "doubles in 3.6 orbits". It exits with 1, and says "disturbances grow in
every balance that's on target" and "No stable balance was found that's upside down or off target".

The same can leave a recommended design with a short warning:

    {"altitude_km": 400, "densities_kg_m3": [1e-12], "damping_n_m_s": 1e-6,
     "camera": {"direction": [0, 0, 1], "max_error_deg": 10},
     "boxes": [{"size_m": [0.1, 0.1, 0.1], "mass_kg": 1.3}],
     "panels": [{"size_m": [0, 0.1, 0.2], "center_m": [0, 0.1, 0], "mass_kg": 0.3}]}

**Right:** three upside-down balances are in the warning. Those at yaw -102.13° and -77.87°, with roll
180°, bring all of the same disturbances back to rest. **It did:** those two say "doubles in 3.2
orbits", and the warning has only the one at yaw 90°.

Each of these has a face edge on to the air, and NOTES.md does say that such a balance has to be
stable on all eight sides. But README.md says that "doubles" means that a disturbance grows, and
SPEC.md and rule 6 say that every stable upside-down balance that's found is reported. It isn't rare:
of 700 drawn boxes with one or two panels, over 25 had a balance that's said to double, where the
disturbance that was tried died away.

### Bug 2: a large `--starts` takes minutes for a plain 3U or 1U CubeSat

    {"altitude_km": 500, "densities_kg_m3": [1e-12],
     "camera": {"direction": [0, 0, 1], "max_error_deg": 10},
     "boxes": [{"size_m": [0.1, 0.1, 0.34], "mass_kg": 4}]}

**Right:** seconds. README.md advises a larger `--starts`, allows 1,000,000, and doesn't warn of this.
With a first side of 0.105 m, the same box takes 0.4 s for 100,000 starts and 3.4 s for 1,000,000.

**It did:** 52 s for 100,000 starts, and 4½ minutes for 1,000,000, on one core of four, to list the
same 6 families as the default does in 0.1 s. A cube of 0.1 m and 1.3 kg, which has one family, took
11 s for 30,000, and was stopped after 9 minutes at 1,000,000.

### Gaps for the owner to decide
README.md or NOTES.md names each of these. Each was seen, and could hurt a team.

- **Another nudge of 1° can turn a recommended design over.** Take a box of `[0.34, 0.1, 0.2]` and
  8 kg, and a panel of `[0.3, 0.3, 0]` and 0.3 kg at `[-0.32, 0, 0]`, at 400 km and 3e-11 kg/m³, with
  damping of 1e-7 and the camera on +z. It's recommended, as stable at pitch -1.25°. Released at rest
  from `[0.57, -1.82, -0.57]`, which is 1° away, it turns over in orbit 4. Should there be more nudges?
- **The suitable balance can be another one at each density.** Take a box of `[0.2, 0.1, 0.34]` and
  8 kg, and a panel of `[0, 0.1, 0.1]` and 0.3 kg at `[0, 0.1, 0]`, at 400 km, with damping of 1e-6 and
  the camera on +z. It's recommended at yaw 11.46° for 1e-13 kg/m³, and at yaw -90° for 1e-11. Nothing
  checks that it stays upright on the way. Should the report point that out?
- **The default search can miss stable upside-down balances of a recommended design.** Take a cube of
  0.1 m and 1.3 kg, a box of `[0.04, 0.03, 0.02]` and 0.26 kg at its center, and a panel of
  `[0.2, 0, 0.2]` and 0.05 kg at `[0.15, 0.05, 0]`, yawed 15°, at 300 km and 1e-10 kg/m³, with damping of
  1e-4 and the camera on +z. The warning has two rows. `--starts 10000` finds two more, at 91.53°.
- **A very light satellite gets a wrong answer, with no warning in the report.** At 40 g and
  1e-9 kg/m³, cases/plain-box.json has no stable balance and no upside-down warning, as README.md says.
  At 100 g it lists 33 balances, not 24. Should such a file be refused, or its report say so?
- **A design that any friction would topple is recommended.** A box of `[0.1, 0.21, 0.2]` and 4 kg, at
  500 km and 1e-12 kg/m³ with the camera on +z, exits with 0 on "stable until it loses energy". With
  damping of 1e-10 it's refused. No damping is the default.

## 2027-01-09, a second look, of d7c3e33

One bug was found, and it's about time, not a wrong answer. The code hasn't changed since the review
above, so its bugs and gaps still stand.

**Tried:**
- 1,200 drawn symmetric satellites: darts, wings, crosses, sails and booms, most with damping. Nothing
  crashed. All but the slowest were run again with their parts moved and reordered, and with 12,000
  starts. No exit code changed. About 600 square boxes with a boom then gave the first gap below.
- A new separate model. It flew 2,254 stable balances from tiny disturbances, and found none that
  grows, though a few swing very slowly in yaw. It also flew from random attitudes, and the 1,419
  flights that came to rest showed no missed or misjudged balance.
- 1,611 releases against that model, with heavy damping and spins of up to 10° a second. 52 differed,
  six of them in their kind of outcome. They look chaotic or right on a line, but I didn't trace each.
  Undamped flights of 1,000 orbits in thick air showed no false settling.
- One satellite as a box, as 40 slices, as 40 copies, and as six walls. The counts of balances agreed.
- A byte order mark, UTF-16, a file cut short, two documents in one file, deep nesting, odd file
  names, a full disk, and closed input and output. Each worked, or gave a clear error.

### Bug 3: a sweep of booms takes minutes for a plain 3U CubeSat, with the default starts

    {"altitude_km": 500, "densities_kg_m3": [1e-14, 3e-14, 1e-13], "damping_n_m_s": 1e-5,
     "camera": {"direction": [0, 0, 1], "max_error_deg": 10},
     "boxes": [{"size_m": [0.1, 0.1, 0.34], "mass_kg": 4}],
     "boom": {"root_m": [0, 0, -0.17], "direction": [0, 0, -1], "width_m": 0.01, "kg_per_m": 0.02,
              "tip_mass_kg": 0.1, "length_m": {"from": 0, "to": 4, "count": 201}}}

**Right:** seconds. With a first side of 0.105 m, the same file takes 11 s. It has one box, in thin
air, and 201 of the 10,000 designs that are allowed, so none of README.md's warnings on time applies.

**It did:** 2 minutes 47 s, on all four cores. Like bug 2, it takes a square satellite, but it needs no
`--starts`. So time this file too when bug 2 is mended.

### More gaps for the owner to decide
README.md or NOTES.md names each of these. Each was seen, and could hurt a team.

- **The default search can refuse a good design.** NOTES.md keeps 1,024 starts since more had never
  gained a recommendation, but 2 of those 600 boxes gained one. Take a box of `[0.5, 0.5, 0.6]` and
  60 kg, with a boom of 2 m from `[0, 0, -0.3]` along -z (0.005 m wide, 0.03 kg/m, a tip of 0.05 kg), at
  500 km and 1e-12 kg/m³, with damping of 1e-4 and the camera on +z, within 30°. It exits with 1, and
  says "disturbances grow in every balance that's on target" and "No stable balance was found that's
  upside down or off target". `--starts 2000` recommends it, at 16.99°. With 10,000 there are eight
  stable balances, four of them upside down, and the separate model agreed on one of each kind.
  Should the default be larger, or should a refusal suggest `--starts`?
- **A release that sits on an unstable balance "settles", and earns a recommendation.** Take a box of
  `[0.1, 0.2, 0.21]` and 5 kg, at 400 km and 1e-12 kg/m³, with damping of 1e-6 and the camera on +z,
  within 10°. Give it 30 orbits and the one state `{}`, which is the default of all zeros. It "settles
  after 0 orbits" and is recommended, though the same report says that this very orientation "doubles
  in 0.36 orbits". With a yaw of 0.001° it turns over in orbit 7, in the separate model too. README.md
  advises trying nearby states, but the report gives no hint. Should such a flight count as settling?
- **A square satellite is refused in thin air for a longer boom, and passes with a shorter one.** In
  bug 3's file, a boom of 2.22 m passes, and one of 2.3 m or 3 m fails, with no stable balance at
  1e-14 kg/m³. The 3 m one is said to drift there, and is stable at both thicker densities. That's
  the line of 10⁻⁸. Should a faint hold on yaw, which leaves the camera on target, rule a design out?
- **A satellite of ordinary weight can have its flight given up.** README.md warns of light ones. Take
  a box of `[0.2, 0.1, 0.34]` and 6 kg, and two panels of `[0.3, 0.1, 0]` and 0.1 kg at
  `[-0.24, 0, ±0.22]`, pitched ±20°, at 400 km and 1e-9 kg/m³, with no damping and the camera on +z,
  within 10°. Released at a pitch of 6° with 100 orbits, it's recommended. With 1,000, it runs for
  2½ minutes and exits with 2, saying "wobbles too fast to calculate with. Check the units." The units
  are right. Should the error name `within_orbits`?
