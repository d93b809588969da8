// These tests run the real main on a simulated machine.
import server/scenarios { CommandResult, run_command }
import ./samples { boom_example, box_file, trim_example }

// Each is a description, NAME.json, and the report that it should get, NAME.txt.
const cases = embed "../cases/"

fn case_file(name: Str) -> Text {
  (_, bytes) = cases.first_where(file => file.0 == name) else panic("there's no {name}")
  bytes.utf8() else panic("{name} is text")
}

fn plain_box_in(densities: Str) -> Text { case_file("plain-box.json").replace("1e-09", densities) }

fn with_tool(scene: fn()) { scenarios.run(main, autostart: false, scene) }

fn run(input: [u8]) -> CommandResult { run_command("- --starts 50", input: input) }

// Whole reports

// The file in cases/, the command's arguments, and its exit code.
const whole_reports: List<(Str, Str, u8)> = [
  // The description
  ("plain-box", "-", 0),                // Air of exactly 1e-9 kg/m³ is allowed.
  ("tilted-boom", "- --rows 3", 0),     // Its boom, camera and parts are all at an angle.
  ("boom-and-trim", "- --rows 2", 0),   // Every length is tried with every mass.
  ("nothing-stable", "- --rows 2", 1),  // No design is any closer than the first.

  // The search
  ("faint-hold", "- --rows 2", 0),        // The default starts find a square box's faint holds.
  ("square-3u", "- --starts 100000", 1),  // Many starts give the same few families.
  ("square-cube", "- --starts 100000", 1),

  // Small disturbances
  ("loses-energy", "- --starts 0 --rows 8", 0),         // Only the orbit's spin holds it,
  ("loses-energy-damped", "- --starts 0 --rows 8", 1),  // so damping topples it.
  ("crease-two-panels", "-", 0),                        // Its only stable balances are on a crease.
  ("crease-damped", "- --rows 6", 0),
  ("crease-undamped", "- --rows 6", 0),  // They don't die away, and the nudge topples two.

  // The nudge
  ("fin", "-", 1),                // It tumbles after some 40 orbits,
  ("fin-damped", "-", 0),         // unless it has damping.
  ("flat-roof", "-", 1),          // It flips in its first orbit, despite its damping.
  ("shelf", "-", 1),              // Its balances at exactly 90° survive.
  ("fin-two-densities", "-", 1),  // It topples at only one of them.
  ("square-boom", "-", 0),        // It turns about the camera's axis, which doesn't count.
  ("fin-trimmed", "-", 0),        // The designs that aim better topple.

  // Releases
  ("release-boom", "-", 0),          // The boom that aims best settles too slowly.
  ("release-none-settles", "-", 1),  // Two booms settle as often, and the better aim is shown.
  ("release-near-cube", "-", 1),     // It moves so slowly that long steps could miss a swing.
  ("release-flat-roof", "-", 1),     // It turns over from under 2° off its balance.
  ("release-fast-spin", "-", 0),     // Its damping stops a spin of 3° a second in time.
  ("release-none-flown", "-", 1),    // No design aims well enough to be flown.

  // Releases that sit on an unstable balance, and are judged by where they fall
  ("release-on-a-point", "- --rows 4", 1),
  ("release-falls-and-settles", "- --rows 4", 0),

  // --rows, which shortens the tables of balances and no others
  ("rows-boom", "- --rows 4", 0),
  ("rows-families", "--rows 1 - --starts 2000", 1),
  ("rows-off-target", "- --rows 5", 1),  // The warning's five rows cover two densities.
  ("rows-all-but-one", "- --rows 23", 0),
  ("rows-all", "- --rows 24", 0),
  ("rows-all", "- --rows 1000", 0),
  ("rows-all", "-", 0),
  ("rows-release", "- --rows 2", 0),
]

test "each file in cases/ gets its whole report" with scenarios {
  set_time_limit(120s)
  (name, arguments, exit_code) = each(whole_reports)
  with_tool(() => {
    expect run_command(arguments, input: case_file("{name}.json"))
      == CommandResult { exit_code, stdout: case_file("{name}.txt") }
  })
}

test "no file in cases/ is left out of that list" {
  for (file, _) in cases {
    expect whole_reports.any(listed => listed.0 == file.cut('.').0)
  }
}

// Parts of reports

// The trim of 0.3 kg at -0.15 m cancels the telescope's 0.9 kg at 0.05 m.
test "the best trim puts the center of mass in the middle, and comes with its warning"
    with scenarios {
  set_time_limit(120s)
  with_tool(() => {
    result = run(trim_example)
    expect result.exit_code == 0 and result.stderr == ""
    expect result.stdout.starts_with("Balances of a trim of 0.3 kg\n")
    expect result.stdout.contains("  center of mass         0, 0, 0 m\n")
    expect result.stdout.contains("At 4e-12 kg/m³: 24 balances, 4 stable\n")
    expect result.stdout.contains("     0.25  0.58°   2.37°    6.12°  fails        yes\n")
    expect result.stdout.ends_with("""
            0.5  2.07°   8.78°  155.90°  fails        yes

      Recommended: a trim of 0.3 kg
      At every listed density, it has a stable balance with the camera within 0.00° of straight down.
        density  camera error    yaw  pitch   roll  down  ahead  disturbance
          1e-12         0.00°  0.00°  0.00°  0.00°    +z     +x  stable
          4e-12         0.00°  0.00°  0.00°  0.00°    +z     +x  stable
          1e-11         0.00°  0.00°  0.00°  0.00°    +z     +x  stable

      Warning: it could also settle upside down. These balances are stable too.
        density  camera error      yaw  pitch     roll  down  ahead  disturbance
          1e-12       180.00°    0.00°  0.00°  180.00°    -z     +x  stable, UPSIDE DOWN
          1e-12       180.00°  180.00°  0.00°  180.00°    -z     -x  stable, UPSIDE DOWN
          4e-12       180.00°    0.00°  0.00°  180.00°    -z     +x  stable, UPSIDE DOWN
          4e-12       180.00°  180.00°  0.00°  180.00°    -z     -x  stable, UPSIDE DOWN
          1e-11       180.00°    0.00°  0.00°  180.00°    -z     +x  stable, UPSIDE DOWN
          1e-11       180.00°  180.00°  0.00°  180.00°    -z     -x  stable, UPSIDE DOWN

      """)
  })
}

test "the warning repeats every stable upside-down balance in the lists" with scenarios {
  set_time_limit(120s)
  with_tool(() => {
    (lists, some(warning)) = run(boom_example).stdout.cut_text("Warning:") else panic("it warns")
    flipped = [lists, warning].map(part => {
      part.lines().filter(line => line.contains("UPSIDE DOWN")).map(line => line.words().list())
    })

    expect flipped[0].size == 6 and flipped[0] == flipped[1]
  })
}

test "--rows leaves no upside-down balance out of the warning" with scenarios {
  set_time_limit(120s)
  with_tool(() => {
    result = run_command("- --rows 1", input: case_file("shelf.json"))
    expect result.exit_code == 1 and result.stdout.ends_with("""
      Warning: it could also settle upside down. These balances are stable too.
        density  camera error      yaw   pitch     roll  down  ahead  disturbance
          1e-12        90.00°    0.00°  90.00°    0.00°    -x     +z  stable
          1e-12       177.86°    0.00°   2.14°  180.00°    -z     +x  stable, UPSIDE DOWN
          1e-12       177.86°  180.00°  -2.14°  180.00°    -z     -x  stable, UPSIDE DOWN
        and 1 more

      """)
  })
}

test "a refusal says what went wrong at each density" with scenarios {
  with_tool(() => {
    (size, camera, reason) = each(
      (
        "[0.1, 0.1, 0.3]",
        "[0, 0, 1]",
        "a balance is on target, but nothing holds it about one axis",
      ),
      ("[0.2, 0.1, 0.3]", "[1, 0, 0]", "disturbances grow in every balance that's on target"),
      ("[0.2, 0.1, 0.3]", "[1, 0, 1]", "the best stable balance is 45.00° off"),
      ("[0.1, 0.1, 0.3]", "[1, 0, 1]", "no balance that was found is on target, or stable"),
    )

    result = run(box_file(`"damping_n_m_s": 1e-6,`, size, camera))
    expect result.exit_code == 1 and not result.stdout.contains("Recommended")
    expect result.stdout.contains("  At 0 kg/m³, {reason}")
    expect result.stdout.contains("  At 1e-12 kg/m³, {reason}")
  })
}

test "one density too many loses the recommendation, but not the warning" with scenarios {
  set_time_limit(120s)
  with_tool(() => {
    result = run(boom_example.replace("5e-13]", "5e-13, 5e-12]"))
    expect result.exit_code == 1 and result.stdout.contains("\nThe closest is a boom of ")
    expect result.stdout.contains("  At 5e-12 kg/m³, ") and not result.stdout.contains("  At 5e-13")
    expect result.stdout.contains("Warning: it could also settle upside down")
  })
}

// With no damping, air pumps up every wobble of this lopsided satellite, whatever its boom. In a
// vacuum, it's 82° off with no boom, and 1.22° off with one of 0.5 m.
test "the closest design aims best, even if no design is stable at one density" with scenarios {
  set_time_limit(120s)
  lopsided = boom_example
    .replace(`"damping_n_m_s": 1e-5,`, "")
    .replace("2e-14, 1e-13, 5e-13", "0, 5e-13")
    .replace(`[0, 0, 1], "max_error_deg": 10`, `[0.1, 0, 1], "max_error_deg": 1`)
    .replace("0.06, 0, 0.05", "0.06, 0.01, 0.05")
    .replace(`"to": 4, "count": 9`, `"to": 1, "count": 3`)

  with_tool(() => {
    result = run(lopsided)
    expect result.exit_code == 1 and result.stdout.contains("""
      The closest is a boom of 0.5 m.
        At 0 kg/m³, the best stable balance is 1.22° off.
      """)
  })
}

// The sail keeps it nose first, and gravity keeps the longer side of its bus upright.
const drag_sail = """
  \{
    "altitude_km": 200, "densities_kg_m3": [1e-9], "damping_n_m_s": 1e-2,
    "camera": \{"direction": [0, 0, 1], "max_error_deg": 5},
    "boxes": [\{"size_m": [0.34, 0.1, 0.105], "mass_kg": 4}],
    "panels": [\{"size_m": [0, 3, 3], "center_m": [-0.5, 0, 0], "mass_kg": 0.3}]
  }
  """

test "strong drag doesn't hide gravity's hold on the roll" with scenarios {
  set_time_limit(120s)
  with_tool(() => {
    result = run(drag_sail)
    expect result.exit_code == 0
    expect result.stdout.contains("1e-09         0.00°  0.00°  0.00°  0.00°    +z     +x  stable\n")
    expect result.stdout.contains("Warning: it could also settle upside down")
  })
}

test "the default search finds all eight stable balances of a square box with a boom"
    with scenarios {
  set_time_limit(120s)
  (length, error) = each(("1", "7.34°"), ("2", "16.99°"), ("3", "22.60°"))
  untrimmed = case_file("faint-hold.json")
    .replace(`"to": 1, "count": 2`, `"to": 0, "count": 1`)
    .replace(`"from": 2, "to": 2`, "\"from\": {length}, \"to\": {length}")

  with_tool(() => {
    result = run_command("-", input: untrimmed)
    (lists, some(warning)) = result.stdout.cut_text("Warning:") else panic("it warns")
    expect result.exit_code == 0 and lists.contains(" balances, 8 stable\n")
    expect lists.contains("within {error} of straight down") and warning.count("UPSIDE DOWN") == 4
  })
}

// Errors

fn complaint(message: Str) -> CommandResult {
  CommandResult { exit_code: 2, stderr: "satpoint: {message}\n" }
}

test "a mistake gets one line and exit code 2" with scenarios {
  set_time_limit(120s)
  with_tool(() => {
    expect run_command("x") == complaint(`"x": no such file or folder`)
    expect run(box_file(size: "[1, 0, 1]"))
      == complaint(`-: "boxes[0].size_m": needs three sides of more than 0`)

    dragged = `[1e-32, 4e-32, 1e-9], "drag_coefficient": 2.2e20`
    expect run(trim_example.replace("[1e-12, 4e-12, 1e-11]", dragged))
      == complaint("the drag is too strong to calculate with. Check the units.")

    expect run_command(each("", "- --starts -1")).exit_code == 2
  })
}

test "a misspelled field or a null release isn't passed over" with scenarios {
  (field, message) = each(
    (
      `"drag_coeficient": 2.6`,
      "line 1: drag_coeficient isn't allowed here. Did you mean drag_coefficient?",
    ),
    (`"release": null`, "can't have a release that's null"),
  )

  bus = `{"altitude_km": 500, "densities_kg_m3": [1e-12], `
    + `"camera": {"direction": [0, 0, 1], "max_error_deg": 10}, `
    + `"boxes": [{"name": "bus", "size_m": [0.2, 0.1, 0.34], "mass_kg": 6}], `
  with_tool(() => { expect run(bus + field + "}") == complaint("-: {message}") })
}

// Its inertia and its drag are in range, but its outline is all rounding, or else overflows.
const vast = """
  \{
    "altitude_km": 400, "densities_kg_m3": [1e-13],
    "camera": \{"direction": [0, 0, 1], "max_error_deg": 10},
    "boxes": [
      \{"size_m": [0.15, 1e150, 0.34], "yaw_pitch_roll_deg": [0, 0, 66], "mass_kg": 2},
      \{"size_m": [0.25, 0.2, 0.1], "center_m": [0, 0, -1e150], "mass_kg": 30}
    ]
  }
  """

// Rounding would swamp its inertia about its length.
const needle = """
  \{
    "altitude_km": 500, "densities_kg_m3": [1e-12],
    "camera": \{"direction": [0, 0, 1], "max_error_deg": 10},
    "boxes": [\{"size_m": [1, 1e-9, 1e-9], "mass_kg": 1}]
  }
  """

test "a satellite that's too long and thin is an error" with scenarios {
  set_time_limit(120s)
  file = each(vast, vast.replace("1e150", "1e99")[..], vast.replace("1e150", "1e60")[..], needle)
  with_tool(() => {
    expect run(file) == complaint(
      "the satellite is too large, too small or too thin to calculate with. Check the units."
    )
  })
}

const too_thick = "can be 1e-9 kg/m³ at most, or the air is too thick to orbit in"

test "air of more than 1e-9 kg/m³ is an error, wherever it is in the list" with scenarios {
  set_time_limit(120s)
  (densities, index) = each(
    ("1e-07", 0),
    ("1e-12, 1.001e-09, 0", 1),
    ("0, 1e-9, 1.0000000000000003e-9", 2),  // It's the next F64 after the limit,
    ("0, 1e999", 1),                        // and this is past the last.
  )

  with_tool(() => {
    expect run_command("-", input: plain_box_in(densities))
      == complaint("-: \"densities_kg_m3[{index}]\": {too_thick}")
  })
}

// An empty count leaves its part out.
fn swept_box(booms: Str, trims: Str) -> Text {
  boom = """
    "boom": \{
      "root_m": [0, 0, -0.17], "direction": [0, 0, -1], "width_m": 0.01, "kg_per_m": 0.02,
      "tip_mass_kg": 0.2, "length_m": \{"from": 0, "to": 4, "count": {booms}}
    },
    """
  trim = """
    "trim": \{"position_m": [0, 0, -0.15], "mass_kg": \{"from": 0, "to": 0.5, "count": {trims}}},
    """
  parts = (if booms == "" { "" } else { boom }) + (if trims == "" { "" } else { trim })
  plain_box_in("1e-12").replace(`"boxes"`, parts + `"boxes"`)
}

const too_many = "asks for too many designs: the limit is 10000"

test "more than 10,000 designs is an error, however large the counts are" with scenarios {
  set_time_limit(120s)
  (booms, trims, place) = each(
    ("1000000000000", "", ""),
    ("137", "73", ""),
    ("10001", "", ""),
    ("", "10001", ""),
    ("4294967296", "4294967296", ""),                    // In 64 bits, their product would be 0,
    ("9223372036854775807", "9223372036854775807", ""),  // and here 1.
    ("9223372036854775808", "2", `"boom.length_m.count": `),
    ("", "1000000000000000000000000000000000000000000", `"trim.mass_kg.count": `),
  )

  with_tool(() => {
    expect run_command("-", input: swept_box(booms, trims)) == complaint("-: {place}{too_many}")
  })
}

test "a release that's out of bounds, or too fast to follow, gets no report" with scenarios {
  set_time_limit(120s)
  (altitude, release, message) = each(
    ("500", `{"within_orbits": 30, "states": []}`, `-: "release.states": needs 1 to 100 states`),
    (
      "500",
      `{"within_orbits": 1001, "states": [{}]}`,
      `-: "release.within_orbits": must be 1 to 1000`,
    ),
    (
      "1e100",
      `{"within_orbits": 1, "states": [{"turning_deg_s": [0, 0, 1]}]}`,
      "the satellite wobbles too fast to calculate with. Check the units.",
    ),
  )

  box = """
    \{
      "altitude_km": {altitude}, "densities_kg_m3": [0], "release": {release},
      "camera": \{"direction": [0, 0, 1], "max_error_deg": 10},
      "boxes": [\{"size_m": [0.2, 0.1, 0.34], "mass_kg": 6}]
    }
    """

  with_tool(() => { expect run_command("-", input: box) == complaint(message) })
}

test "more than 1,000,000 starts is an error, however many more" with scenarios {
  set_time_limit(120s)
  starts = each("1000000000000", "1000001", "9223372036854775807", "99999999999999999999999")
  with_tool(() => {
    expect run_command("- --starts {starts}", input: plain_box_in("0"))
      == complaint("--starts must be 0 to 1000000 (see --help)")
  })
}

test "--rows has to be a whole number from 1 to 1000" with scenarios {
  set_time_limit(120s)
  rows = each("0", "1001", "-1", "2.5", "2.0", "1e2", "two", "", "99999999999999999999999")
  with_tool(() => {
    expect run_command("- --rows={rows}", input: plain_box_in("0"))
      == complaint("--rows must be a whole number from 1 to 1000 (see --help)")
  })
}

// The help

test "the help gives the limit on --starts" with scenarios {
  with_tool(() => {
    expect run_command("--help").stdout.lines().any(line => {
      line.contains("--starts N") and line.contains("0 to 1000000")
    })
  })
}

test "the help describes --rows" with scenarios {
  with_tool(() => {
    expect run_command("--help").stdout.lines().any(line => {
      line.contains("--rows N") and line.contains("first N rows") and line.contains("1 to 1000)")
    })
  })
}
