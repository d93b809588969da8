import random
import ./samples { facing, random_rotation }

test "each rotation has one spelling" {
  noise = each(0.0, 1e-9, -1e-9)
  expect yaw_pitch_roll(facing(180 + noise, noise, -180 + noise)) == ["180.00°", "0.00°", "180.00°"]
  expect yaw_pitch_roll(facing(50, 90 + noise, 20)) == ["30.00°", "90.00°", "0.00°"]
  expect yaw_pitch_roll(facing(50, -90 + noise, 20)) == ["70.00°", "-90.00°", "0.00°"]
}

test "the angles that are shown describe the attitude" {
  var rng = random.new(1)
  for _ in 0..500 {
    attitude = Attitude { rotation: random_rotation(edit rng) }
    shown =
      yaw_pitch_roll(attitude).map(text => text.trim_suffix("°").to_float() else panic("{text}"))
    expect facing(shown[0], shown[1], shown[2]).turn_to(attitude).length().to_degrees() < 0.02
  }
}

expect stability(:grows(0.0712)) == "doubles in 0.071 orbits"
expect stability(:grows(12345.6)) == "doubles in 12346 orbits"
expect stability(:fragile) == "stable until it loses energy"
expect design(Design { boom_length: 2, trim_mass: 0.5 }) == "a boom of 2 m and a trim of 0.5 kg"
expect design(Design { boom_length: 0.1 + 0.2, trim_mass: none }) == "a boom of 0.3 m"

test "a table of balances" {
  leaning = Balance {
    attitude: facing(90, 0, 5),
    aim_error: 5,
    stability: :drifts,
    is_family: true,
  }

  flipped = Balance {
    attitude: facing(0, 0, 180),
    aim_error: 180,
    stability: :stable,
    is_family: false,
  }

  thin = Survey { density: 1e-12, balances: [leaning] }
  expect balance_table([thin, Survey { density: 2.5e-12, balances: [flipped] }]).lines() == [
    "  density  camera error     yaw  pitch     roll  down  ahead  disturbance",
    "    1e-12         5.00°  90.00°  0.00°    5.00°    +z     -y  drifts, one of a family",
    "  2.5e-12       180.00°   0.00°  0.00°  180.00°    -z     +x  stable, UPSIDE DOWN",
  ]
}
