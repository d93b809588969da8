// Flies a satellite from a release by the full equations, and records its widest camera error in
// each orbit. Unlike the nudge's flight, it may start far from any balance, and already turning.
import math { tau }
import ./geometry { Vector }
import ./motion { Motion, Path, Waypoint, most_steps, next_step }
import ./twist { Model }

// The error that a step may make: in radians of attitude, and as a share of the turning, or of the
// orbit's rate if that's faster. It's less than the nudge's, since a wide swing across a crease can
// magnify an error a hundredfold in a few orbits.
const tolerance = 0.00003.to_radians()

// The most that the satellite and its orbit turn in a step, in radians. A steady spin makes no
// error to keep the steps short, and it could go right round between two looks at the camera.
const longest_turn = 0.25

// Rounding would swamp the orbit's own rate beside a turning of this many times as much.
const fastest_turning = 1e12

// How far a flight has come, the length of its next step, and how many more it may try.
data Progress { motion: Motion, step: F64, steps_left: Size }

// One orbit of a flight, with its largest camera error in degrees.
data Lap { end: Progress, widest: F64 }

// This has the sign of the camera error's rate of change.
fn rise(now: Motion, camera: Vector) -> F64 { now.turning.dot(now.attitude.down().cross(camera)) }

// It starts with one orbit to go, and no step's estimated error is over 0.00003°.
spec fn is_orbit_from(path: Path, model: Model, start: Motion) -> Bool {
  path.is_flown(model, model.slope(start.attitude), start, tau)
    and every point in path.points { not (point.turn_error > 0.00003.to_radians()) }
}

spec fn aims_within(path: Path, camera: Vector, degrees: F64) -> Bool {
  every point in path.points { not (point.motion.attitude.aim_error(camera) > degrees) }
}

// No step ends further off than the lap's widest, and only turning over cuts the orbit short.
spec fn Lap.is_flown(self, model: Model, camera: Vector, start: Motion) -> Bool {
  opaque
  any path: Path {
    is_orbit_from(path, model, start)
      and aims_within(path, camera, @widest)
      and identical(path.end().motion, @end.motion)
      and (@widest > 90 or path.end().left == 0)
  }
}

// Stops early if the satellite turns over. Returns none if it runs out of steps.
fn fly_orbit(model: Model, camera: Vector, start: Progress) -> Lap? {
  claim if result is some(lap) { lap.is_flown(model, camera, start.motion) }

  slope = model.slope(start.motion.attitude)
  var now = start.motion, step = start.step, steps_left = start.steps_left
  var left = tau, widest = now.attitude.aim_error(camera)
  spec var flown = Path.starting(now, left)
  while left != 0 and not (widest > 90) {
    invariant is_orbit_from(flown, model, start.motion) and aims_within(flown, camera, widest)
    invariant identical(flown.end().motion, now) and identical(flown.end().left, left)

    if steps_left == 0 { return none }
    steps_left -= 1

    speed = 1 + now.turning.length()
    time = min(min(step, longest_turn / speed), left)
    estimate = now.estimate(model, slope, time)
    turn_error = estimate.turn.length()
    error = max(turn_error, estimate.change.length() / speed)
    if error <= tolerance {
      next = estimate.corrected()
      widest = max(widest, next.attitude.aim_error(camera))

      // The top of a swing lies inside a step, so that's flown to and looked at too.
      (before, after) = (rise(now, camera), rise(next, camera))
      if before > 0 and after < 0 {
        top = now.estimate(model, slope, time * (before / (before - after))).corrected()
        widest = max(widest, top.attitude.aim_error(camera))
      }

      now = next
      left -= time
      spec reached = Waypoint { motion: now, step: time, turn_error, left }
      spec flown = Path { points: flown.points + [reached] }
      prove is_orbit_from(flown, model, start.motion)
    }

    step = next_step(time, error, tolerance)
  }

  Lap { end: Progress { motion: now, step, steps_left }, widest }
}

spec data Logbook { laps: List<Lap> }

// Each orbit starts where the last one ended, and `errors` has the widest of each.
spec fn Logbook.gives(self, model: Model, camera: Vector, start: Motion, errors: [F64]) -> Bool {
  @laps.size == errors.size and every i, lap in @laps {
    identical(lap.widest, errors[i])
      and lap.is_flown(model, camera, if i == 0 { start } else { @laps[i - 1].end.motion })
  }
}

// Returns the largest camera error in each orbit, in degrees. The list ends early if one is over
// 90°. Returns none if the satellite moves too fast to follow.
pub fn widest_errors(
  model: Model,
  camera: Vector,
  start: Motion,
  orbits: Size,
  limit: Size = most_steps,
) -> List<F64>? {
  claim if result is some(errors) {
    any logbook: Logbook { logbook.gives(model, camera, start, errors) }
  }

  // It's flown for the whole time, unless it turns over.
  claim if result is some(errors) {
    errors.size == orbits or any error in errors { error > 90 }
  }

  if not (start.turning.length() < fastest_turning) { return none }

  // A step that's far longer than damping takes to stop the turning would miss it, and show no
  // error. The inertia's determinant is less than its least moment.
  step = 1e-6 / (1 + model.damping / model.inertia.determinant())
  var progress = Progress { motion: start, step, steps_left: limit }
  var errors = List<F64>()
  spec var flown = Logbook { laps: [] }
  for orbit in 0..orbits {
    invariant errors.size == orbit and flown.gives(model, camera, start, errors)
    invariant identical(
      progress.motion,
      if orbit == 0 { start } else { flown.laps[orbit - 1].end.motion },
    )

    lap = try fly_orbit(model, camera, progress)
    errors.push(lap.widest)
    spec flown = Logbook { laps: flown.laps + [lap] }
    prove flown.gives(model, camera, start, errors)
    if lap.widest > 90 { break }
    progress = lap.end
  }

  errors
}
