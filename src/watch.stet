// Flies a satellite from any motion, and watches its camera error in each orbit.
import math { tau }
import ./geometry { Vector }
import ./motion { Motion, most_steps }
import ./twist { Model }

// The error that a step may make: in radians of attitude, and as a share of the turning, or of the
// orbit's rate if that's faster. It's less than the nudge's, since a wide swing across a crease can
// magnify an error a hundredfold in a few orbits.
const tolerance = 0.00003.to_radians()

// The most that the satellite and its orbit turn in a step, in radians. A steady spin makes no
// error to keep the steps short, and it could go right round between two looks at the camera.
const longest_turn = 0.25

// Rounding would swamp the orbit's own rate beside a turning of this many times as much.
const fastest_turning = 1e12

// How far a flight has come, the length of its next step, and how many more it may try.
data Progress { motion: Motion, step: F64, steps_left: Size }

// One orbit of a flight, with its largest camera error in degrees.
data Lap { end: Progress, widest: F64 }

// This has the sign of the camera error's rate of change.
fn rise(now: Motion, camera: Vector) -> F64 { now.turning.dot(now.attitude.down().cross(camera)) }

// Stops early if the satellite turns over. Returns none if it runs out of steps.
fn fly_orbit(model: Model, camera: Vector, start: Progress) -> Lap? {
  slope = model.slope(start.motion.attitude)
  var now = start.motion, step = start.step, steps_left = start.steps_left
  var left = tau, widest = now.attitude.aim_error(camera)
  while left != 0 and not (widest > 90) {
    if steps_left == 0 { return none }
    steps_left -= 1

    speed = 1 + now.turning.length()
    time = min(min(step, longest_turn / speed), left)
    estimate = now.estimate(model, slope, time)
    error = max(estimate.turn.length(), estimate.change.length() / speed)
    if error <= tolerance {
      next = estimate.corrected()
      widest = max(widest, next.attitude.aim_error(camera))

      // The top of a swing lies inside a step, so that's flown to and looked at too.
      (before, after) = (rise(now, camera), rise(next, camera))
      if before > 0 and after < 0 {
        top = now.estimate(model, slope, time * (before / (before - after))).corrected()
        widest = max(widest, top.attitude.aim_error(camera))
      }

      now = next
      left -= time
    }

    step = time * (0.8 * (tolerance / error).cbrt()).clamp(0.2, 2)
  }

  Lap { end: Progress { motion: now, step, steps_left }, widest }
}

// Returns the largest camera error in each orbit, in degrees. The list ends early if one is over
// 90°. Returns none if the satellite moves too fast to follow.
pub fn widest_errors(
  model: Model,
  camera: Vector,
  start: Motion,
  orbits: Size,
  limit: Size = most_steps,
) -> List<F64>? {
  if not (start.turning.length() < fastest_turning) { return none }

  // A step that's far longer than damping takes to stop the turning would miss it, and show no
  // error. The inertia's determinant is less than its least moment.
  step = 1e-6 / (1 + model.damping / model.inertia.determinant())
  var progress = Progress { motion: start, step, steps_left: limit }
  var errors = List<F64>()
  for _ in 0..orbits {
    lap = try fly_orbit(model, camera, progress)
    errors.push(lap.widest)
    if lap.widest > 90 { break }
    progress = lap.end
  }

  errors
}
