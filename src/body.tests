import vectors { vec3 }
import extra/space { Mat3 }
import ./geometry { yaw_pitch_roll }
import ./samples { block, is_near, is_near_matrix }

test "a box and a panel have the textbook's moments of inertia, wherever they are" {
  box = Body([block([1, 2, 3], [5, 6, 7], 12)])
  expect box.mass == 12 and is_near(box.center_of_mass, vec3(5.0, 6.0, 7.0), 1e-12)
  expect is_near_matrix(box.inertia, Mat3.from_scale(vec3(13.0, 10.0, 5.0)), 1e-12)

  panel = Body([block([1, 0, 3], [0, 0, 0], 12)])
  expect is_near_matrix(panel.inertia, Mat3.from_scale(vec3(9.0, 10.0, 1.0)), 1e-12)
}

test "a turned box takes its moments with it" {
  box = Body([Block(vec3(1.0, 2.0, 3.0), origin, yaw_pitch_roll(90, 0, 0), 12)])
  expect is_near_matrix(box.inertia, Mat3.from_scale(vec3(10.0, 13.0, 5.0)), 1e-12)
}

test "two point masses on a diagonal have a product of inertia, and catch no air" {
  pair = Body([block([0, 0, 0], [0, 0, 0], 3), block([0, 0, 0], [4, 4, 0], 1)])
  expected = Mat3 { x: vec3(12.0, -12.0, 0.0), y: vec3(-12.0, 12.0, 0.0), z: vec3(0.0, 0.0, 24.0) }
  expect is_near(pair.center_of_mass, vec3(1.0, 1.0, 0.0), 1e-12)
  expect is_near_matrix(pair.inertia, expected, 1e-12)
  expect pair.surfaces.is_empty()
}

test "three stacked cubes have the inertia of one long box" {
  stack = Body([-1.0, 0.0, 1.0].map(z => block([1, 1, 1], [0, 0, z], 2)))
  expect is_near_matrix(stack.inertia, Body([block([1, 1, 3], [0, 0, 0], 6)]).inertia, 1e-12)
}
