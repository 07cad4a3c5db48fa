import vectors { vec2 }

test "a surface's coordinates are as its user sees them" {
  // A wall on the user's right, facing them. Its right is toward their back.
  wall = Surface.of(vec3(1.0, 2.0, 3.0), vec2(1.0, 1.0), vec3(-5.0, 0.0, 0.0), vec3(1.0, 2.0, 0.0))
    else panic("the wall is sound")

  expect wall.to_local(vec3(0.5, 2.25, 4.0)) == vec3(1.0, 0.25, 0.5)
  expect wall.to_world(vec2(1.0, 0.25), 0.5) == vec3(0.5, 2.25, 4.0)
  expect wall.contains(vec2(0.5, -0.5)) and not wall.contains(vec2(0.51, 0.0))
  expect wall.contains(vec2(0.51, 0.0), margin: 0.02)
}

test "an up that's all but parallel to the facing is refused" {
  expect Surface.of(vec3(0.0, 0.0, 0.0), vec2(1.0, 1.0), vec3(0.0, 0.0, 1.0), vec3(0.0, 1e-12, 1.0))
    is none
}
