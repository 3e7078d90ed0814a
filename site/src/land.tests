// Many claims speak of distances through `is_within`, so it's checked here against whole numbers.
test "a place is within a distance exactly when Pythagoras says so" {
  for distance in [0, 4, 7, 9, 17] {
    for east in -20..=20 {
      for south in -20..=20 {
        expect is_within(vec2(300, 100), vec2(F32(300 + east), F32(100 + south)), F32(distance))
          == (east * east + south * south <= distance * distance)
      }
    }
  }
}

test "a place that's too near the edge is brought straight in, and any other is left alone" {
  expect inside(vec2(-5, 310), 2) == vec2(2, 298)
  expect inside(vec2(500, -1), 0) == vec2(480, 0)
  expect inside(vec2(479, 150), 7) == vec2(473, 150)
  expect inside(vec2(3, 297), 2) == vec2(3, 297)
}
