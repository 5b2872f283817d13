import ./fixtures { at }

test "a triangle holds what's inside it or on its edge, and nothing else" {
  triangle = [at(0, 0), at(4, 0), at(0, 4)]
  expect is_supported(each(at(1, 1), at(2, 2), at(0, 4), at(3, 0)), triangle)
  expect not is_supported(each(at(3, 2), at(-1, 0), at(5, 0), at(4, 4)), triangle)
}

test "supports in a row hold only what's on the line between them" {
  row = [at(0, 0), at(2, 2), at(4, 4)]
  expect is_supported(at(3, 3), row)
  expect not is_supported(each(at(5, 5), at(-1, -1), at(2, 3)), row)
}

test "one support holds only what's right above it, and none hold nothing" {
  expect is_supported(at(1, 1), [at(1, 1)])
  expect not is_supported(at(1, 2), [at(1, 1), at(1, 1)])
  expect not is_supported(at(0, 0), [])
}

test "the narrowest miss is a miss" {
  expect not is_supported(at(999, 1000), [at(0, 0), at(1000, 1001), at(1000, 0)])
}
