test "a remainder is carried forward until it makes a whole part" {
  division = Division { parts: 10, total_weight: 4 }
  expect List.filled_by(4, before => division.share(before, 1)) == [2, 3, 2, 3]
}

test "every part belongs to the share that it was counted in" {
  division = Division { parts: each(1..13), total_weight: each(1..13) }
  for part in 0..division.parts {
    position = division.position_of(part)
    expect division.boundary(position) <= part < division.boundary(position + 1)
  }
}

test "the largest numbers don't overflow" {
  largest = Int.max_value()
  division = Division { parts: largest, total_weight: largest }
  expect division.share(1, largest - 1) == largest - 1
  expect division.position_of(largest - 1) == largest - 1
}
