fn spots_of(count: Size, links: [(Int, Int)]) -> List<(Int, F64)> {
  arrange(count, links).spots.map(spot => (spot.column, spot.row))
}

expect spots_of(0, []) == []

test "a place is a column further out for each link, and is centered on those that it leads to" {
  expect spots_of(4, [(0, 1), (2, 0), (2, 3)]) == [(0, 0.5), (1, 0.0), (1, 1.0), (2, 1.0)]
}

test "a group that has no link to headquarters goes below, and then the places with no links" {
  expect spots_of(5, [(2, 3)]) == [(0, 0.0), (0, 2.5), (0, 1.25), (1, 1.25), (1, 2.5)]
}

test "no two places overlap or leave the picture, and no link skips a column" (
  pairs: List<(u8, u8)>,
) {
  count = 24
  links = pairs.map(((a, b)) => (Int(a) % count, Int(b) % count)).filter(((a, b)) => a != b)
  Placement { spots, columns, rows } = arrange(count, links)
  for (a, b) in links { expect (spots[a].column - spots[b].column).abs() <= 1 }
  for i, spot in spots {
    expect 0 <= spot.column < columns and -0.001 < spot.row < rows - 0.999
    for other in spots[..i] {
      expect other.column != spot.column or (other.row - spot.row).abs() > 0.999
    }
  }
}
