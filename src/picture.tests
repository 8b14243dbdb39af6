test "a segment runs straight and unbroken from one end to the other, in any direction" (
  east: i8,
  south: i8,
) {
  from = Dot { x: 3, y: 5 }
  to = Dot { x: from.x + east, y: from.y + south }
  dots = segment(from, to)
  expect dots.is_empty() == (from == to)
  if dots.is_empty() { return }

  // Each end is a corner, which four dots share.
  for (dot, end) in [(dots[0], from), (dots[dots.size - 1], to)] {
    expect -1 <= dot.x - end.x <= 0 and -1 <= dot.y - end.y <= 0
  }

  expect every i in 1..dots.size {
    max((dots[i].x - dots[i - 1].x).abs(), (dots[i].y - dots[i - 1].y).abs()) == 1
  }

  for dot in dots {
    (x, y) = (F64(dot.x - from.x) + 0.5, F64(dot.y - from.y) + 0.5)
    expect (x * F64(south) - y * F64(east)).abs() / F64(east).hypot(F64(south)) <= 0.501
  }
}
