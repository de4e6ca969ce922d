import ../rules/grid { Plot }

test "each pedestal gets an outline round its own squares" {
  plots = [Plot { column: 0, row: 0 }, Plot { column: 9, row: 5 }]
  relief = Relief(Layer.from(cell => if plots.any(plot => plot.covers(cell)) { 40 } else { 0 }))
  outlines = relief.contours(20.0)
  expect outlines.size == 2 and relief.contours(41.0).is_empty()
  expect outlines[1].all(point => 0.75 < point.distance(Point { x: 10.0, y: 6.0 }) < 1.45)
}

test "the contours of any ice are closed" (depths: List<u8>, depth: u8) {
  set_time_limit(120s)
  ice = Layer.from(
    cell => Int(depths.get((cell.column * 7 + cell.row * 3) % (depths.size + 1)) else 0)
  )
  expect Relief(ice).contours(F64(depth) + 0.5).all(outline => outline.size >= 4)
}
