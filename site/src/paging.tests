test "a small pattern isn't enlarged, and a large one is shrunk by its tighter side" {
  expect fitting_percent(100, 100) == 100
  expect fitting_percent(370, 300) == 50 and fitting_percent(100, 1000) == 23
}

test "each square millimeter is on just one page" (width: Extent, length: Extent, x: u16, y: u16) {
  (across, down) = (Int(x) % width, Int(y) % length)
  pages = tiles(width, length)
  expect pages.count(
    tile => 0 <= across - tile.left < tile.width and 0 <= down - tile.top < tile.length
  ) == 1
  expect pages.all(tile => 0 < tile.width <= 185 and 0 < tile.length <= 235)
}
