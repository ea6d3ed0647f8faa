import ./edits { shortest_scripts }

// The letters that can be seen, and where they are.
fn seen(tiles: [Tile]) -> List<(u8, Point)> {
  tiles.filter(tile => tile.size > 0.0 and tile.opacity > 0.0).map(tile => (tile.letter, tile.at))
}

test "a leap begins as the old word at rest, and ends as the new one, so that nothing jumps" {
  (from, to) = each(("crude", "ride"), ("cat", "spring"), ("stone", "nests"), ("sunset", "setter"))
  for script in shortest_scripts(from, to) {
    expect seen(leaping_tiles(script, 0.0)) == seen(resting_tiles(from))
    expect seen(leaping_tiles(script, 1.0)) == seen(resting_tiles(to))
  }
}

test "the longest scripts fit across the pond" {
  script = shortest_scripts("format", "matter").max_by(way => way.size) else panic("no script")
  expect script.size == 9
  expect leaping_tiles(script, still).all(tile => 30.0 < tile.at.x < layout.width - 30.0)
}
