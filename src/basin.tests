import ./model { Mix, Side }
import ./water { Water }

fn names(cells: [Cell]) -> Text { cells.map(cell => cell.name()).join(" ") }

test "land and the ice of forced seeds divide a pond" {
  parts = split(Pond.parse("..#..#..\n..#..~..\n#####.\n."))
  expect names(parts.forced_seeds) == "F3 A4"
  expect parts.basins.map(basin => names(basin.cells))
    == ["A1 B1 A2 B2", "D1 E1 G1 H1 D2 E2 F2 G2 H2"]
  expect parts.basins[0].neighbors == [[4, 4, 1, 2], [4, 0, 4, 3], [0, 4, 3, 4], [1, 2, 4, 4]]
  expect parts.basins[1].needs == [2, 2, 2, 2, 2, 2, 2, 2, 2, 0]
  expect split(Pond.parse("..#..\n..4..")).basins.size == 2
}

test "no solution does without a forced seed" (mix: Mix, height: Side, width: Side, seed: Int) {
  pond = model.random_pond(mix, height, width, seed)
  for forced in split(pond).forced_seeds {
    expect not model.freezes_all(pond, model.water(pond).filter(cell => cell != forced))
  }
}

test "seeds leave the same water in the basins as in the pond" (
  mix: Mix,
  height: Side,
  width: Side,
  seed: Int,
) {
  pond = model.random_pond(mix, height, width, seed)
  seeds = model.random_seeds(pond, 5, seed)
  parts = split(pond)
  var left = List<Cell>()
  for basin in parts.basins {
    water = Water.after(basin, seeds.filter_map(cell => basin.cells.find(cell).map(at => Spot(at))))
    expect water.size == water.spots().size
    left.extend(water.spots().map(spot => basin.cells[spot]))
  }

  frozen = model.times(pond, seeds + parts.forced_seeds)
  expect left.sorted_by(cell => (cell.row, cell.column))
    == model.water(pond).filter(cell => not frozen.has(cell))
}
