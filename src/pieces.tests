import ./helpers { first_basin }

fn cells(names: Str) -> List<Cell> {
  names.words().map(name => Cell.from_name(name) else panic("it's a name"))
}

const drawing = "#\n#..#.\n#,~.."

test "a piece is a basin, less the help of the ice around it" {
  pond = Pond.parse(drawing)
  piece = Piece.of(first_basin(pond), Set.of(cells("B2 E2 C3")))
  expect piece.pond.drawing() == "..\n,~.1\n" and piece.seeds == cells("A1 B2")
  expect piece.replant(cells("B2 E2 C3"), cells("B1 C2")) == cells("C2 E2 D3")
}

test "pieces are refused if they're harder than the pond, overlap, or have other seeds" {
  (pond, seeds) = (Pond.parse("..\n,."), cells("A1 B2"))
  piece = Piece.of(first_basin(pond), Set.of(seeds))
  expect add_up(pond, seeds, [], [piece])
  expect not add_up(Pond.parse(each("..\n..", "..\n,1", "...\n,.", ".\n,.")), seeds, [], [piece])
  expect not add_up(pond, cells("A1 A1 B2 B2"), [], [piece, piece])
  expect not add_up(pond, cells(each("A1", "A1 B1", "A1 B1 B2")), [], [piece])
  expect not add_up(pond, seeds, seeds, [])
}
