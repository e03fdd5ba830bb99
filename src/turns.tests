// Runs a lap in which each piece spends this much, and returns the turns that were given.
fn lap(edit turns: Turns, spending: [Int]) -> List<Int> {
  turns.start_lap(spending.size)
  var given = List<Int>()
  for spent in spending {
    turn = turns.next() else break
    given.push(turn)
    turns.end(turn - spent)
  }

  given
}

test "turns are equal and grow with each lap, and a lone piece gets all that's left" {
  var turns = Turns.new(20_000_000)
  expect lap(edit turns, [1_000_000, 500_000, 1_000_000]) == [1_000_000, 1_000_000, 1_000_000]
  expect lap(edit turns, [4_000_000, 500_000]) == [4_000_000, 4_000_000]
  expect lap(edit turns, [13_000_000]) == [13_000_000]
  expect lap(edit turns, [0]) == []
}

test "a piece that overruns doesn't cost the next its turn, but does end the laps" {
  var turns = Turns.new(100_000)
  expect lap(edit turns, [900_000, 50_000]) == [50_000, 50_000]
  expect lap(edit turns, [0, 0]) == []
}

test "if there's too little for a turn each, the first pieces get the shortest" {
  var turns = Turns.new(20_000)
  expect turns.are_enough_for(2) and not turns.are_enough_for(3)
  expect lap(edit turns, [10_000, 10_000, 10_000]) == [10_000, 10_000]
}
