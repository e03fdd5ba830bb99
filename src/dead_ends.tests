fn burden(stuck: Slots, untouched: PocketSet) -> Burden {
  var burden = Burden { untouched }
  burden.stuck[slot_count - 1] = stuck
  burden
}

fn DeadEnds.knows(self, position: Position, burden: Burden) -> Bool {
  @blame(position, burden, proof_only([])) is not none
}

test "a dead end holds for more of a burden and fewer spare seeds, and for nothing else" {
  var dead_ends = DeadEnds.new()
  here = Position { at: 4, promises: 5, spare: 1 }
  dead_ends.add(here, burden(0b10, 0b100), proof_only([]))
  expect dead_ends.knows(here, burden(0b10, 0b100))
  expect dead_ends.knows(Position { ..here, spare: 0 }, burden(0b11, 0b101))
  expect not dead_ends.knows(Position { ..here, spare: 2 }, burden(0b10, 0b100))
  expect not dead_ends.knows(here, each(burden(0b01, 0b100), burden(0b10, 0b001)))
}

fn nth_position(n: Size) -> Position { Position { at: u32(n / 7), promises: u16(n % 7), spare: 0 } }

test "a table that grows loses nothing, and one that's full only forgets" {
  var dead_ends = DeadEnds.new()
  (everything, count) = (burden(0xffff, PocketSet.max_value()), 4 * largest_size)
  for n in 0..count {
    is_growing = dead_ends.added_count + 1 == additions_per_entry * dead_ends.entries.size
    var before = if is_growing { copy dead_ends } else { DeadEnds { entries: [] } }
    dead_ends.add(nth_position(n), burden(0, u64(n)), proof_only([]))
    expect dead_ends.knows(nth_position(n), everything)
    if not is_growing { continue }

    // This is the same table, with the same addition, but it doesn't grow.
    before.added_count = 0
    before.add(nth_position(n), burden(0, u64(n)), proof_only([]))
    for earlier in 0..n {
      position = nth_position(earlier)
      expect dead_ends.knows(position, everything) == before.knows(position, everything)
    }
  }

  expect dead_ends.entries.size == largest_size
  for n in 0..2 * count {
    if dead_ends.blame(nth_position(n), everything, proof_only([])) is some(blame) {
      expect blame.untouched == n
    }
  }
}
