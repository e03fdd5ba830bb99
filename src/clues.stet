// Adds reeds to a pond until some seeds are its only solution.
//
// It starts with reeds on all of the other water, and tries to clear each in turn. Any solution
// that this would let in has a seed on that cell, so one search tells. Clearing others never shuts
// that solution out again, so a reed that has to stay is never spare.
import ./pond { Cell, Pond }
import ./puzzle
import ./uniqueness

// If the work ran out, some of the added reeds may be spare.
pub data Clued { pond: Pond, is_finished: Bool }

// The seeds have to freeze the pond, and each has to be needed. Returns none if the work ran out
// before any drawing was known to have no other solution.
pub fn add(pond: Pond, seeds: [Cell], work: Int) -> Clued? uses nothing {
  seeded = Set.of(seeds)
  added = pond.plain_water().filter(cell => not seeded.has(cell))
  var clued = copy pond, work_left = work
  clued.reeds.extend(added)
  match uniqueness.find_another(clued, seeds, edit work_left) {
    :ruled_out => {}
    :found(_) => panic("a seed isn't needed")
    :out_of_work => return none
  }

  for cell in added {
    cleared = clued.without_reed(cell)
    match puzzle.find(cleared, [cell], seeds.size, edit work_left) {
      :ruled_out => clued = cleared
      :found(_) => {}
      :out_of_work => return Clued { pond: clued, is_finished: false }
    }
  }

  Clued { pond: clued, is_finished: true }
}
