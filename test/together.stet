// Checks that lakes are settled in one drawing with about the work that they take apart, however
// many there are and whatever lies beside them.
import parallel
import random
import /src/puzzle
import ./helpers { default_work, parse }

// A lake that takes more than this by itself is left out.
const easy_work = 1_000_000

// The drawing may take this many times the work of its lakes.
const leeway = 3

const mixes = [".........~", "....~", "#.......~~", "1.....~~"]

type Lake { drawing: Text, par: Int, work: Int }

fn settled(drawing: Str) -> Lake? {
  alone = puzzle.set(parse(drawing), easy_work)
  if alone.is_minimal() { Lake { drawing, par: alone.par(), work: alone.work } } else { none }
}

// Each is narrow enough for a sweep, one way or both.
fn random_lake(seed: Int) -> Lake? {
  var rng = random.new(seed)
  (mix, height, width) = (mixes[seed % mixes.size], 8 + rng.below(24), 8 + rng.below(8))
  settled(helpers.draw(edit rng, mix, height, width))
}

// It's tried with just enough work, and with far more, which it mustn't use.
fn is_settled(name: Str, lakes: [Lake]) -> Bool {
  pond = parse(lakes.map(lake => lake.drawing[..]).join("\n"))
  (par, apart) = (lakes.sum(lake => lake.par), lakes.sum(lake => lake.work))
  [leeway * apart, leeway * apart + default_work].all(work => {
    together = puzzle.set(pond, work)
    is_right = together.is_minimal() and together.par() == par and together.work <= leeway * apart
    if not is_right {
      Console.print("{name}: {lakes.size} lakes take {par} seeds and {apart} work apart")
      Console.print("  together, it's {together.floor} to {together.par()} after {together.work}")
    }

    is_right
  })
}

fn main() -> u8 {
  lakes = parallel.filled_by(200, seed => random_lake(seed)).filter_map(lake => lake)
  hardest_first = lakes.sorted_by(lake => -lake.work)
  still = settled("{".".repeat(800)}\n".repeat(800)) else panic("still water is easy")
  square = settled("{".".repeat(7)}~{".".repeat(7)}\n".repeat(15)) else panic("that lake is easy")
  verdicts = [
    is_settled("all", lakes),
    is_settled("the hardest", hardest_first[..30]),
    is_settled("the hardest last", hardest_first[..80].reversed()),
    is_settled("copies", List.filled(100, hardest_first[lakes.size / 4])),
    is_settled("beside a large lake", [still, square] + hardest_first[60..80]),
  ]
  if verdicts.all(is_right => is_right) { 0 } else { 1 }
}
