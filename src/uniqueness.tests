import ./helpers { no_limit }
import ./model { Mix, Tenths }

// Whether the verdict is what trying every set shows.
fn is_true(verdict: Verdict, pond: Pond) -> Bool {
  all = model.solutions(pond, model.fewest_seeds(pond))
  match verdict {
    :one(seeds) => all == [seeds]
    :several(first, second) => all.find(first) is some(a) and all.find(second) is some(b) and a < b
    :not_settled => false
  }
}

test "the verdict is that of trying every set" (mix: Mix, tenths: Tenths, seed: Int) {
  pond = model.with_reeds(model.random_pond(mix, 3, 3, seed), tenths, seed)
  expect is_true(check(pond, no_limit), pond)
}

test "a verdict is true however soon the work runs out" (
  mix: Mix,
  tenths: Tenths,
  seed: Int,
  work: u16,
) {
  pond = model.with_reeds(model.random_pond(mix, 2, 5, seed), tenths, seed)
  verdict = check(pond, work / 8)
  expect verdict is :not_settled or is_true(verdict, pond)
}

test "a second solution needn't be one move from the first" {
  ring = Pond.parse("...\n.#.\n...")
  expect check(ring, no_limit) is :several(first, second)
    and first.map(cell => cell.name()) == ["A1", "C1", "A3", "C3"]
    and second.map(cell => cell.name()) == ["B1", "A2", "C2", "B3"]
}

test "each of many pools takes only its own work, and any one can have a second solution" {
  pools = "{".,#".repeat(30)}\n{"..#".repeat(30)}\n\n".repeat(30)
  expect check(Pond.parse(pools), 10_000_000) is :one(seeds) and seeds.size == 1800
  expect check(Pond.parse("{pools}..\n.."), 10_000_000) is :several(first, second)
    and first[..1800] == second[..1800]
    and second[1800..].map(cell => cell.name()) == ["B91", "A92"]
}

type Count = Int where 0 <= it <= 12

// Each row has one solution, and showing that would take more than all of the work.
test "hard pieces don't hide an easy one's second solution, wherever it lies" (
  mix: Mix,
  seed: Int,
  above: Count,
  below: Count,
) {
  set_time_limit(120s)
  easy = model.random_pond(mix, 3, 3, seed)
  if model.solutions(easy, model.fewest_seeds(easy)).size == 1 { return }
  hard = "{".".repeat(401)}\n\n"
  pond = Pond.parse("{hard.repeat(above)}{easy.drawing()}\n{hard.repeat(below)}")
  expect check(pond, 200_000) is :several(_, _)
}

test "nor does a piece whose par took all of the work" {
  set_time_limit(120s)
  pond = Pond.parse("{".".repeat(60)}\n".repeat(60) + "\n..\n..")
  expect puzzle.draft(pond, 20_000).work > 20_000 and check(pond, 20_000) is :several(_, _)
}

test "pieces that take several turns are each settled in full" {
  set_time_limit(120s)
  rows = "{".".repeat(601)}\n\n".repeat(2)
  expect check(Pond.parse(rows), no_limit) is :one(seeds) and seeds.size == 602
}
