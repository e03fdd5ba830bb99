// These tests run the real main on a simulated machine.
import server/scenarios { CommandResult, run_command, start_command }
import ./model { Mix, Side, Tenths }

// This takes more than an effort of 1 to settle.
const wide_lake = "{"..~..~.".repeat(3)}\n".repeat(20)

fn with_tool(scene: fn()) {
  files = [
    ("square", "...\n...\n...\n"),
    ("brook", "..~#\n.~..\n"),
    ("bad", "..\n.x\n"),
    ("marsh.txt", "!~..\n,..,\n.$=,\n,...\n"),
    ("cove.txt", ".~..\n~,..\n....\n"),
    ("ford.txt", ".,...\n,~,~,\n.....\n"),
    ("brook.txt", "#...##\n..~...\n..~~..\n...~..\n##...#\n"),
    ("stuck.txt", "..#\n.,,\n#,,\n"),
    ("eddy.txt", "....#.\n.~=.\n.~~.\n....\n"),
    ("odd.txt", "\u{feff}232\r\n 2\r\n\r\n22222\r\n"),
    ("wide.txt", wide_lake),
    ("pool.txt", "..\n..\n"),
    ("bad.txt", "...\n..5\n"),
  ]
  scenarios.run(main, autostart: false, files: files.map(x => (x.0, x.1.bytes)), scene)
}

fn refusal(message: Str) -> CommandResult {
  CommandResult { exit_code: 2, stderr: "pond: {message}\n" }
}

fn drawing_of(pond: Pond) -> Text {
  var drawing = ""
  for row, needs in pond.rows {
    for column, need in needs {
      symbols = if pond.reeds.has(Cell { row, column }) { "#!,=$" } else { "#1234" }
      drawing.push(symbols[need])
    }

    drawing.push('\n')
  }

  drawing
}

// Reads the grid that's printed below the first line that starts with `heading`.
fn grid_below(output: Str, heading: Str, pond: Pond) -> List<List<Text>> {
  lines = output.lines()
  at = lines.find_where(line => line.starts_with(heading)) else panic("there's no {heading}")
  lines[at + 2..at + 2 + pond.rows.size].map(line => {
    words = line.words().map(word => "{word}")
    copy words[1..]
  })
}

fn solution_in(output: Str) -> List<Cell> {
  names = output.lines().filter_map(line => line.strip_prefix("Solution: "))[0]
  names.words().map(name => Cell.from_name(name) else panic("a seed has a name"))
}

fn expect_true_map(output: Str, pond: Pond, seeds: [Cell]) {
  (grid, times) = (grid_below(output, "Freezing", pond), model.times(pond, seeds))
  for cell in model.water(pond) {
    expect grid[cell.row][cell.column] == match times.get(cell) {
      some(0) => "*"
      some(time) => "{time}"
      none => "-"
    }
  }

  left_count = model.water(pond).size - times.size
  expect output.contains("Freezing times for {seeds.size} seed")
  expect output.contains(
    if left_count == 0 {
      "frozen after {times.values().max() else 0} round"
    } else {
      "stops with {left_count} cell"
    }
  )
}

// ---- set ----

test "set prints a puzzle, its solution and its map" with scenarios {
  expected = """
    Pond: par 3 (minimal)
        A B C D E
      1 . . . . .

    Solution: A1 C1 E1
    Freezing times for 3 seeds (*):
        A B C D E
      1 * 1 * 1 *

    The whole pond is frozen after 1 round.

    """
  with_tool(() => {
    expect run_command("set -", input: ".....") == CommandResult { stdout: expected }
  })
}

test "set can print several puzzles, and keep their solutions back" with scenarios {
  expected = """
    square: par 3 (minimal)
        A B C
      1 . . .
      2 . . .
      3 . . .

    brook: par 4 (minimal)
        A B C D
      1 . . ~ #
      2 . ~ . .

    """
  with_tool(() => {
    expect run_command("set square brook --no-solution") == CommandResult { stdout: expected }
  })
}

test "set takes a file twice, and prints an oddly written drawing plainly" with scenarios {
  page = """
    odd.txt: par 6 (minimal)
        A B C D E
      1 . ~ .
      2 # .
      3
      4 . . . . .

    Solution: A1 C1 B2 A4 C4 E4
    Freezing times for 6 seeds (*):
        A B C D E
      1 * 1 *
      2 # *
      3
      4 * 1 * 1 *

    The whole pond is frozen after 1 round.

    """
  with_tool(() => {
    expect run_command("set odd.txt odd.txt") == CommandResult { stdout: "{page}\n{page}" }
  })
}

test "set shows the reeds, and keeps its solution off them" with scenarios {
  expected = """
    marsh.txt: par 5 (minimal)
        A B C D
      1 ! ~ . .
      2 , . . ,
      3 . $ = ,
      4 , . . .

    Solution: B1 D1 A3 B4 D4
    Freezing times for 5 seeds (*):
        A B C D
      1 1 * 1 *
      2 2 3 4 5
      3 * 8 7 6
      4 1 * 1 *

    The whole pond is frozen after 8 rounds.

    """
  with_tool(() => {
    expect run_command("set marsh.txt") == CommandResult { stdout: expected }
  })
}

test "par isn't called minimal until the search has finished" with scenarios {
  currents = "~~~~~~~~\n".repeat(8)
  with_tool(() => {
    expect run_command("set - --effort 0", input: currents).stdout.lines()[0]
      == "Pond: par 30 (best found; it takes at least 27)"
  })
}

test "a printed solution has par seeds, and its map is the model's" (
  mix: Mix,
  height: Side,
  width: Side,
  tenths: Tenths,
  seed: Int,
) with scenarios {
  pond = model.with_reeds(model.random_pond(mix, height, width + 3, seed), tenths, seed)
  if model.water(pond).is_empty() { return }
  with_tool(() => {
    output = run_command("set - --effort 0", input: drawing_of(pond)).stdout
    seeds = solution_in(output)
    expect output.starts_with("Pond: par {seeds.size} (") and model.freezes_all(pond, seeds)
    expect seeds.all(cell => not pond.reeds.has(cell))
    expect_true_map(output, pond, seeds)
  })
}

// ---- set --plant ----

test "set adds the fewest seeds to the planted ones" with scenarios {
  expected = """
    brook.txt: par 7 (minimal)
        A B C D E F
      1 # . . . # #
      2 . . ~ . . .
      3 . . ~ ~ . .
      4 . . . ~ . .
      5 # # . . . #

    Solution: B1 C2 A3 D3 E3 F4 C5
    Freezing times for 7 seeds (*):
        A B C D E F
      1 # * 1 2 # #
      2 2 1 * 1 2 3
      3 * 2 3 * * 1
      4 6 5 4 5 1 *
      5 # # * 6 7 #

    The whole pond is frozen after 7 rounds.

    """
  with_tool(() => {
    plant = each("--plant D3,E3,C5", "--plant D3 --plant E3,C5")
    expect run_command("set brook.txt {plant}") == CommandResult { stdout: expected }
  })
}

test "one planted seed can choose a solution, and so can all of its seeds" with scenarios {
  page = """
    par 4 (minimal)
        A B C D E
      1 . , . . .
      2 , ~ , ~ ,
      3 . . . . .

    Solution: A1 B2 D2 E3
    Freezing times for 4 seeds (*):
        A B C D E
      1 * 1 2 3 4
      2 1 * 1 * 1
      3 4 3 2 1 *

    The whole pond is frozen after 4 rounds.

    """
  with_tool(() => {
    expect run_command("set ford.txt --plant A1") == CommandResult { stdout: "ford.txt: {page}" }
    expect run_command("set - --plant E3,D2,B2,A1", input: ".,...\n,~,~,\n.....\n")
      == CommandResult { stdout: "Pond: {page}" }
  })
}

test "planted seeds can be in either case, repeated, forced or in separate pools" with scenarios {
  expected = """
    Pond: par 6 (minimal)
        A B C D E F
      1 . . # . , .
      2 . . # , ~ ,
      3 # # # . . .
      4 . # # # # #

    Solution: A1 D1 B2 E2 F3 A4
    Freezing times for 6 seeds (*):
        A B C D E F
      1 * 1 # * 1 2
      2 1 * # 1 * 1
      3 # # # 2 1 *
      4 * # # # # #

    The whole pond is frozen after 2 rounds.

    """
  with_tool(() => {
    expect run_command("set - --plant f3,A4,a1,F3", input: "..#.,.\n..#,~,\n###...\n.#####\n")
      == CommandResult { stdout: expected }
  })
}

test "the player's part doesn't show the planted seeds" with scenarios {
  expected = """
    Pond: par 4 (minimal)
        A B C D
      1 . ~ . .
      2 ~ , . .
      3 . . . .

    """
  with_tool(() => {
    expect run_command("set - --plant C2 --no-solution", input: ".~..\n~,..\n....\n")
      == CommandResult { stdout: expected }
  })
}

test "a par that planted seeds have raised isn't called minimal" with scenarios {
  expected = """
    Pond: par 4 (best found; it takes at least 3)
        A B C D E
      1 . . . . .

    Solution: A1 B1 D1 E1
    Freezing times for 4 seeds (*):
        A B C D E
      1 * * 1 * *

    The whole pond is frozen after 1 round.

    """
  with_tool(() => {
    expect run_command("set - --plant B1,D1", input: ".....") == CommandResult { stdout: expected }
  })
}

test "a printed solution has the planted seeds, in reading order with the rest" (
  mix: Mix,
  height: Side,
  width: Side,
  tenths: Tenths,
  seed: Int,
) with scenarios {
  pond = model.with_reeds(model.random_pond(mix, height, width, seed), tenths, seed)
  planted = model.random_seeds(pond, 6, seed)
  if planted.is_empty() { return }
  with_tool(() => {
    names = planted.reversed().map(cell => cell.name()).join(",")
    output = run_command("set - --effort 0 --plant {names}", input: drawing_of(pond)).stdout
    seeds = solution_in(output)
    expect output.starts_with("Pond: par {seeds.size} (") and model.freezes_all(pond, seeds)
    expect seeds == model.plain_water(pond).filter(cell => seeds.has(cell) or planted.has(cell))
    expect_true_map(output, pond, seeds)
  })
}

test "--plant refuses bad names, several drawings and the other commands" with scenarios {
  with_tool(() => {
    expect run_command("set ford.txt --plant A1,C2") == refusal("C2 is reeds, where no seed may go")
    expect run_command("set brook.txt --plant D3,F1") == refusal("F1 isn't water")
    expect run_command("set brook.txt --plant D3,G9") == refusal("G9 isn't water")
    expect run_command("set brook.txt --plant 3D") == refusal("3D isn't a cell's name, such as B3")
    for names in ["", ",", "D3,", ",D3", "D3,,E3", "D3 --plant="] {
      expect run_command("set brook.txt --plant={names}") == refusal("--plant has an empty name")
    }

    expect run_command("set ford.txt cove.txt --plant A3")
      == refusal("--plant can only be used with one drawing")
    for command in ["play", "check", "clue"] {
      expect run_command("{command} ford.txt --plant A1")
        == refusal("unknown option --plant (see --help)")
    }
  })
}

// ---- play ----

test "play shows when each cell freezes" with scenarios {
  expected = """
    Freezing times for 3 seeds (*):
        A B C
      1 * 1 2
      2 1 * 1
      3 2 1 *

    The whole pond is frozen after 2 rounds.

    """
  with_tool(() => {
    expect run_command("play square A1 b2 C3 A1") == CommandResult { stdout: expected }
    expect run_command("play - A1 B2 C3", input: "...\n...\n...").stdout == expected
  })
}

test "play widens its map for times of two digits" with scenarios {
  expected = """
    Freezing times for 1 seed (*):
         A  B  C  D  E  F
      1  *  1  2  3  4  5
      2  #  #  #  #  #  6
      3 12 11 10  9  8  7

    The whole pond is frozen after 12 rounds.

    """
  with_tool(() => {
    expect run_command("play - a1 A1", input: "111111\n#####1\n111111\n")
      == CommandResult { stdout: expected }
  })
}

test "play shows the missed pockets, and exits with 1, if water is left" with scenarios {
  expected = """
    Freezing times for 2 seeds (*):
        A B C D
      1 * 1 - #
      2 1 * - -

    The ice stops with 3 cells of water left (-).

    Pockets that can't freeze from outside:
        A B C D
      1 . . a #
      2 . ~ . b

    Each needs a seed of its own, so it takes at least 2 more seeds.

    """
  with_tool(() => {
    expect run_command("play brook A1 B2") == CommandResult { exit_code: 1, stdout: expected }
  })
}

test "play letters the pockets in reading order, even one that's a single cell" with scenarios {
  expected = """
    Freezing times for 6 seeds (*):
        A B C D E F
      1 * 1 * 1 # -
      2 1 - - *
      3 * - - 1
      4 1 * 1 *

    The ice stops with 5 cells of water left (-).

    Pockets that can't freeze from outside:
        A B C D E F
      1 . . . . # a
      2 . b b .
      3 . b b .
      4 . . . .

    Each needs a seed of its own, so it takes at least 2 more seeds.

    """
  with_tool(() => {
    expect run_command("play eddy.txt A1 C1 D2 A3 B4 D4")
      == CommandResult { exit_code: 1, stdout: expected }
  })
}

test "play shows reeds by their pocket's letter, or else by their own symbol" with scenarios {
  with_tool(() => {
    expect run_command("play - A1", input: ".,.!").stdout.contains("  1 . a a !\n")
  })
}

test "play marks as many pockets as it counts, and each resists freezing" (
  mix: Mix,
  height: Side,
  width: Side,
  tenths: Tenths,
  seed: Int,
) with scenarios {
  pond = model.with_reeds(model.random_pond(mix, height, width, seed), tenths, seed)
  (water, seeds) = (model.water(pond), model.random_seeds(pond, 3, seed))
  if water.is_empty() { return }
  with_tool(() => {
    names = seeds.map(cell => " {cell.name()}").join("")
    played = run_command("play -{names}", input: drawing_of(pond))
    expect played.exit_code == Int(not model.freezes_all(pond, seeds))
    expect_true_map(played.stdout, pond, seeds)
    if played.exit_code == 0 { return }

    grid = grid_below(played.stdout, "Pockets", pond)
    marked = water.filter(cell => grid[cell.row][cell.column][0].is_letter())
    pockets = marked.group_by(cell => copy grid[cell.row][cell.column]).values()
    expect played.stdout.contains("at least {pockets.size} more seed")
    for pocket in pockets {
      frozen = model.times(pond, seeds + water.filter(cell => not pocket.has(cell)))
      expect pocket.all(cell => not frozen.has(cell))
    }
  })
}

// ---- check ----

test "check prints the only solution, or two of several" with scenarios {
  one = "marsh.txt: par 5, one solution\nSolution: B1 D1 A3 B4 D4\n"
  several = """
    ford.txt: par 4, more than one solution
    Solution: A1 B2 D2 E3
    Solution: E1 B2 D2 A3

    """
  with_tool(() => {
    expect run_command("check marsh.txt") == CommandResult { stdout: one }
    expect run_command("check marsh.txt ford.txt")
      == CommandResult { exit_code: 1, stdout: "{one}\n{several}" }
  })
}

test "check exits with 4 if a pond isn't settled, unless another has several solutions"
    with scenarios {
  set_time_limit(120s)
  wide = "{"..~..~.".repeat(6)}\n".repeat(40)
  with_tool(() => {
    expect run_command("check - --effort 0", input: wide)
      == CommandResult { exit_code: 4, stdout: "Pond: not settled\n" }
    expect run_command("check marsh.txt - --effort 1", input: wide).exit_code == 4
    expect run_command("check - ford.txt marsh.txt --effort 1", input: wide).exit_code == 1
  })
}

test "check goes on to the next pond after one that isn't settled" with scenarios {
  expected = "wide.txt: not settled\n\nPond: par 2, one solution\nSolution: A1 C1\n"
  with_tool(() => {
    expect run_command("check wide.txt - --effort 0", input: "...\n")
      == CommandResult { exit_code: 4, stdout: expected }
  })
}

test "check finds a pool's second solution behind a hard piece" with scenarios {
  set_time_limit(120s)
  row = ".".repeat(3001)
  (drawing, par, below) =
    each(("{row}\n\n..\n..\n", 1503, ""), ("{row}\n\n..\n..\n\n{row}\n", 3004, row_seeds(5)))
  expected = """
    Pond: par {par}, more than one solution
    Solution:{row_seeds(0)} A3 B4{below}
    Solution:{row_seeds(0)} B3 A4{below}

    """
  with_tool(() => {
    expect run_command("check -", input: drawing)
      == CommandResult { exit_code: 1, stdout: expected }
  })
}

// The names of every other cell in a row of 3,001.
fn row_seeds(row: Int) -> Text {
  List.filled_by(1501, at => " {Cell { row, column: 2 * at }.name()}").join("")
}

// ---- clue ----

test "clue adds reeds until the seeds are the only solution" with scenarios {
  with_tool(() => {
    expect run_command("clue cove.txt a3 B1 A2 D2 B1")
      == CommandResult { stdout: ".~.,\n~,..\n.,,,\n" }
    expect run_command("clue - C1 D2 B3 C3", input: "1...\n.,~.\n.~..\n")
      == CommandResult { stdout: "!,..\n,,=.\n.~.,\n" }
    expect run_command("clue -", input: " ,,2\n#..,\n3.=.\n")
      == CommandResult { stdout: "#,,.\n#..,\n~.=.\n" }
  })
}

test "clue keeps blank lines, so that each cell keeps its name" with scenarios {
  with_tool(() => {
    expect run_command("clue - C2 A4 C4", input: "\r\n 111\r\n\r\n222\r\n")
      == CommandResult { stdout: "\n#!1!\n\n...\n" }
  })
}

test "with no seeds, clue keeps the solution that set prints" with scenarios {
  with_tool(() => {
    name = each("square", "brook", "ford.txt")
    solution = run_command("set {name}").stdout.lines().first_where(line => line.starts_with("Sol"))
    checked = run_command("check -", input: run_command("clue {name}").stdout)
    expect checked.exit_code == 0 and checked.stdout.lines()[1] == solution
  })
}

test "clue refuses seeds that leave water, lie on reeds or aren't needed" with scenarios {
  with_tool(() => {
    expect run_command("clue square A1 B2") == refusal("the seeds leave water, starting at C1")
    expect run_command("clue cove.txt A1 B2") == refusal("B2 is reeds, where no seed may go")
    expect run_command("clue cove.txt C3 D2 A3 B1 A2 --effort {each(0, 30)}")
      == refusal("A3 isn't needed, since the other seeds freeze the pond")
    expect run_command("clue - --effort 0 E1 D1 C1 B1 A1", input: ".....\n")
      == refusal("B1 isn't needed, since the other seeds freeze the pond")
  })
}

test "clue takes a planted solution, unless it has a seed that isn't needed" with scenarios {
  with_tool(() => {
    expect run_command("clue brook.txt B1 C2 A3 D3 E3 F4 C5").exit_code == 0
    expect run_command("set - --plant B1", input: "...").stdout.contains("Solution: A1 B1 C1\n")
    expect run_command("clue - A1 B1 C1", input: "...")
      == refusal("B1 isn't needed, since the other seeds freeze the pond")
  })
}

test "clue says when its effort runs out, and prints a drawing if it has one" with scenarios {
  set_time_limit(120s)
  with_tool(() => {
    expect run_command("clue square --effort 0") == CommandResult {
      exit_code: 4,
      stderr: "pond: the effort ran out before there was a drawing\n",
    }

    clued = run_command("clue - --effort 1", input: wide_lake)
    expect clued.exit_code == 4
    expect clued.stderr == "pond: the effort ran out, so some of the reeds may be spare\n"
    expect clued.stdout.contains(",")
      and clued.stdout.replace(",", ".").replace("=", "~") == wide_lake
  })
}

// ---- Input and output, for any command ----

test "bad input is refused, with the reason" with scenarios {
  with_tool(() => {
    expect run_command("play x") == refusal("\"x\": no such file or folder")
    expect run_command("play bad")
      == refusal("bad: line 2, column 2: expected . ~ # 1 2 3 4 or a space, or ! , = $ for reeds")
    expect run_command("play -", input: "##") == refusal("-: the drawing has no water")
    expect run_command("play -", input: [255]).exit_code == 2
    expect run_command("play brook 1A") == refusal("1A isn't a cell's name, such as B3")
    expect run_command("play brook D1") == refusal("D1 isn't water")
    expect run_command("play brook A3") == refusal("A3 isn't water")
    expect run_command("set square x") == refusal("\"x\": no such file or folder")
    expect run_command("check pool.txt bad.txt") == refusal(
      "bad.txt: line 2, column 3: expected . ~ # 1 2 3 4 or a space, or ! , = $ for reeds"
    )
    expect run_command("set").exit_code == 2
    expect run_command("thaw").exit_code == 2
  })
}

test "a seed on reeds is refused, and so is a pond that can't freeze" with scenarios {
  stuck = refusal("stuck.txt: C2 never freezes, even with a seed on all of the plain water")
  with_tool(() => {
    expect run_command("play marsh.txt B1 d2") == refusal("D2 is reeds, where no seed may go")
    expect run_command("set marsh.txt stuck.txt") == stuck
    expect run_command("play stuck.txt A1") == stuck
    expect run_command("clue stuck.txt") == stuck
    expect run_command("check marsh.txt stuck.txt") == stuck
    expect run_command("set -", input: "#!")
      == refusal("-: B1 never freezes, even with a seed on all of the plain water")
  })
}

const stdin_twice = "standard input can only be given once"

test "standard input can't be named twice" with scenarios {
  with_tool(() => {
    command = each("set - -", "check - ford.txt -")
    expect run_command(command, input: ".,...\n,~,~,\n.....\n") == refusal(stdin_twice)
  })
}

test "a bad list of drawings is refused before any is read" with scenarios {
  with_tool(() => {
    expect run_command(each("set - - --plant A1", "check x - -"), input: "..\n..\n")
      == refusal(stdin_twice)
    expect run_command("set x bad --plant A1")
      == refusal("--plant can only be used with one drawing")
  })
}

test "a list of good drawings is refused just when it repeats standard input" with scenarios {
  command = each("set", "check")
  names = [each("-", "ford.txt"), each("-", "ford.txt"), each("-", "ford.txt", "")]
  with_tool(() => {
    run = run_command("{command} {names.join(" ")}".trim(), input: "..\n..")
    if names.count(name => name == "-") > 1 {
      expect run == refusal(stdin_twice)
    } else {
      expect run.stderr == "" and run.stdout.count(": par ") == names.count(name => name != "")
    }
  })
}

test "a reader that goes away ends the tool with 141" with scenarios {
  with_tool(() => {
    process = start_command("set square")
    process.close_output()
    expect process.wait_for_exit(1m) == 141
  })
}
