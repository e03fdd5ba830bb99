// The command: it reads the arguments and the drawings, and prints what the other modules make of
// them.
import cli
import io
import parallel
import printf
import system
import ./clues
import ./growth
import ./hints
import ./needed
import ./pond { Cell, Pond }
import ./puzzle { Puzzle }
import ./report
import ./uniqueness { Verdict }

// Sets puzzles about freezing a pond with the fewest seeds.
//
// Draw a pond with a character for each cell: . is still water, which freezes beside 2 frozen
// cells, ~ is a current, which needs 3, a digit from 1 to 4 needs that many, and # or a space is
// land. Reeds freeze like any water, but take no seed: ! , = and $ are reeds that need 1, 2, 3
// and 4. A FILE of - is standard input.
type Command =
  // print each pond as a puzzle, with its par, a solution and a map of freezing times
  | set(files: Files, SetOptions)
  // show what seeds such as A1 C3 freeze, and the pockets that they miss
  | play(file: cli.FileOrDash, seeds: List<Text>)
  // say whether each pond has only one solution at par, and show two if it has more
  | check(files: Files, SearchOptions)
  // print the drawing with reeds added, so that these seeds or set's are its only solution at par
  | clue(file: cli.FileOrDash, seeds: List<Text>, SearchOptions)

type Files = List<cli.FileOrDash> where it.size > 0

// The limit only keeps the work within an Int.
type Effort = Int where 0 <= it <= 1_000_000_000

const default_effort = 30
const work_per_effort = 4_000_000

// At any effort, `clue` may spend this much on whether its seeds are needed, which is a few
// seconds.
const free_checking_work = 30 * work_per_effort

// The exit code when a search ends without its answer.
const out_of_effort: u8 = 4

// Small ponds are set on all cores, in batches of about this many cells. A large one is set alone,
// so that memory is only needed for one at a time.
const batch_cells = 1 << 14

data SetOptions {
  effort: Effort = default_effort,  // how long to search each pond, in about tenths of a second
  no_solution: Bool,                // leave out the solution and its map
  plant: List<Text>,                // start one pond's solution from these seeds, such as D3,E3,C5
}

data SearchOptions {
  effort: Effort = default_effort,  // how long to search each pond, in about tenths of a second
}

Command is cli.Cli
SetOptions is cli.Cli { plant as "--plant CELLS" }
SearchOptions is cli.Cli

// What's printed about one of several ponds.
type Page { text: Text, exit_code: u8 = 0 }

// A drawing or a seed that can't be used, with the message for the user.
type BadInput { message: Text }

fn read_pond(file: cli.FileOrDash) -> Pond {
  drawing = io.reader_or_stdin(file.path()).read_all() catch e { fail BadInput { message: "{e}" } }
  pond = Pond.parse(drawing.utf8_lossy()) catch e {
    fail BadInput { message: "{file.text()}: {e}" }
  }

  if growth.first_stuck(pond) is some(cell) {
    fail BadInput {
      message: "{file.text()}: {cell.name()} never freezes, even with a seed on all of the plain water",
    }
  }

  pond
}

fn read_seed(pond: Pond, name: Str) -> Cell {
  cell = Cell.from_name(name)
    else fail BadInput { message: "{name} isn't a cell's name, such as B3" }
  if not pond.is_water(cell) { fail BadInput { message: "{cell.name()} isn't water" } }
  if pond.is_reed(cell) {
    fail BadInput { message: "{cell.name()} is reeds, where no seed may go" }
  }

  cell
}

// Solves each pond and prints its page, with a blank line between. Returns each one's exit code.
fn print_pages(files: [cli.FileOrDash], page_of: pure fn(Str, Pond) -> Page) -> Set<u8> {
  // A mistake in the last drawing is reported before any time is spent on the first.
  ponds = files.map(file => read_pond(file))
  titles = files.map(file => title_of(file))
  var first: Size = 0, exit_codes = Set<u8>()
  while first < ponds.size {
    pages = parallel.filled_by(batch_size(ponds[first..]), offset => {
      at = first + offset
      page_of(titles[at], ponds[at])
    })

    if first > 0 { io.write_stdout("\n") }
    io.write_stdout(pages.map(page => page.text[..]).join("\n"))
    for page in pages { exit_codes.add(page.exit_code) }
    first += pages.size
  }

  exit_codes
}

fn title_of(file: cli.FileOrDash) -> Text {
  if file.file() is none { "Pond" } else { printf.replace_control_chars(file.text()) }
}

// Returns how many of the first ponds to set side by side, which is at least one.
fn batch_size(ponds: [Pond]) -> Size {
  var cell_count = 0
  for at, pond in ponds {
    cell_count += pond.rows.sum(row => row.size)
    if cell_count > batch_cells { return max(at, 1) }
  }

  ponds.size
}

fn set(files: [cli.FileOrDash], options: SetOptions) -> u8 {
  work = options.effort * work_per_effort
  if options.plant.is_empty() {
    _ = print_pages(files, (title, pond) => Page {
      text: puzzle_text(title, puzzle.set(pond, work), options),
    })
  } else {
    [file] = files else fail BadInput { message: "--plant can only be used with one drawing" }
    pond = read_pond(file)
    planted = read_planted(pond, options.plant.join(","))
    io.write_stdout(puzzle_text(title_of(file), puzzle.set_with(pond, planted, work), options))
  }

  0
}

fn read_planted(pond: Pond, names: Str) -> List<Cell> {
  names.split(',').map(name => {
    if name.is_empty() { fail BadInput { message: "--plant has an empty name" } }
    read_seed(pond, name)
  })
}

fn puzzle_text(title: Str, puzzle: Puzzle, options: SetOptions) -> Text {
  var text = report.challenge(title, puzzle)
  if not options.no_solution { text.add("\n{report.solution(puzzle)}\n") }
  text
}

fn check(files: [cli.FileOrDash], options: SearchOptions) -> u8 {
  exit_codes = print_pages(files, (title, pond) => {
    verdict = uniqueness.check(pond, options.effort * work_per_effort)
    Page { text: report.check(title, verdict), exit_code: exit_code_of(verdict) }
  })

  if exit_codes.has(1) { 1 } else if exit_codes.has(out_of_effort) { out_of_effort } else { 0 }
}

table exit_code_of(verdict: Verdict) -> u8 {
  :one(_)        => 0
  :several(_, _) => 1
  :not_settled   => out_of_effort
}

fn play(file: cli.FileOrDash, names: [Text]) -> u8 {
  pond = read_pond(file)
  seeds = names.map(name => read_seed(pond, name))
  times = growth.grow(pond, seeds)
  io.write_stdout("{report.play(pond, times)}\n")
  if times.covers(pond) { return 0 }
  io.write_stdout("\n{report.pockets(pond, hints.missed_pockets(pond, seeds))}\n")
  1
}

fn clue(file: cli.FileOrDash, names: [Text], options: SearchOptions) -> u8 {
  pond = read_pond(file)
  var work_left = options.effort * work_per_effort
  seeds = if names.is_empty() {
    // These are the seeds that `set` prints, but dropping them counts toward the reeds' effort.
    draft = puzzle.draft(pond, work_left)
    kept = needed.drop_spares(pond, draft.seeds, [], edit work_left)
    if not kept.is_finished { return report_no_drawing() }
    kept.seeds
  } else {
    read_solution(pond, names, edit work_left)
      else return report_no_drawing(", while finding which seeds are needed")
  }

  clued = clues.add(pond, seeds, work_left) else return report_no_drawing()
  io.write_stdout(clued.pond.drawing())
  if clued.is_finished { return 0 }
  io.report(out_of_effort, "pond: the effort ran out, so some of the reeds may be spare")
}

fn report_no_drawing(detail: LogLine = "") -> u8 {
  io.report(out_of_effort, "pond: the effort ran out before there was a drawing{detail}")
}

// Reads seeds that freeze the pond and are all needed, and returns them in reading order. Returns
// none if the work runs out before it's known whether they're needed.
fn read_solution(pond: Pond, names: [Text], edit work_left: Int) -> List<Cell>? {
  named = Set.of(names.map(name => read_seed(pond, name)))
  seeds = named.keys().sorted()
  if growth.grow(pond, seeds).first_left(pond) is some(cell) {
    fail BadInput { message: "the seeds leave water, starting at {cell.name()}" }
  }

  var work = free_checking_work + work_left
  spare_check = needed.first_spare(pond, seeds, edit work)
  work_left = min(work_left, work)
  match spare_check {
    :all_needed => seeds
    :out_of_work => none
    :spare(cell) => fail BadInput {
      message: "{cell.name()} isn't needed, since the other seeds freeze the pond",
    }
  }
}

fn run(command: Command) -> u8 {
  if command is :set(files, _) | :check(files, _) and files.count(file => file.file() is none) > 1 {
    fail BadInput { message: "standard input can only be given once" }
  }

  match command {
    :set(files, options) => set(files, options)
    :play(file, seeds) => play(file, seeds)
    :check(files, options) => check(files, options)
    :clue(file, seeds, options) => clue(file, seeds, options)
  }
}

fn main() -> u8 {
  command = cli.read<Command>("pond") catch e { return cli.report(e) }
  run(command) catch e {
    match e {
      BadInput(bad) => io.report(2, "pond: {system.unquoted_line(bad.message)}")

      // A reader such as `head` has gone away, which isn't worth a message.
      io.Error(lost) if lost.reason is :closed => 141
      io.Error(lost) => io.report(3, "pond: output was lost: {lost}")
    }
  }
}
