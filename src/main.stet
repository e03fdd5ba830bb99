// The command: it reads the arguments and the drawings, and prints what the other modules make of
// them.
import cli
import io
import parallel
import printf
import system
import ./clues { NoDrawing }
import ./effort { Effort, default_effort, work_for }
import ./growth
import ./hints
import ./pond { Cell, Pond }
import ./puzzle { Puzzle }
import ./report
import ./uniqueness { Verdict }

// Sets puzzles about freezing a pond with the fewest seeds.
//
// Draw a pond with a character for each cell: . is still water, which freezes beside 2 frozen
// cells, ~ is a current, which needs 3, a digit from 1 to 4 needs that many, and # or a space is
// land. Reeds freeze like any water, but take no seed: ! , = and $ are reeds that need 1, 2, 3
// and 4. A FILE of - is standard input.
type Command =
  // print each pond as a puzzle, with its par, a solution and a map of freezing times
  | set(files: Files, SetOptions)
  // show what seeds such as A1 C3 freeze, and the pockets that they miss
  | play(file: cli.FileOrDash, seeds: List<Text>)
  // say whether each pond has only one solution at par, and show two if it has more
  | check(files: Files, SearchOptions)
  // print the drawing with reeds added, so that these seeds or set's are its only solution at par
  | clue(file: cli.FileOrDash, seeds: List<Text>, SearchOptions)

type Files = List<cli.FileOrDash> where it.size > 0

// The exit codes. `play` and `check` each have their own meaning for 1.
const success: u8 = 0
const water_left: u8 = 1
const several_solutions: u8 = 1
const bad_input: u8 = 2
const output_lost: u8 = 3
const out_of_effort: u8 = 4
const reader_gone: u8 = 141

// Small ponds are set on all cores, in batches of about this many cells. A large one is set alone,
// so that memory is only needed for one at a time.
const batch_cells = 1 << 14

data SetOptions {
  effort: Effort = default_effort,  // how long to search each pond, in about tenths of a second
  no_solution: Bool,                // leave out the solution and its map
  plant: List<Text>,                // start one pond's solution from these seeds, such as D3,E3,C5
}

data SearchOptions {
  effort: Effort = default_effort,  // how long to search each pond, in about tenths of a second
}

Command is cli.Cli
SetOptions is cli.Cli { plant as "--plant CELLS" }
SearchOptions is cli.Cli

// What's printed about one of several ponds.
type Page { text: Text, exit_code: u8 = success }

// A drawing or a seed that can't be used, with the message for the user.
type BadInput { message: Text }

fn read_pond(file: cli.FileOrDash) -> Pond {
  drawing = io.reader_or_stdin(file.path()).read_all() catch e { fail BadInput { message: "{e}" } }
  pond = Pond.parse(drawing.utf8_lossy()) catch e {
    fail BadInput { message: "{file.text()}: {e}" }
  }

  if growth.first_stuck(pond) is some(cell) {
    fail BadInput {
      message: "{file.text()}: {cell.name()} never freezes, even with a seed on all of the plain water",
    }
  }

  pond
}

// Reads every drawing, so that a mistake in the last is reported before any time is spent on the
// first.
fn read_ponds(files: [cli.FileOrDash]) -> List<Pond> {
  refuse_repeated_stdin(files)
  files.map(file => read_pond(file))
}

// Reads the one drawing that --plant is for.
fn read_only_pond(files: [cli.FileOrDash]) -> Pond {
  refuse_repeated_stdin(files)
  [file] = files else fail BadInput { message: "--plant can only be used with one drawing" }
  read_pond(file)
}

// A second read of standard input would get nothing, and look like a drawing with no water.
fn refuse_repeated_stdin(files: [cli.FileOrDash]) {
  if files.count(file => file.file() is none) > 1 {
    fail BadInput { message: "standard input can only be given once" }
  }
}

fn read_seed(pond: Pond, name: Str) -> Cell {
  cell = Cell.from_name(name)
    else fail BadInput { message: "{name} isn't a cell's name, such as B3" }
  if not pond.is_water(cell) { fail BadInput { message: "{cell.name()} isn't water" } }
  if pond.is_reed(cell) {
    fail BadInput { message: "{cell.name()} is reeds, where no seed may go" }
  }

  cell
}

fn read_planted(pond: Pond, names: Str) -> List<Cell> {
  names.split(',').map(name => {
    if name.is_empty() { fail BadInput { message: "--plant has an empty name" } }
    read_seed(pond, name)
  })
}

// Solves each pond and prints its page, with a blank line between. Returns each one's exit code.
fn print_pages(files: [cli.FileOrDash], page_of: pure fn(Str, Pond) -> Page) -> Set<u8> {
  ponds = read_ponds(files)
  titles = files.map(file => title_of(file))
  var first: Size = 0, exit_codes = Set<u8>()
  while first < ponds.size {
    pages = parallel.filled_by(batch_size(ponds[first..]), offset => {
      at = first + offset
      page_of(titles[at], ponds[at])
    })

    if first > 0 { io.write_stdout("\n") }
    io.write_stdout(pages.map(page => page.text[..]).join("\n"))
    for page in pages { exit_codes.add(page.exit_code) }
    first += pages.size
  }

  exit_codes
}

fn title_of(file: cli.FileOrDash) -> Text {
  if file.file() is none { "Pond" } else { printf.replace_control_chars(file.text()) }
}

// Returns how many of the first ponds to set side by side, which is at least one.
fn batch_size(ponds: [Pond]) -> Size {
  var cell_count = 0
  for at, pond in ponds {
    cell_count += pond.rows.sum(row => row.size)
    if cell_count > batch_cells { return max(at, 1) }
  }

  ponds.size
}

fn set(files: [cli.FileOrDash], options: SetOptions) -> u8 {
  work = work_for(options.effort)
  if options.plant.is_empty() {
    _ = print_pages(files, (title, pond) => Page {
      text: puzzle_text(title, puzzle.set(pond, work), options),
    })
  } else {
    pond = read_only_pond(files)
    planted = read_planted(pond, options.plant.join(","))
    io.write_stdout(puzzle_text(title_of(files[0]), puzzle.set_with(pond, planted, work), options))
  }

  success
}

fn puzzle_text(title: Str, puzzle: Puzzle, options: SetOptions) -> Text {
  var text = report.challenge(title, puzzle)
  if not options.no_solution { text.add("\n{report.solution(puzzle)}\n") }
  text
}

fn check(files: [cli.FileOrDash], options: SearchOptions) -> u8 {
  exit_codes = print_pages(files, (title, pond) => {
    verdict = uniqueness.check(pond, work_for(options.effort))
    Page { text: report.check(title, verdict), exit_code: exit_code_of(verdict) }
  })

  if exit_codes.has(several_solutions) { return several_solutions }
  if exit_codes.has(out_of_effort) { out_of_effort } else { success }
}

table exit_code_of(verdict: Verdict) -> u8 {
  :one(_)        => success
  :several(_, _) => several_solutions
  :not_settled   => out_of_effort
}

fn play(file: cli.FileOrDash, names: [Text]) -> u8 {
  pond = read_pond(file)
  seeds = names.map(name => read_seed(pond, name))
  times = growth.grow(pond, seeds)
  io.write_stdout("{report.play(pond, times)}\n")
  if times.covers(pond) { return success }
  io.write_stdout("\n{report.pockets(pond, hints.missed_pockets(pond, seeds))}\n")
  water_left
}

fn clue(file: cli.FileOrDash, names: [Text], options: SearchOptions) -> u8 {
  pond = read_pond(file)
  seeds = names.map(name => read_seed(pond, name))
  clued = clues.make(pond, seeds, work_for(options.effort)) catch e { return report_no_drawing(e) }
  io.write_stdout(clued.pond.drawing())
  if clued.is_finished { return success }
  io.report(out_of_effort, "pond: the effort ran out, so some of the reeds may be spare")
}

fn report_no_drawing(reason: NoDrawing) -> u8 {
  ran_out: LogLine = "the effort ran out before there was a drawing"
  match reason {
    :leaves_water(cell) => refuse("the seeds leave water, starting at {cell.name()}")
    :spare_seed(cell) => refuse("{cell.name()} isn't needed, since the other seeds freeze the pond")
    :seeds_unchecked =>
      io.report(out_of_effort, "pond: {ran_out}, while finding which seeds are needed")
    :out_of_work => io.report(out_of_effort, "pond: {ran_out}")
  }
}

fn refuse(message: Str) -> u8 {
  io.report(bad_input, "pond: {system.unquoted_line(message)}")
}

fn run(command: Command) -> u8 {
  match command {
    :set(files, options) => set(files, options)
    :play(file, seeds) => play(file, seeds)
    :check(files, options) => check(files, options)
    :clue(file, seeds, options) => clue(file, seeds, options)
  }
}

fn main() -> u8 {
  command = cli.read<Command>("pond") catch e { return cli.report(e) }
  run(command) catch e {
    match e {
      BadInput(bad) => refuse(bad.message)

      // A reader such as `head` has gone away, which isn't worth a message.
      io.Error(lost) if lost.reason is :closed => reader_gone
      io.Error(lost) => io.report(output_lost, "pond: output was lost: {lost}")
    }
  }
}
