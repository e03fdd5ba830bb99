// The command: it reads the arguments and the drawings, and prints what the other modules make of
// them.
import cli
import io
import system
import ./growth
import ./hints
import ./pond { Cell, Pond }
import ./report

// Sets puzzles about freezing a pond with the fewest seeds.
//
// Draw a pond with a character for each cell: . is still water, which freezes beside 2 frozen
// cells, ~ is a current, which needs 3, a digit from 1 to 4 needs that many, and # or a space is
// land. A FILE of - is standard input.
type Command =
  // show what seeds such as A1 C3 freeze, and the pockets that they miss
  | play(file: cli.FileOrDash, seeds: List<Text>)

Command is cli.Cli

// A drawing or a seed that can't be used, with the message for the user.
type BadInput { message: Text }

fn read_pond(file: cli.FileOrDash) -> Pond {
  drawing = io.reader_or_stdin(file.path()).read_all() catch e { fail BadInput { message: "{e}" } }
  Pond.parse(drawing.utf8_lossy()) catch e { fail BadInput { message: "{file.text()}: {e}" } }
}

fn read_seed(pond: Pond, name: Str) -> Cell {
  cell = Cell.from_name(name)
    else fail BadInput { message: "{name} isn't a cell's name, such as B3" }
  if not pond.is_water(cell) { fail BadInput { message: "{cell.name()} isn't water" } }
  cell
}

fn play(file: cli.FileOrDash, names: [Text]) -> u8 {
  pond = read_pond(file)
  seeds = names.map(name => read_seed(pond, name))
  times = growth.grow(pond, seeds)
  Console.print(report.play(pond, times))
  if times.covers(pond) { return 0 }
  Console.print("\n{report.pockets(pond, hints.missed_pockets(pond, seeds))}")
  1
}

fn run(command: Command) -> u8 {
  match command {
    :play(file, seeds) => play(file, seeds)
  }
}

fn main() -> u8 {
  command = cli.read<Command>("pond") catch e { return cli.report(e) }
  run(command) catch e { io.report(2, "pond: {system.unquoted_line(e.message)}") }
}
