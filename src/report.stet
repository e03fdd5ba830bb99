// The text that each command prints.
import ./growth { Tally, Times }
import ./picture { Label }
import ./pond { Cell, Pond }
import ./puzzle { Puzzle }

// The part that a player may see.
pub fn challenge(title: Str, puzzle: Puzzle) -> Text {
  standing = if puzzle.is_minimal() {
    "minimal"
  } else {
    "best found; it takes at least {puzzle.floor}"
  }

  "{title}: par {puzzle.par()} ({standing})\n{picture.draw(puzzle.pond, _ => :own_symbol)}"
}

pub fn solution(puzzle: Puzzle) -> Text {
  var text = "Solution:"
  for cell in puzzle.seeds {
    text.push(' ')
    cell.add_name(edit text)
  }

  text.add("\n{play(puzzle.pond, puzzle.times)}")
  text
}

pub fn play(pond: Pond, times: Times) -> Text {
  Tally { seed_count, left_count, last_round } = times.tally(pond)
  verdict = if left_count == 0 {
    "The whole pond is frozen after {last_round.with_noun("round", "rounds")}."
  } else {
    "The ice stops with {left_count.with_noun("cell", "cells")} of water left (-)."
  }

  "Freezing times for {seed_count.with_noun("seed", "seeds")} (*):\n{time_map(pond, times)}\n{verdict}"
}

// Each pocket is marked with its own lower-case letters.
pub fn pockets(pond: Pond, found: [List<Cell>]) -> Text {
  var labels = Map<Cell, Label>()
  for at, pocket in found {
    for cell in pocket { labels[cell] = :letters(at) }
  }

  marked = picture.draw(pond, cell => labels.get(cell) else :own_symbol)
  more = found.size.with_noun("more seed", "more seeds")
  "Pockets that can't freeze from outside:\n{marked}\nEach needs a seed of its own, so it takes at least {more}."
}

fn time_map(pond: Pond, times: Times) -> Text {
  picture.draw(pond, cell => match times.of(cell) {
    some(0) => :mark('*')
    some(time) => :number(time)
    none => :mark('-')
  })
}
