// The text that each command prints.
import ./growth { Times }
import ./picture
import ./pond { Cell, Pond, column_name }
import ./puzzle { Puzzle }

// The part that a player may see.
pub fn challenge(title: Str, puzzle: Puzzle) -> Text {
  standing = if puzzle.is_minimal() {
    "minimal"
  } else {
    "best found; it takes at least {puzzle.floor}"
  }

  "{title}: par {puzzle.par()} ({standing})\n{picture.draw(puzzle.pond, _ => none)}"
}

pub fn solution(puzzle: Puzzle) -> Text {
  "Solution: {puzzle.seeds.map(cell => cell.name()).join(" ")}\n{play(puzzle.pond, puzzle.times)}"
}

pub fn play(pond: Pond, times: Times) -> Text {
  water = pond.water()
  seed_count = water.count(cell => times.of(cell) == 0)
  left_count = water.count(cell => times.of(cell) is none)
  verdict = if left_count == 0 {
    "The whole pond is frozen after {last_round(pond, times).with_noun("round", "rounds")}."
  } else {
    "The ice stops with {left_count.with_noun("cell", "cells")} of water left (-)."
  }

  "Freezing times for {seed_count.with_noun("seed", "seeds")} (*):\n{time_map(pond, times)}\n{verdict}"
}

// Each pocket is marked with its own lower-case letters.
pub fn pockets(pond: Pond, found: [List<Cell>]) -> Text {
  var labels = Map<Cell, Text>()
  for at, pocket in found {
    for cell in pocket { labels[cell] = column_name(at).lower_ascii() }
  }

  marked = picture.draw(pond, cell => labels.get(cell))
  more = found.size.with_noun("more seed", "more seeds")
  "Pockets that can't freeze from outside:\n{marked}\nEach needs a seed of its own, so it takes at least {more}."
}

fn last_round(pond: Pond, times: Times) -> Int {
  pond.water().filter_map(cell => times.of(cell)).max() else 0
}

fn time_map(pond: Pond, times: Times) -> Text {
  picture.draw(pond, cell => match times.of(cell) {
    some(0) => "*"
    some(time) => "{time}"
    none => "-"
  })
}
