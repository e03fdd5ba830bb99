// The text that each command prints.
import ./game { takes_at_least }
import ./growth { Tally, Times }
import ./picture { Label, is_grid }
import ./pond { Cell, Pond, land }
import ./puzzle { Puzzle }
import ./uniqueness { Verdict }

// The part that a player may see.
pub fn challenge(title: Str, puzzle: Puzzle) -> Text {
  claim result.starts_with("{title}: par {puzzle.seeds.size} ({standing(puzzle)})\n")

  "{title}: par {puzzle.par()} ({standing(puzzle)})\n{picture.draw(puzzle.pond, _ => :own_symbol)}"
}

fn standing(puzzle: Puzzle) -> Text {
  // Nobody beats a "minimal" or an "at least".
  claim (result == "minimal" and takes_at_least(puzzle.pond, puzzle.seeds.size))
    or (result == "best found; it takes at least {puzzle.floor}"
      and takes_at_least(puzzle.pond, puzzle.floor))

  if puzzle.is_minimal() { "minimal" } else { "best found; it takes at least {puzzle.floor}" }
}

pub fn solution(puzzle: Puzzle) -> Text {
  claim result.ends_with(play(puzzle.pond, puzzle.times))

  "{solution_line(puzzle.seeds)}{play(puzzle.pond, puzzle.times)}"
}

fn solution_line(seeds: [Cell]) -> Text {
  var text = "Solution:"
  for cell in seeds {
    text.push(' ')
    cell.add_name(edit text)
  }

  text + "\n"
}

pub fn check(title: Str, verdict: Verdict) -> Text {
  match verdict {
    :one(seeds) => "{title}: par {seeds.size}, one solution\n{solution_line(seeds)}"
    :several(first, second) => {
      lines = solution_line(first) + solution_line(second)
      "{title}: par {first.size}, more than one solution\n{lines}"
    }
    :not_settled => "{title}: not settled\n"
  }
}

pub fn play(pond: Pond, times: Times) -> Text {
  claim result.contains(time_map(pond, times))

  Tally { seed_count, left_count, last_round } = times.tally(pond)
  verdict = if left_count == 0 {
    "The whole pond is frozen after {last_round.with_noun("round", "rounds")}."
  } else {
    "The ice stops with {left_count.with_noun("cell", "cells")} of water left (-)."
  }

  "Freezing times for {seed_count.with_noun("seed", "seeds")} (*):\n{time_map(pond, times)}\n{verdict}"
}

// Each pocket is marked with its own lower-case letters.
pub fn pockets(pond: Pond, found: [List<Cell>]) -> Text {
  claim result.ends_with("it takes at least {found.size.with_noun("more seed", "more seeds")}.")

  var labels = Map<Cell, Label>()
  for at, pocket in found {
    for cell in pocket { labels[cell] = :letters(at) }
  }

  marked = picture.draw(pond, cell => labels.get(cell) else :own_symbol)
  more = found.size.with_noun("more seed", "more seeds")
  "Pockets that can't freeze from outside:\n{marked}\nEach needs a seed of its own, so it takes at least {more}."
}

// What a map has to show in each cell.
spec fn shown_times(pond: Pond, times: Times) -> [[[u8]]] {
  range_list(0, pond.rows.size).map(row => range_list(0, pond.rows[row].size).map(column => {
    shown_time(pond.rows[row][column] == land, times.time_at(row, column))
  }))
}

spec fn shown_time(is_land: Bool, time: Size?) -> [u8] {
  if is_land { return ['#'] }
  round = time else return ['-']
  if round == 0 { ['*'] } else { signed_decimal(round) }
}

fn time_map(pond: Pond, times: Times) -> Text {
  claim is_grid(result.bytes, pond.width(), shown_times(pond, times))

  picture.draw(pond, cell => match times.of(cell) {
    some(0) => :mark('*')
    some(time) => :number(time)
    none => :mark('-')
  })
}
