// The text that each command prints.
import ./growth { Times }
import ./picture
import ./pond { Pond }

pub fn play(pond: Pond, times: Times) -> Text {
  water = pond.water()
  seed_count = water.count(cell => times.of(cell) == 0)
  left_count = water.count(cell => times.of(cell) is none)
  verdict = if left_count == 0 {
    "The whole pond is frozen after {last_round(pond, times).with_noun("round", "rounds")}."
  } else {
    "The ice stops with {left_count.with_noun("cell", "cells")} of water left (-)."
  }

  "Freezing times for {seed_count.with_noun("seed", "seeds")} (*):\n{time_map(pond, times)}\n{verdict}"
}

fn last_round(pond: Pond, times: Times) -> Int {
  pond.water().filter_map(cell => times.of(cell)).max() else 0
}

fn time_map(pond: Pond, times: Times) -> Text {
  picture.draw(pond, cell => match times.of(cell) {
    some(0) => "*"
    some(time) => "{time}"
    none => "-"
  })
}
