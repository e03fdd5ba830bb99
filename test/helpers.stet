// What the programs in this folder share.
import random { Rng }
import /src/effort
import /src/pond { Pond }

pub const default_work = effort.work_for(effort.default_effort)

const mixes = [".", "~", "...~", "#.....~~", "#1..~~4", "#.......", "1..."]
pub const mix_count = mixes.size

// Successive seeds go through each kind of pond in turn.
pub fn mix_for(seed: Int) -> Str { mixes[seed % mix_count] }

// Draws each cell from the symbols of the mix.
pub fn draw(edit rng: Rng, mix: Str, height: Size, width: Size) -> Text {
  var drawing = ""
  for _ in 0..height {
    for _ in 0..width { drawing.push(mix[rng.below(mix.size)]) }
    drawing.add("\n")
  }

  drawing
}

pub fn parse(drawing: Str) -> Pond {
  Pond.parse(drawing) catch _ { panic("the drawing has water") }
}
