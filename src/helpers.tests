// What the modules' tests share. Unlike the model, these call the code that's being tested.
import ./basin { Basin }
import ./model { Mix }
import ./pond { Pond }
import ./route { Heading, Route }

// More work, room or seeds than any test needs, but far enough from overflow to add to.
pub const no_limit = 1 << 60

pub fn first_basin(pond: Pond) -> Basin { basin.split(pond).basins[0] }

// Returns the same basin of this mix and size each time.
pub fn sample_basin(mix: Mix, height: Size, width: Size) -> Basin {
  first_basin(model.random_pond(mix, height, width, 0))
}

pub fn still(height: Size, width: Size) -> Basin { sample_basin(:still, height, width) }

pub fn route_of(basin: Basin, heading: Heading) -> Route {
  Route.new(basin, heading) else panic("the basin is narrow")
}
