// Settles a narrow basin, by placing seeds along a route so that they touch every pocket.
//
// Each spot gets a seed, or else enough neighbors that freeze before it: some behind the front, and
// some that are promised. A whole placement is then run as a trial. If that leaves water, the water
// is shrunk to a pocket, which every later placement has to touch. When there's no placement with
// as few seeds as the floor, the floor goes up.
//
// Two tests reject most bad placements while they're half made, so few trials fail.
// - The outlook says how many more seeds the promises will take.
// - The ice is grown as the sweep goes, in 16 trials at once, each with one promise broken. A spot
//   that stays water in such a trial is waiting for the promised spot, and so can't help that one.
//
// Neither rejects a real solution. Put its spots in the order that they freeze, with the seeds
// first, and make a promise wherever the spot ahead comes sooner.
import ./basin { Basin, Spot }
import ./dead_ends { Burden, DeadEnds, PocketSet, Position, Slots }
import ./outlook { Move, Outlook, Tolls }
import ./pockets
import ./route { Route, Stop, side_slot, slot_count }
import ./trials { Lanes, Trials, at_least }
import ./water { Water }

// This much of an outlook takes about as long as a unit of work does in Trials.
const breadth_per_work = 256

const most_pockets = 64
const side: Slots = 1 << side_slot

pub type Sweep {
  // A solution with as many seeds as the floor, once one has been found.
  pub readonly solution: List<Spot>? = none,
  route: Route,
  outlook: Outlook,
  // How far the floor is above the outlook's.
  spare: u16,
  // frames[i] is the position at stop i, as far as `depth`.
  frames: List<Frame>,
  depth: Size = 0,
  dead_ends: DeadEnds,
  marks: List<Marks>,
  pocket_count: Size = 0,
  // A sweep gives up if it has more pockets or spare seeds than it has bits for.
  has_given_up: Bool = false,
}

// Returns none if the basin is too wide, or if its outlook would take more than this work or room.
pub fn Sweep.new(basin: Basin, work: Int, room: Int) -> Sweep? {
  if work < basin.size() { return none }
  route = try route.choose(basin)
  if route.breadth / breadth_per_work > work or room_for(route) > room { return none }
  Sweep.along(route)
}

fn Sweep.along(take route: Route) -> Sweep {
  outlook = Outlook.new(route)
  var sweep = Sweep {
    spare: u16(outlook.floor == 0),
    frames: List.filled(route.stops.size + 1, Frame {}),
    dead_ends: DeadEnds.new(),
    marks: List.filled(route.stops.size, Marks {}),
    route,
    outlook,
  }

  sweep.start_over()
  sweep
}

// No solution has fewer seeds than this.
pub fn Sweep.floor(self) -> Int { @outlook.floor + @spare }

// Returns about the most bytes that the sweep will hold.
pub fn Sweep.room(self) -> Int { room_for(@route) }

fn room_for(route: Route) -> Int {
  route.breadth / 2 + 128 * route.stops.size + dead_ends.most_bytes
}

// The dead ends still hold, so this soon gets back to where it was.
fn Sweep.start_over(edit self) {
  @frames[0] = Frame { spare: @spare, burden: Burden { untouched: PocketSet.max_value() } }
  @depth = 0
}

// Searches until it has done this much more work, found a solution, or raised the floor to `goal`.
pub fn Sweep.advance(edit self, basin: Basin, goal: Int, work: Int) {
  var work_left = work
  while @solution is none and @floor() < goal and not @has_given_up {
    match place(
      @route.stops,
      @outlook,
      @marks,
      edit @frames,
      edit @depth,
      edit @dead_ends,
      edit work_left,
    ) {
      :out_of_work => return
      :impossible => if @spare == u16.max_value() { @has_given_up = true } else { @spare += 1 }
      :placed => work_left -= @try_placement(basin, work_left)
    }

    @start_over()
  }
}

// Keeps the placement if it freezes the basin, and otherwise a pocket that it missed. Returns the
// work that this took.
fn Sweep.try_placement(edit self, basin: Basin, work_limit: Int) -> Int {
  var trials = Trials.new(basin)
  seeds = seeds_of(@route, @frames)
  if trials.run(basin, Water.new(basin), seeds, _ => 1) != 0 {
    @solution = seeds
  } else if @pocket_count == most_pockets {
    @has_given_up = true
  } else {
    water = Water.after(basin, seeds)
    pocket = pockets.shrink(basin, copy water, water.spots(), edit trials, work_limit)
    mark(@route, pocket, PocketSet(1) << @pocket_count, edit @marks)
    @pocket_count += 1
  }

  trials.work
}

fn seeds_of(route: Route, frames: [Frame]) -> List<Spot> {
  var seeds = List<Spot>()
  for at, stop in route.stops {
    if frames[at].move is :seed { seeds.push(stop.spot) }
  }

  seeds
}

// The known pockets that a stop is in, and those of which it's the last.
type Marks { inside: PocketSet = 0, last_of: PocketSet = 0 }

fn mark(route: Route, pocket: Water, bit: PocketSet, edit marks: [Marks]) {
  var last = 0
  for at, stop in route.stops {
    if pocket.has(stop.spot) {
      marks[at].inside |= bit
      last = at
    }
  }

  marks[last].last_of |= bit
}

// A bit for each Move.
type Moves = u8

// The search's state at one stop.
type Frame {
  burden: Burden = Burden {},
  // The part of the burden that made the moves so far fail.
  blame: Burden = Burden {},
  // The queue's promises from its head upward, and the side link's in its own slot.
  promises: Slots = 0,
  spare: u16 = 0,
  // The rest is set on arrival. These are the slots whose promises this spot has to keep.
  owed: Slots = 0,
  // The trials in which the spots above and to the left are ice, if they freeze first.
  up_ice: Slots = 0,
  left_ice: Slots = 0,
  tolls: Tolls = 0,
  // The toll of the cheapest move, which the outlook has already counted.
  least_toll: u8 = 0,
  untried: Moves = 0,
  move: Move = :wait,
}

type Placing = placed | impossible | out_of_work

// Looks for a move at every stop, going on from the position at `depth`.
simd fn place(
  stops: [Stop],
  outlook: Outlook,
  marks: [Marks],
  edit frames: [Frame],
  edit depth: Size,
  edit dead_ends: DeadEnds,
  edit work_left: Int,
) -> Placing {
  require marks.size == stops.size, frames.size == stops.size + 1

  var at = depth
  while at < stops.size {
    if work_left <= 0 {
      depth = at
      return :out_of_work
    }

    work_left -= 1
    frames[at].arrive(stops[at], at, outlook, marks[at], dead_ends)
    while frames[at].untried == 0 {
      if at == 0 { return :impossible }
      at -= 1
      frames.edit_two(
        at,
        at + 1,
        (edit frame, edit next) => frame.take_blame(stops[at], next.blame),
      )
      if frames[at].untried == 0 { dead_ends.add(frames[at].position(at), frames[at].blame) }
    }

    frames.edit_two(
      at,
      at + 1,
      (edit frame, edit next) => frame.advance(stops[at], marks[at], edit next),
    )
    at += 1
  }

  :placed
}

inline fn Frame.position(self, at: Size) -> Position {
  Position { at: u32(at), promises: @promises, spare: @spare }
}

inline fn Frame.passing_promises(self, stop: Stop) -> Slots {
  (@promises & ~side) >> Int(stop.has_up)
}

// Works out which moves are worth trying.
inline fn Frame.arrive(
  edit self,
  stop: Stop,
  at: Size,
  outlook: Outlook,
  marks: Marks,
  dead_ends: DeadEnds,
) {
  owes_up = stop.has_up & (@promises & 1 == 1)
  (up_helps, left_helps) = (stop.has_up & (not owes_up), stop.has_left & (@promises & side == 0))
  @owed = (Slots(owes_up) << stop.up_slot) | (@promises & side)
  (up_stuck, left_stuck) =
    (only_if(up_helps, @burden.stuck[stop.up_slot]), @burden.stuck[side_slot])
  @untried = 0

  // A neighbor that's to freeze first can't be waiting for this spot.
  if (up_stuck | left_stuck) & @owed != 0 {
    @blame = Burden { stuck: at_links(stop, up_stuck & @owed, left_stuck & @owed) }
    return
  }

  if dead_ends.blame(@position(at), @burden) is some(blame) {
    @blame = blame
    return
  }

  (@up_ice, @left_ice) = (only_if(up_helps, ~up_stuck), only_if(left_helps, ~left_stuck))
  @tolls = outlook.tolls(at, @passing_promises(stop))
  helps = Int(up_helps) + Int(left_helps)
  enough = enough_moves[Int(stop.has_down)][Int(stop.has_right)][max(stop.need - helps, 0)]
  @least_toll = u8(enough & affordable_moves[0][@tolls] == 0)
  last_chance = @burden.untouched & marks.last_of
  @blame = Burden { untouched: last_chance }
  @untried = (if last_chance == 0 { enough } else { seed_only })
    & affordable_moves[min(Int(@spare) + @least_toll, 2)][@tolls]
}

const seed_only: Moves = 1 << Int(Move.seed)

fn moves_where(test: fn(Move) -> Bool) -> Moves {
  Moves(Move.all.sum(move => Int(test(move)) << Int(move)))
}

// By whether there are links down and to the right, and by how many more neighbors a spot needs.
const enough_moves: [[[Moves; 5]; 2]; 2] = {
  var moves = [[[Moves(0); 5]; 2]; 2]
  for downs in 0..2 {
    for rights in 0..2 {
      for short in 0..5 {
        moves[downs][rights][short] = seed_only | moves_where(move => {
          (down, right) = (Int(move.promises_down), Int(move.promises_right))
          down <= downs and right <= rights and down + right >= short
        })
      }
    }
  }

  moves
}

// By the highest toll that can be paid, and by Tolls.
const affordable_moves: [[Moves; 16]; 3] = {
  var moves = [[Moves(0); 16]; 3]
  for most in 0..3 {
    for tolls in 0..16 {
      moves[most][tolls] = moves_where(move => move.toll(Tolls(tolls)) <= most)
    }
  }

  moves
}

// Makes the next move, and writes the position after it.
inline fn Frame.advance(edit self, stop: Stop, marks: Marks, edit next: Frame) {
  move = Move.all[@untried.trailing_zeros()]
  @move = move
  @untried &= @untried - 1
  (down, right) =
    (only_if(move.promises_down, 1 << stop.down_slot), only_if(move.promises_right, side))
  ice = at_least(
    stop.need,
    @up_ice,
    @left_ice,
    only_if(right != 0, ~right),
    only_if(down != 0, ~down),
  )
  stuck = only_if(move is not :seed, ~Slots.wrap(ice) | down | right)

  // Whatever was waiting for this spot now waits for all that it does, and so do its new links.
  kept = @kept_stuck(stop)
  joining =
    (only_if(stop.has_down, 1 << stop.down_slot) | only_if(stop.has_right, side)) & ~(down | right)
  owed = @owed
  var after = [Slots(0); slot_count]
  for slot in 0..slot_count {
    waits = (kept[slot] & owed) | (slot_bits[slot] & joining)
    after[slot] = (kept[slot] & ~owed) | (if waits != 0 { stuck } else { 0 })
  }

  next.burden.stuck = after
  next.burden.untouched = @burden.untouched & ~(if move is :seed { marks.inside } else { 0 })
  next.promises = @passing_promises(stop) | (Slots(move.promises_down) << stop.passing) | right
  next.spare = u16(Int(@spare) + @least_toll - toll_table[Int(move)][@tolls])
}

const toll_table: [[u8; 16]; 5] = {
  var found = [[u8(0); 16]; 5]
  for move in Move.all {
    for tolls in 0..16 { found[Int(move)][tolls] = u8(move.toll(Tolls(tolls))) }
  }

  found
}

// Traces the blame for the last move's failure back to the burden before that move.
inline fn Frame.take_blame(edit self, stop: Stop, later: Burden) {
  (kept, owed) = (@kept_stuck(stop), @owed)
  var blame = @blame.stuck, passed_on: Slots = 0
  for slot in 0..slot_count {
    carried = later.stuck[slot] & kept[slot] & ~owed
    gained = later.stuck[slot] & ~carried
    blame[slot] |= carried | (if gained != 0 { kept[slot] & owed } else { 0 })
    passed_on |= gained
  }

  // This spot passed those trials on, and it's only stuck in them because its neighbors are.
  inputs = at_links(stop, passed_on, passed_on)
  for slot in 0..slot_count { blame[slot] |= inputs[slot] & @burden.stuck[slot] }
  @blame.stuck = blame
  @blame.untouched |= later.untouched
}

// Returns the burden's words, without those of the links that end at this spot.
inline fn Frame.kept_stuck(self, stop: Stop) -> [Slots; slot_count] {
  ending = only_if(stop.has_up, 1 << stop.up_slot) | side
  var row = [Slots(0); slot_count]
  for slot in 0..slot_count {
    row[slot] = if slot_bits[slot] & ending == 0 { @burden.stuck[slot] } else { 0 }
  }

  row
}

// Returns a row with these words at the links that end at a spot, and zeros elsewhere.
inline fn at_links(stop: Stop, up: Slots, left: Slots) -> [Slots; slot_count] {
  up_bit = only_if(stop.has_up, 1 << stop.up_slot)
  var row = [Slots(0); slot_count]
  for slot in 0..slot_count {
    row[slot] = (if slot_bits[slot] == up_bit { up } else { 0 })
      | (if slot_bits[slot] == side { left } else { 0 })
  }

  row
}

const slot_bits: [Slots; slot_count] = {
  var bits = [Slots(0); slot_count]
  for slot in 0..slot_count { bits[slot] = 1 << slot }
  bits
}

// This takes no branch, since the search's choices can't be predicted.
inline fn only_if(condition: Bool, word: Slots) -> Slots { word * Slots(condition) }
