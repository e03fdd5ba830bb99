// The sweep's inner loop: a depth-first search for a move at every stop, with a frame for each.
// When every move at a stop has failed, it works out which part of the burden was to blame, so that
// the dead end is recognized under other burdens too.
part proofs/frames

import ./counts { passing_of }
import ./dead_ends { Burden, DeadEnds, PocketSet, Position, Slots }
import ./outlook { Move, Outlook, Shelf, Tolls, plain_tolls }
import ./pond { Threshold }
import ./route { Route, Slot, Stop, side_slot, slot_count }
import ./steps { Step, is_enough, is_path }
import ./trials { at_least }

const side: Slots = 1 << side_slot

// A bit for each Move.
type Moves = u8

pub type Frame {
  // The position on arrival. `promises` has the queue's from its head upward, and then the side's.
  burden: Burden = Burden {},
  promises: Slots = 0,
  spare: u16 = 0,
  // The slots whose promises this spot has to keep.
  owed: Slots = 0,
  // The trials in which the spots above and to the left are ice, if they freeze first.
  up_ice: Slots = 0,
  left_ice: Slots = 0,
  tolls: Tolls = 0,
  // The toll of the cheapest move, which the outlook has already counted.
  least_toll: u8 = 0,
  untried: Moves = 0,
  pub readonly move: Move = :wait,
  // The part of the burden that made the moves so far fail.
  blame: Burden = Burden {},
  // The known pockets that this spot is in, and those of which it's the last.
  pub pockets: PocketSet = 0,
  pub last_of: PocketSet = 0,
  links: Links,
}

// A Stop, as masks.
type Links {
  // The slots of the links that end at this spot, and of those that start here.
  ending: Slots,
  starting: Slots,
  // The bits that the starting links have in `promises`.
  queued: Slots,
  has_up: u8 where it <= 1,
  up_slot: Slot,
  need: Threshold,
  // The moves that meet the need, by how many neighbors behind the front freeze first.
  enough: [Moves; 3],
  shelf: Shelf,
}

fn Links.new(stop: Stop, shelf: Shelf) -> Links {
  claim result.is_for(stop) and result.shelf == shelf

  enough = enough_moves[Int(stop.has_down)][Int(stop.has_right)]
  seed = if stop.is_reed { Moves(0) } else { seed_only }
  Links {
    ending: only_if(stop.has_up, 1 << stop.up_slot) | only_if(stop.has_left, side),
    starting: only_if(stop.has_down, 1 << stop.down_slot) | only_if(stop.has_right, side),
    queued: (1 << stop.passing) | side,
    has_up: u8(stop.has_up),
    up_slot: stop.up_slot,
    need: stop.need,
    enough: [
      seed | enough[stop.need],
      seed | enough[max(Int(stop.need) - 1, 0)],
      seed | enough[max(Int(stop.need) - 2, 0)],
    ],
    shelf,
  }
}

pub spec fn Frame.is_new(self, outlook: Outlook, stop: Stop, at: Int) -> Bool {
  @links.is_for(stop) and outlook.is_shelf_of(@links.shelf, at) and @pockets == 0 and @last_of == 0
}

// Whether each frame has the stop and the Tolls that the rival has there.
pub spec fn lie_along(frames: [Frame], outlook: Outlook, path: [Step]) -> Bool {
  frames.size == path.size + 1 and every at, step in path { frames[at].links.is_at(outlook, step) }
}

pub spec fn Frame.has_same_links(self, other: Frame) -> Bool { @links == other.links }

pub proof fn new_frames_lie_along(frames: [Frame], outlook: Outlook, stops: [Stop], path: [Step]) {
  require outlook.is_for(stops),
    is_path(path),
    path.size == stops.size,
    frames.size == stops.size + 1
  require every at, stop in stops {
    frames[at].is_new(outlook, stop, at)
      and path[at].stop == stop
      and path[at].tolls == plain_tolls(stops, at, passing_of(stop, path[at].queue))
  }

  claim lie_along(frames, outlook, path)

  prove every at in 0..path.size { frames[at].links.is_at(outlook, path[at]) } by {
    prove path[at].is_legal()
  }
}

// Whether the rival touches the known pockets, each by the time that it leaves its last spot.
pub spec fn are_touched(frames: [Frame], path: [Step]) -> Bool {
  frames.size == path.size + 1 and every at, step in path {
    (step.move is :seed or step.untouched & frames[at].last_of == 0)
      and (at + 1 == path.size
        or left_untouched(step.untouched, frames[at].pockets, step.move) & ~path[at + 1].untouched
          == 0)
  }
}

pub spec fn left_untouched(untouched: PocketSet, pockets: PocketSet, move: Move) -> PocketSet {
  if move is :seed { untouched & ~pockets } else { untouched }
}

// Whether no frame before `depth` has given up on the rival's move without a true reason.
pub spec fn keep_rival(frames: [Frame], depth: Int, path: [Step]) -> Bool {
  depth <= path.size and frames.size == path.size + 1 and every at in 0..depth {
    next = frames[at + 1]
    frames[at].is_trying(path[at], next.burden, next.promises, next.spare)
  }
}

pub spec fn Frame.is_first(self, spare: Int) -> Bool {
  @burden == Burden { untouched: PocketSet.max_value() } and @promises == 0 and @spare == spare
}

// Returns a frame for each stop, and one for the position after the last.
pub fn along(route: Route, outlook: Outlook) -> List<Frame> {
  claim result.size == route.stops.size + 1
    and every at, stop in route.stops { result[at].is_new(outlook, stop, at) }

  last = route.stops.size - 1
  List.filled_by(route.stops.size + 1, at => Frame {
    links: Links.new(route.stops[min(at, last)], outlook.shelf(min(at, last))),
  })
}

// Makes this the position before any move.
pub fn Frame.begin(edit self, spare: u16) {
  (@burden, @promises, @spare) = (Burden { untouched: PocketSet.max_value() }, 0, spare)
}

pub type Placing = placed | impossible | out_of_work

// Looks for a move at every stop, going on from the position at `depth`.
pub simd fn place(
  edit frames: [Frame],
  edit depth: Size,
  outlook: Outlook,
  edit dead_ends: DeadEnds,
  edit work_left: Int,
  path: ProofOnly<List<Step>>,
) -> Placing {
  require frames.size < 1 << 32
  spec was_sound = is_path(path)
    and lie_along(old frames, outlook, path)
    and are_touched(old frames, path)
    and keep_rival(old frames, old depth, path)
    and (old dead_ends).are_off(path)
  claim have_same_stops(frames, old frames)
  claim if was_sound {
    dead_ends.are_off(path) and (result is :impossible or keep_rival(frames, depth, path))
  }

  // It only finds no placement if the rival takes more seeds than there are to spare.
  claim if was_sound and result is :impossible {
    not path[0].is_like(frames[0].promises, frames[0].spare, frames[0].burden)
  }

  var at = depth, steps_left = work_left
  while at + 1 < frames.size and steps_left > 0 {
    invariant have_same_stops(frames, old frames)
    invariant if was_sound { dead_ends.are_off(path) and keep_rival(frames, at, path) }

    steps_left -= 1
    frames[at].arrive(at, outlook, dead_ends, path)
    while frames[at].untried == 0 {
      invariant if was_sound {
        dead_ends.are_off(path) and keep_rival(frames, at, path) and frames[at].is_open(path[at])
      }

      if at == 0 {
        proof if was_sound { dead_end_is_true(frames[0], path[0]) }
        work_left = steps_left
        return :impossible
      }

      at -= 1
      spec before = frames[at]
      frames.edit_two(at, at + 1, (edit frame, edit next) => frame.take_blame(next.blame))
      proof if was_sound {
        blame_is_true(before, frames[at], frames[at + 1], outlook, path[at], path[at + 1])
      }

      if (frames[at].untried == 0) & is_remembered(at) {
        dead_ends.add(frames[at].position(at), frames[at].blame, path)
      }
    }

    spec before = frames[at]
    frames.edit_two(at, at + 1, (edit frame, edit next) => frame.advance(edit next))
    proof if was_sound { move_is_tried(before, frames[at], frames[at + 1], path[at]) }
    at += 1
  }

  (depth, work_left) = (at, steps_left)
  if at + 1 == frames.size { :placed } else { :out_of_work }
}

// Two searches that meet at one stop also meet at the next, so half of the dead ends do nearly as
// well as all.
inline fn is_remembered(at: Size) -> Bool { at & 1 == 0 }

inline fn Frame.position(self, at: Size) -> Position {
  Position { at: u32(at), promises: @promises, spare: @spare }
}

inline fn Frame.passing_promises(self) -> Slots { (@promises & ~side) >> @links.has_up }

// Works out which moves are worth trying.
inline fn Frame.arrive(
  edit self,
  at: Size,
  outlook: Outlook,
  dead_ends: DeadEnds,
  path: ProofOnly<List<Step>>,
) {
  claim @has_same_place(old self)
  claim if path.get(at) is some(step)
      and step.is_legal()
      and @links.is_at(outlook, step)
      and dead_ends.are_off(path)
      and (step.move is :seed or step.untouched & @last_of == 0) {
    @is_open(step)
  }

  owed = @links.ending & (only_if(@promises & 1 == 1, ~side) | (@promises & side))
  helping = @links.ending ^ owed
  up_helps = only_if(helping & ~side != 0, Slots.max_value())
  left_helps = only_if(helping & side != 0, Slots.max_value())
  up_stuck = @burden.stuck[@links.up_slot] & up_helps
  left_stuck = @burden.stuck[side_slot] & left_helps
  spec is_rival = path.get(at) is some(step)
    and step.is_legal()
    and @links.is_at(outlook, step)
    and @promises == step.promises()
  proof if is_rival { masks_are_right(@links, path[at], @promises, owed, helping) }

  // A neighbor that's to freeze first can't be waiting for this spot.
  if (up_stuck | left_stuck) & owed != 0 {
    var blame = [Slots(0); slot_count]
    for slot in 0..slot_count {
      invariant every done in 0..slot {
        blame[done] == if has_bit(helping, done) { @burden.stuck[done] & owed } else { 0 }
      }

      blame[slot] = if slot_bits[slot] & helping != 0 { @burden.stuck[slot] & owed } else { 0 }
    }

    (@blame, @untried) = (Burden { stuck: blame }, 0)
    spec helper = if up_stuck & owed != 0 { Int(@links.up_slot) } else { side_slot }
    proof if is_rival {
      prove has_bit(helping, helper) and @burden.stuck[helper] & owed != 0
      prove @blame.stuck[helper] == @burden.stuck[helper] & owed
      no_helper_waits(path[at], @blame, helper, owed)
    }

    prove @blame.is_part_of(@burden)
    return
  }

  if is_remembered(at) and dead_ends.blame(@position(at), @burden, path) is some(blame) {
    (@blame, @untried) = (blame, 0)
    return
  }

  (@owed, @up_ice, @left_ice) = (owed, up_helps & ~up_stuck, left_helps & ~left_stuck)
  tolls = outlook.tolls(@links.shelf, @passing_promises())
  enough = @links.enough[(up_helps & 1) + (left_helps & 1)]
  least_toll = u8(enough & affordable_moves[0][tolls] == 0)
  last_chance = @burden.untouched & @last_of
  (@tolls, @least_toll, @blame) = (tolls, least_toll, Burden { untouched: last_chance })
  @untried = (if last_chance == 0 { enough } else { enough & seed_only })
    & affordable_moves[min(Int(@spare) + least_toll, 2)][tolls]
  proof if is_rival {
    prove tolls == path[at].tolls and enough == @links.enough[path[at].help()]
    moves_are_right(path[at], enough, @spare)
  }
}

// Makes the next move, and writes the position after it.
inline fn Frame.advance(edit self, edit next: Frame) {
  claim @has_made_move(old self) and @leads_to(next.burden, next.promises, next.spare)
  claim next.has_same_stop(old next)

  effect = effects[@untried.trailing_zeros()]
  @move = effect.move
  @untried &= @untried - 1

  // The spot freezes in the trials in which its promises are kept and enough others are ice.
  promised = @links.starting & effect.promises
  ice = at_least(Threshold(max(Int(@links.need) - effect.helps, 0)), @up_ice, @left_ice, 0, 0)
  stuck = ~Slots.wrap(ice) | promised
  prove promised == @promised() and stuck == @own_stuck()

  // Whatever was waiting for this spot now waits for all that it does, and so do its new links.
  (kept, owed, joining) = (@kept_stuck(), @owed, @links.starting ^ promised)
  var after = [Slots(0); slot_count]
  for slot in 0..slot_count {
    invariant every done in 0..slot { after[done] == @stuck_after(done) }

    waits = (kept[slot] & owed) | (slot_bits[slot] & joining)
    proof slot_bit_picks(joining, slot)
    prove (waits != 0) == (@kept(slot) & @owed != 0 or has_bit(joining, slot))
    after[slot] = (kept[slot] & ~owed) | (if waits != 0 { stuck } else { 0 })
  }

  next.burden.stuck = after
  next.burden.untouched = @burden.untouched & ~(@pockets & effect.touches)
  next.promises = @passing_promises() | (@links.queued & effect.promises)
  next.spare = u16(Int(@spare) + @least_toll - effect.toll[@tolls])
}

// Traces the blame for the last move's failure back to the burden before that move.
inline fn Frame.take_blame(edit self, later: Burden) {
  claim @has_same_move(old self) and @traces(later)
  claim (old @blame).is_part_of(@blame)
  claim if (old @blame).is_part_of(@burden) and later.untouched & ~@burden.untouched == 0 {
    @blame.is_part_of(@burden)
  }

  (kept, owed) = (@kept_stuck(), @owed)
  var blame = @blame.stuck, passed_on: Slots = 0
  for slot in 0..slot_count {
    invariant every i in 0..slot { blame[i] == @blame.stuck[i] | @kept_blame(later, i) }
    invariant every i in 0..slot { @gained(later, i) & ~passed_on == 0 }

    carried = later.stuck[slot] & kept[slot] & ~owed
    gained = later.stuck[slot] ^ carried
    blame[slot] |= carried | (if gained != 0 { kept[slot] & owed } else { 0 })
    passed_on |= gained
  }

  // This spot passed those trials on, and was stuck in them because its neighbors were.
  for slot in 0..slot_count {
    invariant every i in 0..slot_count {
      blame[i]
        == @blame.stuck[i]
          | @kept_blame(later, i)
          | (if i < slot { passed_on & @ending_stuck(i) } else { 0 })
    }

    blame[slot] |= passed_on & (@burden.stuck[slot] ^ kept[slot])
  }

  @blame.stuck = blame
  @blame.untouched |= later.untouched
}

// Returns the burden's words, without those of the links that end at this spot.
inline fn Frame.kept_stuck(self) -> [Slots; slot_count] {
  claim every slot in 0..slot_count { result[slot] == @kept(slot) }

  ending = @links.ending
  var row = [Slots(0); slot_count]
  for slot in 0..slot_count {
    row[slot] = if slot_bits[slot] & ending == 0 { @burden.stuck[slot] } else { 0 }
  }

  row
}

// This takes no branch, since the search's choices can't be predicted.
inline fn only_if(condition: Bool, word: Slots) -> Slots { word & (0 -% Slots(condition)) }

const slot_bits: [Slots; slot_count] = {
  var bits = [Slots(0); slot_count]
  for slot in 0..slot_count { bits[slot] = 1 << slot }
  bits
}

// A Move, as masks. A seed counts as four neighbors.
type Effect { move: Move, promises: Slots, helps: u8, touches: PocketSet, toll: [u8; 16] }

fn Effect.of(move: Move) -> Effect {
  var toll = [u8(0); 16]
  for tolls in 0..16 { toll[tolls] = u8(move.toll(Tolls(tolls))) }
  Effect {
    move,
    promises: only_if(move.promises_down, ~side) | only_if(move.promises_right, side),
    helps: if move is :seed { 4 } else { u8(move.promises_down) + u8(move.promises_right) },
    touches: if move is :seed { PocketSet.max_value() } else { 0 },
    toll,
  }
}

const effects = [
  Effect.of(:wait),
  Effect.of(:down),
  Effect.of(:right),
  Effect.of(:both),
  Effect.of(:seed),
]

const seed_only: Moves = 1 << Int(Move.seed)

fn moves_where(test: fn(Move) -> Bool) -> Moves {
  Moves(Move.all.sum(move => Int(test(move)) << Int(move)))
}

// The moves other than a seed, by whether there are links down and to the right, and by how many
// more neighbors a spot needs.
const enough_moves: [[[Moves; 5]; 2]; 2] = {
  var moves = [[[Moves(0); 5]; 2]; 2]
  for downs in 0..2 {
    for rights in 0..2 {
      for short in 0..5 {
        moves[downs][rights][short] = ~seed_only & moves_where(move => {
          (down, right) = (Int(move.promises_down), Int(move.promises_right))
          down <= downs and right <= rights and down + right >= short
        })
      }
    }
  }

  moves
}

// By the highest toll that can be paid, and by Tolls.
const affordable_moves: [[Moves; 16]; 3] = {
  var moves = [[Moves(0); 16]; 3]
  for most in 0..3 {
    for tolls in 0..16 {
      moves[most][tolls] = moves_where(move => move.toll(Tolls(tolls)) <= most)
    }
  }

  moves
}
