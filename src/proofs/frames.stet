// Why a frame's blame is always true: if the rival were in that frame's position with all of that
// burden, its move would still be among those to try.
part of frames

spec fn has_move(moves: Moves, move: Move) -> Bool { has_bit(moves, Int(move)) }

spec fn enough_for(stop: Stop, help: Int) -> Int {
  Int(is_enough(stop, help, :wait))
    + 2 * Int(is_enough(stop, help, :down))
    + 4 * Int(is_enough(stop, help, :right))
    + 8 * Int(is_enough(stop, help, :both))
    + 16 * Int(is_enough(stop, help, :seed))
}

spec fn slots_of(has_queued: Bool, slot: Slot, has_side: Bool) -> Slots {
  (if has_queued { Slots(1 << slot) } else { 0 }) | (if has_side { side } else { 0 })
}

spec fn Links.is_for(self, stop: Stop) -> Bool {
  @ending == slots_of(stop.has_up, stop.up_slot, stop.has_left)
    and @starting == slots_of(stop.has_down, stop.down_slot, stop.has_right)
    and @queued == slots_of(true, stop.passing, true)
    and @has_up == Int(stop.has_up)
    and @up_slot == stop.up_slot
    and @need == stop.need
    and @enough[0] == enough_for(stop, 0)
    and @enough[1] == enough_for(stop, 1)
    and @enough[2] == enough_for(stop, 2)
}

spec fn Links.is_at(self, outlook: Outlook, step: Step) -> Bool {
  @is_for(step.stop) and outlook.tolls_on(@shelf, passing_of(step.stop, step.queue)) == step.tolls
}

pub spec fn Frame.has_same_stop(self, other: Frame) -> Bool {
  @links == other.links and @pockets == other.pockets and @last_of == other.last_of
}

spec fn Frame.has_same_place(self, other: Frame) -> Bool {
  @has_same_stop(other)
    and @burden == other.burden
    and @promises == other.promises
    and @spare == other.spare
}

spec fn Frame.has_same_move(self, other: Frame) -> Bool { self == Frame { ..other, blame: @blame } }

spec fn Frame.has_made_move(self, before: Frame) -> Bool {
  self == Frame { ..before, move: @move, untried: @untried } and every move in Move.all {
    if has_move(before.untried, move) { has_move(@untried, move) or move == @move }
  }
}

pub spec fn have_same_stops(frames: [Frame], others: [Frame]) -> Bool {
  frames.size == others.size
    and (frames.size == 0 or frames[0].has_same_place(others[0]))
    and every at, frame in frames { frame.has_same_stop(others[at]) }
}

// These say what `advance` and `take_blame` work out, a slot at a time.
spec fn Frame.stuck_in(self, slot: Int) -> Slots { @burden.stuck.get(slot) else 0 }

spec fn Frame.kept(self, slot: Int) -> Slots {
  if has_bit(@links.ending, slot) { 0 } else { @stuck_in(slot) }
}

spec fn Frame.ending_stuck(self, slot: Int) -> Slots {
  if has_bit(@links.ending, slot) { @stuck_in(slot) } else { 0 }
}

spec fn promise_slots(move: Move) -> Slots {
  (if move.promises_down { Slots(0x7fff) } else { 0 })
    | (if move.promises_right { side } else { 0 })
}

spec fn Frame.promised(self) -> Slots { @links.starting & promise_slots(@move) }

spec fn Frame.own_stuck(self) -> Slots {
  short = @links.need - Int(@move.promises_down) - Int(@move.promises_right)
  ice: Slots = if @move is :seed or short <= 0 {
    0xffff
  } else if short == 1 {
    @up_ice | @left_ice
  } else if short == 2 {
    @up_ice & @left_ice
  } else {
    0
  }

  ~ice | @promised()
}

spec fn Frame.stuck_after(self, slot: Int) -> Slots {
  waits = @kept(slot) & @owed != 0 or has_bit(@links.starting ^ @promised(), slot)
  (@kept(slot) & ~@owed) | (if waits { @own_stuck() } else { 0 })
}

spec fn Frame.leads_to(self, burden: Burden, promises: Slots, spare: Int) -> Bool {
  promises == ((@promises & 0x7fff) >> @links.has_up) | (@links.queued & promise_slots(@move))
    and spare == @spare + @least_toll - @move.toll(@tolls)
    and burden.untouched == left_untouched(@burden.untouched, @pockets, @move)
    and every slot in 0..slot_count { burden.stuck[slot] == @stuck_after(slot) }
}

spec fn Frame.carried(self, later: Burden, slot: Int) -> Slots {
  (later.stuck.get(slot) else 0) & @kept(slot) & ~@owed
}

spec fn Frame.gained(self, later: Burden, slot: Int) -> Slots {
  (later.stuck.get(slot) else 0) ^ @carried(later, slot)
}

spec fn Frame.kept_blame(self, later: Burden, slot: Int) -> Slots {
  @carried(later, slot) | (if @gained(later, slot) != 0 { @kept(slot) & @owed } else { 0 })
}

// Whether the blame has all that a later burden came from.
spec fn Frame.traces(self, later: Burden) -> Bool {
  later.untouched & ~@blame.untouched == 0 and every slot in 0..slot_count {
    @kept_blame(later, slot) & ~@blame.stuck[slot] == 0 and every other in 0..slot_count {
      @gained(later, other) & @ending_stuck(slot) & ~@blame.stuck[slot] == 0
    }
  }
}

// Whether `arrive` has worked out for the rival's position just what the rival has there.
spec fn Frame.is_ready(self, step: Step) -> Bool {
  stop = step.stop
  @promises != step.promises()
    or (@owed == slots_of(step.is_owed(stop.up_slot), stop.up_slot, step.is_owed(side_slot))
      and @up_ice
        == (if stop.has_up and step.queue % 2 == 0 { ~@stuck_in(stop.up_slot) } else { 0 })
      and @left_ice == (if stop.has_left and not step.side { ~@stuck_in(side_slot) } else { 0 })
      and @tolls == step.tolls
      and @least_toll == step.least_toll())
}

// The frame is about to make a move, if it has one left.
spec fn Frame.is_open(self, step: Step) -> Bool {
  opaque

  @blame.is_part_of(@burden)
    and (@untried == 0 or @is_ready(step))
    and (has_move(@untried, step.move) or not step.is_like(@promises, @spare, @blame))
}

// The frame has made a move, which has led to this position.
spec fn Frame.is_trying(self, step: Step, burden: Burden, promises: Slots, spare: Int) -> Bool {
  opaque

  @blame.is_part_of(@burden)
    and @is_ready(step)
    and @leads_to(burden, promises, spare)
    and (@move == step.move
      or has_move(@untried, step.move)
      or not step.is_like(@promises, @spare, @blame))
}

proof fn less_is_borne(step: Step, part: Burden, whole: Burden) {
  require part.is_part_of(whole), step.bears(whole)
  claim step.bears(part)
}

proof fn bit_is_within(part: Slots, whole: Slots, bit: Int) {
  require 0 <= bit < slot_count
  claim if part & ~whole == 0 and has_bit(part, bit) { has_bit(whole, bit) } by bits
}

proof fn slots_are_those(has_queued: Bool, queued: Slot, has_side: Bool, slot: Int) {
  require 0 <= slot < slot_count
  claim has_bit(slots_of(has_queued, queued, has_side), slot)
    == ((has_queued and slot == queued) or (has_side and slot == side_slot))
}

// Returns a bit that two words share, if there is one.
spec fn shared_bit(a: Slots, b: Slots) -> Int {
  claim if a & b != 0 {
    0 <= result < slot_count and has_bit(a, result) and has_bit(b, result)
  }

  (a & b).trailing_zeros()
}

proof fn masks_are_right(links: Links, step: Step, promises: Slots, owed: Slots, helping: Slots) {
  require links.is_for(step.stop), step.is_legal(), promises == step.promises()
  require owed
    == links.ending & ((if promises & 1 == 1 { Slots(0x7fff) } else { 0 }) | (promises & side))
  require helping == links.ending ^ owed

  spec stop = step.stop
  spec up_helps = stop.has_up and step.queue % 2 == 0
  spec left_helps = stop.has_left and not step.side
  claim owed == slots_of(step.is_owed(stop.up_slot), stop.up_slot, step.is_owed(side_slot))
  claim (helping & 0x7fff != 0) == up_helps and has_bit(helping, stop.up_slot) == up_helps
  claim (helping & side != 0) == left_helps and has_bit(helping, side_slot) == left_helps
  claim (promises & 0x7fff) >> links.has_up == passing_of(stop, step.queue)

  prove promises & 0x7fff == step.queue
  prove (promises & 1 == 1) == (step.queue % 2 == 1)
    and (promises & side) == (if step.side { side } else { 0 })
}

// A helper freezes no later than the spot, so it can't be waiting for it.
proof fn no_helper_waits(step: Step, blame: Burden, helper: Int, owed: Slots) {
  require step.is_legal(), step.is_ending(helper), not step.is_owed(helper)
  require owed
    == slots_of(step.is_owed(step.stop.up_slot), step.stop.up_slot, step.is_owed(side_slot))
  require blame.stuck[helper] & owed != 0
  claim not step.bears(blame)
}

proof fn moves_are_right(step: Step, enough: Moves, spare: u16) {
  require step.is_enough(step.move), enough == enough_for(step.stop, step.help())
  claim Int(enough & affordable_moves[0][step.tolls] == 0) == step.least_toll()
  claim if step.spent() <= spare {
    affordable = affordable_moves[min(spare + step.least_toll(), 2)][step.tolls]
    has_move(enough & affordable, step.move)
      and (step.move is not :seed or has_move(enough & seed_only & affordable, step.move))
  }

  affordable_is_right(min(spare + step.least_toll(), 2), step.tolls)
}

proof fn affordable_is_right(most: Int, tolls: Tolls) {
  require 0 <= most <= 2
  claim affordable_moves[most][tolls]
    == 1
      + 2 * Int(Move.down.toll(tolls) <= most)
      + 4 * Int(Move.right.toll(tolls) <= most)
      + 8 * Int(Move.both.toll(tolls) <= most)
      + 16 * Int(most >= 1)
}

proof fn dead_end_is_true(frame: Frame, step: Step) {
  require frame.is_open(step), frame.untried == 0
  claim not step.is_like(frame.promises, frame.spare, frame.blame)
  claim not step.is_like(frame.promises, frame.spare, frame.burden)
}

proof fn move_is_tried(before: Frame, frame: Frame, next: Frame, step: Step) {
  require before.is_open(step), before.untried != 0, frame.has_made_move(before)
  require frame.leads_to(next.burden, next.promises, next.spare)
  claim frame.is_trying(step, next.burden, next.promises, next.spare)
}

// The frame has made the rival's move in the rival's position, and the rival bears its blame.
spec fn Frame.is_rival(self, step: Step) -> Bool {
  step.is_legal()
    and @links.is_for(step.stop)
    and @is_ready(step)
    and @move == step.move
    and @promises == step.promises()
    and step.bears(@blame)
}

proof fn slots_are_the_rivals(frame: Frame, step: Step, slot: Int) {
  require frame.is_rival(step), 0 <= slot < slot_count
  claim has_bit(frame.links.ending, slot) == step.is_ending(slot)
  claim has_bit(frame.owed, slot) == step.is_owed(slot)
  claim has_bit(frame.promised(), slot) == step.is_promised(slot)
  claim if has_bit(frame.links.starting ^ frame.promised(), slot) { step.is_starting(slot) }

  stop = step.stop
  slots_are_those(stop.has_up, stop.up_slot, stop.has_left, slot)
  slots_are_those(stop.has_down, stop.down_slot, stop.has_right, slot)
  slots_are_those(step.is_owed(stop.up_slot), stop.up_slot, step.is_owed(side_slot), slot)
  bits_combine(frame.links.starting, promise_slots(frame.move), slot)
  bits_combine(frame.links.starting, frame.promised(), slot)
  prove has_bit(promise_slots(frame.move), slot)
    == if slot == side_slot { frame.move.promises_right } else { frame.move.promises_down }
}

proof fn bits_combine(a: Slots, b: Slots, bit: Int) {
  require 0 <= bit < slot_count
  claim has_bit(a & b, bit) == (has_bit(a, bit) and has_bit(b, bit)) by bits
  claim has_bit(a | b, bit) == (has_bit(a, bit) or has_bit(b, bit)) by bits
  claim has_bit(a ^ b, bit) == (has_bit(a, bit) != has_bit(b, bit)) by bits
  claim has_bit(~a, bit) == not has_bit(a, bit) by bits
}

// A spot is stuck in a trial only if it's promised that trial's spot, or has a helper that's stuck.
proof fn spot_really_waits(frame: Frame, step: Step, next: Step, trial: Int) {
  require frame.is_rival(step), step.leads_to(next), 0 <= trial < slot_count
  require has_bit(frame.own_stuck(), trial)
  require every slot in 0..slot_count {
    if has_bit(frame.ending_stuck(slot), trial) { has_bit(frame.blame.stuck[slot], trial) }
  }

  claim step.time > next.time_ahead(trial)

  up_slot = Int(step.stop.up_slot)
  slots_are_the_rivals(frame, step, trial)
  prove step.leads_in(next, trial) and step.is_legal_in(trial)
  if not step.is_promised(trial) {
    is_up = step.stop.has_up and step.queue % 2 == 0 and has_bit(frame.stuck_in(up_slot), trial)
    helper = if is_up { up_slot } else { side_slot }
    a_helper_is_stuck(frame, step, trial)
    slots_are_the_rivals(frame, step, helper)
    prove has_bit(frame.ending_stuck(helper), trial)
  }
}

proof fn a_helper_is_stuck(frame: Frame, step: Step, trial: Int) {
  require step.is_enough(step.move), frame.is_ready(step), frame.promises == step.promises()
  require frame.move == step.move, frame.links.need == step.stop.need, 0 <= trial < slot_count
  require has_bit(frame.own_stuck(), trial), not has_bit(frame.promised(), trial)
  claim (step.stop.has_up
      and step.queue % 2 == 0
      and has_bit(frame.stuck_in(step.stop.up_slot), trial))
    or (step.stop.has_left and not step.side and has_bit(frame.stuck_in(side_slot), trial))

  bits_combine(frame.stuck_in(step.stop.up_slot), 0, trial)
}

proof fn link_really_waits(
  frame: Frame,
  step: Step,
  next: Step,
  later: Burden,
  slot: Int,
  trial: Int,
) {
  require frame.is_rival(step), step.leads_to(next), frame.traces(later)
  require 0 <= slot < slot_count, 0 <= trial < slot_count
  require later.stuck[slot] & ~frame.stuck_after(slot) == 0, has_bit(later.stuck[slot], trial)
  claim next.time_behind(slot) > next.time_ahead(trial)

  (kept, blame) = (frame.kept(slot), frame.blame.stuck[slot])
  slots_are_the_rivals(frame, step, slot)
  slots_are_the_rivals(frame, step, trial)
  prove step.leads_in(next, slot) and step.is_legal_in(slot)
  prove frame.kept_blame(later, slot) & ~blame == 0
  if has_bit(frame.carried(later, slot), trial) {
    // The link was already waiting before this spot.
    prove step.time_behind(slot) > step.time_ahead(trial)
  } else {
    // Otherwise this spot is waiting, and the link either starts here or waits for it.
    prove has_bit(frame.gained(later, slot), trial)
    prove every other in 0..slot_count {
      if has_bit(frame.ending_stuck(other), trial) { has_bit(frame.blame.stuck[other], trial) }
    } by {
      bit_is_within(
        frame.gained(later, slot) & frame.ending_stuck(other),
        frame.blame.stuck[other],
        trial,
      )
    }

    spot_really_waits(frame, step, next, trial)
    if kept & frame.owed != 0 {
      owed = shared_bit(kept, frame.owed)
      slots_are_the_rivals(frame, step, owed)
      prove step.is_legal_in(owed) and has_bit(blame, owed)
    }
  }
}

proof fn promises_are_the_rivals(frame: Frame, step: Step, next: Step) {
  require frame.is_rival(step), step.leads_to(next)
  claim next.promises()
    == ((frame.promises & 0x7fff) >> frame.links.has_up)
      | (frame.links.queued & promise_slots(frame.move))

  passing = Slots(passing_of(step.stop, step.queue))
  prove (frame.promises & 0x7fff) >> frame.links.has_up == passing
  promises_add_up(passing, step.stop.passing, step.move)
}

proof fn promises_add_up(passing: Slots, size: Slot, move: Move) {
  require passing < 1 << size, size < side_slot or not move.promises_down
  claim passing | (slots_of(true, size, true) & promise_slots(move))
    == passing
      + (if move.promises_down { 1 << size } else { 0 })
      + (if move.promises_right { 1 << side_slot } else { 0 })
}

// If the rival bore all of a frame's blame, its move would have led to the next frame's dead end.
proof fn blame_is_true(
  before: Frame,
  frame: Frame,
  next: Frame,
  outlook: Outlook,
  step: Step,
  next_step: Step,
) {
  require before.is_trying(step, next.burden, next.promises, next.spare)
  require next.is_open(next_step), next.untried == 0
  require step.is_legal(), step.leads_to(next_step), frame.links.is_at(outlook, step)
  require left_untouched(step.untouched, frame.pockets, step.move) & ~next_step.untouched == 0
  require frame.has_same_move(before),
    frame.traces(next.blame),
    before.blame.is_part_of(frame.blame)
  require if before.blame.is_part_of(frame.burden)
      and next.blame.untouched & ~frame.burden.untouched == 0 {
    frame.blame.is_part_of(frame.burden)
  }

  claim frame.is_open(step)

  unfold before.is_trying(step, next.burden, next.promises, next.spare)
  unfold frame.is_open(step)
  prove next.blame.untouched & ~frame.burden.untouched == 0
  prove frame.is_ready(step)
  if step.is_like(frame.promises, frame.spare, frame.blame)
      and not has_move(frame.untried, step.move) {
    less_is_borne(step, before.blame, frame.blame)
    promises_are_the_rivals(frame, step, next_step)
    prove every slot in 0..slot_count {
      every trial in 0..slot_count {
        if has_bit(next.blame.stuck[slot], trial) {
          next_step.time_behind(slot) > next_step.time_ahead(trial)
        }
      }
    } by {
      prove next.burden.stuck[slot] == before.stuck_after(slot) == frame.stuck_after(slot)
      link_really_waits(frame, step, next_step, next.blame, slot, trial)
    }

    prove next_step.is_like(next.promises, next.spare, next.blame)
  }
}

proof fn slot_bit_picks(word: Slots, slot: Int) {
  require 0 <= slot < slot_count
  claim (slot_bits[slot] & word != 0) == has_bit(word, slot)
}
