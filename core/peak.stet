// Keeps the highest temperature that a zone has held for ten minutes in a row, in the last day.
// A short loss of temperature pauses a spell, and a long one breaks it.

import ./zone { Millicelsius }

// Ticks are grouped in blocks, and what two in a row have both held counts. Any spell of three
// blocks has two whole ones in it.
const block_time = 5m

const long_loss = 10m

// What has counted is kept in slots by its age, so it's forgotten 24h 20m to 24h 40m later.
const slot_time = 20m
const slot_count = 74

type Slot = Int where 0 <= it < slot_count

// A block begins at the tick that ended the last.
type Block {
  lowest: Millicelsius,
  time: Duration = 0s,
  // The lowest temperatures in the block before it, and in the two before it.
  lowest_before: Millicelsius? = none,
  held_before: Millicelsius? = none,
}

pub type Peak {
  block: Block? = none,
  // How long the zone has been without a temperature.
  loss: Duration = 0s,
  slots: [Millicelsius?; slot_count] = [none; slot_count],
  newest: Slot = 0,
  time_in_newest: Duration = 0s,
}

pub fn Peak.new() -> Peak { Peak {} }

pub fn Peak.temperature(self) -> Millicelsius? { @slots.filter_map(held => held).max() }

pub fn Peak.note_tick(edit self, temperature: Millicelsius?, elapsed: Duration) {
  @pass_time(elapsed)
  latest = temperature else {
    @loss += elapsed
    if @loss >= long_loss { @block = none }
    return
  }

  // A loss also lasts for as long as no tick comes to end it.
  if replace(edit @loss, 0s) > 0s and elapsed >= long_loss { @block = none }
  edit block = @block else {
    @block = Block { lowest: latest }
    return
  }

  block.lowest = min(block.lowest, latest)
  block.time += elapsed
  if block.time >= block_time {
    held_before = block.lowest_before.map(before => min(before, block.lowest))
    block = Block { lowest: latest, lowest_before: block.lowest, held_before }
  }

  // Losses can draw a block out for hours, so a spell counts again at each tick that it lasts.
  held = min(block.lowest, block.held_before else return)
  @slots[@newest] = max(held, @slots[@newest] else held)
}

fn Peak.pass_time(edit self, elapsed: Duration) {
  @time_in_newest += elapsed
  if @time_in_newest < slot_time { return }

  for _ in 0..min(@time_in_newest / slot_time, slot_count) {
    @newest = (@newest + 1) % slot_count
    @slots[@newest] = none
  }

  @time_in_newest -= @time_in_newest.round_down(slot_time)
}
