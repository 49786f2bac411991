// One metal's exact balance. It's kept as whole amounts of metal and not as grades, so that "what
// goes in comes out" is a plain sum, with no rounding in it.
import ./assay { Assay, Grade, Reading, Readings, Stream }
import ./moves
import ./split { Parts, Split, is_blend }

// An amount is a grade, in ten-millionths of a percentage point, times a stream's parts of the ore.
pub type Amount = Int where 0 <= it <= 1_000_000_000_000_000_000

const steps_per_point = 10_000_000

pub fn amount(grade: Grade, parts: Parts) -> Amount { grade.units * 100 * parts }

pub type Flow {
  pub readonly feed: Amount,
  pub readonly concentrate: Amount,
  pub readonly waste: Amount,
}
  claim @feed == @concentrate + @waste

pub fn Flow.amount(self, stream: Stream) -> Amount {
  match stream {
    :feed => @feed
    :concentrate => @concentrate
    :waste => @waste
  }
}

// No fixed reading has moved, and no stream holds more metal than it weighs.
pub spec fn respects(flow: Flow, assay: Assay, split: Split) -> Bool {
  every stream: Stream {
    (reading, parts) = (assay.reading(stream), split.parts(stream))
    is_unmoved = flow.amount(stream) == amount(reading.grade, parts)
    flow.amount(stream) <= amount(100, parts) and (is_unmoved or reading.uncertainty is not none)
  }
}

// No reading has moved at all.
pub spec fn is_as_measured(flow: Flow, assay: Assay, split: Split) -> Bool {
  every stream: Stream {
    flow.amount(stream) == amount(assay.reading(stream).grade, split.parts(stream))
  }
}

// The amounts that a stream could hold after adjustment.
data Room { least: Amount, most: Amount }

fn room(assay: Assay, split: Split, stream: Stream) -> Room {
  (reading, parts) = (assay.reading(stream), split.parts(stream))
  Room { least: amount(reading.lowest(), parts), most: amount(reading.highest(), parts) }
}

pub fn can_balance(assay: Assay, split: Split) -> Bool {
  feed = room(assay, split, :feed)
  (concentrate, waste) = (room(assay, split, :concentrate), room(assay, split, :waste))
  feed.least <= concentrate.most + waste.most and concentrate.least + waste.least <= feed.most
}

// `can_balance` turns down only what's really impossible.
pub proof fn any_flow_shows_a_balance(flow: Flow, assay: Assay, split: Split) {
  claim if respects(flow, assay, split) { can_balance(assay, split) }
}

// Nor does it turn down assays that balance as they stand.
pub proof fn a_blend_can_balance(assay: Assay, split: Split) {
  claim if is_blend(assay, split) { can_balance(assay, split) }
}

// The amount that least squares asks for, or the nearest to it from `least` to `most`.
fn nearest(assay: Assay, split: Split, stream: Stream, least: Amount, most: Amount) -> Amount {
  require least <= most
  claim least <= result <= most

  parts = split.parts(stream)
  measured = amount(assay.reading(stream).grade, parts)
  shift = moves.best_move(assay, stream, split.fraction()) * F64(steps_per_point * parts)
  measured + shift.round().to_int_clamped(least - measured, most - measured)
}

// Settles the feed and then the concentrate, each time leaving room for what's still to come.
// Whatever the floats propose, the result balances.
pub fn settle(assay: Assay, split: Split) -> Flow {
  proved require can_balance(assay, split)
  claim respects(result, assay, split)
  claim is_as_measured(result, assay, split) == is_blend(assay, split)

  // The floats' rounding mustn't move a metal that already balances.
  fed = amount(assay.feed.grade, split.parts(:feed))
  kept = amount(assay.concentrate.grade, split.parts(:concentrate))
  lost = amount(assay.waste.grade, split.parts(:waste))
  if fed == kept + lost { return Flow { feed: fed, concentrate: kept, waste: lost } }

  feed_room = room(assay, split, :feed)
  (rich, poor) = (room(assay, split, :concentrate), room(assay, split, :waste))
  feed = nearest(
    assay,
    split,
    :feed,
    max(feed_room.least, rich.least + poor.least),
    min(feed_room.most, rich.most + poor.most),
  )
  concentrate = nearest(
    assay,
    split,
    :concentrate,
    max(rich.least, feed - poor.most),
    min(rich.most, feed - poor.least),
  )
  Flow { feed, concentrate, waste: feed - concentrate }
}

// No reading that's in use has moved, and no stream holds more metal than it weighs.
pub spec fn is_inferred_from(flow: Flow, readings: Readings, split: Split) -> Bool {
  every stream: Stream {
    (held, parts) = (flow.amount(stream), split.parts(stream))
    held <= amount(100, parts)
      and (if readings.reading(stream) is some(it) { held == amount(it.grade, parts) })
  }
}

fn measured(readings: Readings, split: Split, stream: Stream) -> Amount? {
  amount((try readings.reading(stream)).grade, split.parts(stream))
}

// What a stream has to hold for the other two to balance as measured. It may be impossible.
fn needed(readings: Readings, split: Split, stream: Stream) -> Int {
  proved require readings.to_infer() == some(stream)

  (fed, kept) = (measured(readings, split, :feed), measured(readings, split, :concentrate))
  lost = measured(readings, split, :waste)
  match stream {
    :feed => (kept else never) + (lost else never)
    :concentrate => (fed else never) - (lost else never)
    :waste => (fed else never) - (kept else never)
  }
}

pub type Limit = below_0 | above_100

// How much more metal the products hold than the feed, if the set-aside stream has this grade.
pub spec fn surplus(readings: Readings, split: Split, grade: Grade) -> Int {
  (readings.concentrate?.grade else grade).units * split.part
    + (readings.waste?.grade else grade).units * (split.whole - split.part)
    - (readings.feed?.grade else grade).units * split.whole
}

// The limit that an inferred grade would have to pass.
pub fn overshoot(readings: Readings, split: Split) -> Limit? {
  // A blend of two real grades is always a real grade, so a feed passes neither.
  spec is_product = readings.to_infer() is some(stream) and stream != :feed
  claim (result == some(:below_0)) == (is_product and surplus(readings, split, 0) > 0)
  claim (result == some(:above_100)) == (is_product and surplus(readings, split, 100) < 0)

  stream = try readings.to_infer()
  held = needed(readings, split, stream)
  if held < 0 { return some(:below_0) }
  if held > amount(100, split.parts(stream)) { return some(:above_100) }
  none
}

// Two fractions of the same size infer the same grade.
pub proof fn the_same_split_overshoots_alike(readings: Readings, split: Split, same: Split) {
  require split.is_same(same)
  claim overshoot(readings, split) == overshoot(readings, same)

  prove surplus(readings, split, 0) * same.whole == surplus(readings, same, 0) * split.whole
  prove surplus(readings, split, 100) * same.whole == surplus(readings, same, 100) * split.whole
}

// The flow of a metal that has just one grade set aside.
pub fn infer(readings: Readings, split: Split) -> Flow? {
  proved require overshoot(readings, split) is none
  claim (result is none) == (readings.to_infer() is none)
  claim if result is some(flow) { is_inferred_from(flow, readings, split) }

  held = needed(readings, split, try readings.to_infer())
  Flow {
    feed: measured(readings, split, :feed) else held,
    concentrate: measured(readings, split, :concentrate) else held,
    waste: measured(readings, split, :waste) else held,
  }
}
