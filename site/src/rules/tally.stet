// Figures as they're displayed. Rounding three numbers separately can leave their sum off by one in
// the last place, so the waste is always what the rounded feed and concentrate leave.
import ./assay { Metal, Stream }
import ./balance { Balance }
import ./flow { Amount }

// Billionths of a tonne, or of one percent.
type Fine = Int where 0 <= it <= 1_000_000_000_000_000_000
type Places = Int where 0 <= it <= 8

// The size of one in the last place.
table last_place(places: Places) -> Int {
  0    => 1_000_000_000
  1    => 100_000_000
  2    => 10_000_000
  3    => 1_000_000
  4    => 100_000
  5    => 10_000
  6    => 1_000
  7    => 100
  else => 10
}

// Each figure counts in its last place, so 783.88 is 78388 with two places.
pub type Tally { feed: Int, concentrate: Int, waste: Int, places: Places }
  claim @feed == @concentrate + @waste
  claim @concentrate >= 0 and @waste >= 0

// Rounding has moved no figure by a whole unit of its last place.
spec fn is_faithful(tally: Tally, feed: Int, concentrate: Int) -> Bool {
  unit = last_place(tally.places)
  (tally.feed * unit - feed).abs() * 2 <= unit
    and (tally.concentrate * unit - concentrate).abs() * 2 <= unit
    and (tally.waste * unit - (feed - concentrate)).abs() < unit
}

fn rounded(feed: Fine, concentrate: Fine, places: Places) -> Tally {
  proved require concentrate <= feed
  claim is_faithful(result, feed, concentrate)

  unit = last_place(places)
  (all, kept) = ((feed + unit / 2) / unit, (concentrate + unit / 2) / unit)
  Tally { feed: all, concentrate: kept, waste: all - kept, places }
}

// Enough places for the smaller product to count to `least`, unless the feed would get too long.
fn places_for(feed: Fine, concentrate: Fine, least: Int) -> Places {
  smaller = min(concentrate, feed - concentrate)
  to_show = if smaller > 0 { smaller } else { feed }
  for places in 0..8 {
    unit = last_place(places)
    if to_show == 0 or to_show / unit >= least or feed / unit >= 10_000_000 { return places }
  }

  8
}

// Takes `part / whole` of a quantity, rounded down.
fn portion(quantity: Fine, part: Amount, whole: Amount) -> Fine {
  proved require part <= whole and whole > 0
  claim result * whole <= quantity * part < (result + 1) * whole
  claim result <= quantity

  Int(i128(quantity) * part / whole)
}

fn fine_tonnes(balance: Balance) -> Fine { balance.sample.tonnes.units * 10_000_000 }

pub fn ore_tonnes(balance: Balance) -> Tally {
  // The feed is shown just as it was entered.
  claim result.feed * last_place(result.places) == fine_tonnes(balance)
  claim is_faithful(
    result,
    fine_tonnes(balance),
    fine_tonnes(balance) * balance.split.part / balance.split.whole,
  )

  feed = fine_tonnes(balance)
  concentrate = portion(feed, balance.split.part, balance.split.whole)
  entered = if feed % last_place(0) == 0 { 0 } else if feed % last_place(1) == 0 { 1 } else { 2 }
  rounded(feed, concentrate, max(entered, places_for(feed, concentrate, 1000)))
}

// The metal in a stream, in billionths of a tonne. Pure metal has a grade of a billion steps.
spec fn contained(balance: Balance, metal: Metal, stream: Stream) -> Int {
  fine_tonnes(balance) * balance.flow(metal).amount(stream) / (1_000_000_000 * balance.split.whole)
}

pub fn metal_tonnes(balance: Balance, metal: Metal) -> Tally {
  claim is_faithful(
    result,
    contained(balance, metal, :feed),
    contained(balance, metal, :concentrate),
  )

  metal_flow = balance.flow(metal)
  all_ore = flow.amount(100, balance.split.whole)
  feed = portion(fine_tonnes(balance), metal_flow.feed, all_ore)
  concentrate = portion(fine_tonnes(balance), metal_flow.concentrate, all_ore)
  rounded(feed, concentrate, places_for(feed, concentrate, 1000))
}

fn percentages(part: Amount, whole: Amount, least: Int) -> Tally {
  proved require part <= whole and whole > 0
  claim result.feed * last_place(result.places) == 100 * last_place(0)

  feed = 100 * last_place(0)
  concentrate = portion(feed, part, whole)
  rounded(feed, concentrate, max(1, places_for(feed, concentrate, least)))
}

pub fn ore_percentages(balance: Balance) -> Tally {
  percentages(balance.split.part, balance.split.whole, 100)
}

// The concentrate's percentage is the metal's recovery. There's none if the feed has no such metal.
pub fn metal_percentages(balance: Balance, metal: Metal) -> Tally? {
  metal_flow = balance.flow(metal)
  if metal_flow.feed == 0 { return none }
  percentages(metal_flow.concentrate, metal_flow.feed, 10)
}

pub fn Tally.text(self, stream: Stream) -> Text {
  count = match stream {
    :feed => @feed
    :concentrate => @concentrate
    :waste => @waste
  }

  one = Int(10).pow(@places)
  whole = (count / one).with_commas()
  if @places == 0 { whole } else { "{whole}.{(count % one).zero_pad(@places)}" }
}
