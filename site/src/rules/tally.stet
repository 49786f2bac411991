// Figures as they're displayed. Rounding three numbers separately can leave their sum off by one in
// the last place, so the waste is always what the rounded feed and concentrate leave.
import json { Json }
import ./assay { Metal, Stream }
import ./balance { Balance }
import ./figures { grouped }
import ./flow { Amount, Flow }

// Billionths of a tonne, or of one percent.
type Fine = Int where 0 <= it <= 1_000_000_000_000_000_000
type Places = Int where 0 <= it <= 8

// How many decimals the reader wants of a tonnage. With none given, each material gets its own.
pub table Decimals | label: Str     | places: Places? {
  automatic        | "Automatic"    | none
  whole            | "Whole tonnes" | some(0)
  one              | "1 decimal"    | some(1)
  two              | "2 decimals"   | some(2)
  three            | "3 decimals"   | some(3)
}

Decimals is Json

// The size of one in the last place.
table last_place(places: Places) -> Int {
  0    => 1_000_000_000
  1    => 100_000_000
  2    => 10_000_000
  3    => 1_000_000
  4    => 100_000
  5    => 10_000
  6    => 1_000
  7    => 100
  else => 10
}

pub proof fn a_last_place_is_a_power_of_ten(places: Places) {
  claim last_place(places) * Int(10).power(places) == 1_000_000_000
}

// Each figure counts in its last place, so 783.88 is 78388 with two places.
pub type Tally { feed: Int, concentrate: Int, waste: Int, places: Places }
  claim @feed == @concentrate + @waste
  claim @concentrate >= 0 and @waste >= 0

// Rounding has moved no figure by a whole unit of its last place.
spec fn is_faithful(tally: Tally, feed: Int, concentrate: Int) -> Bool {
  unit = last_place(tally.places)
  (tally.feed * unit - feed).abs() * 2 <= unit
    and (tally.concentrate * unit - concentrate).abs() * 2 <= unit
    and (tally.waste * unit - (feed - concentrate)).abs() < unit
}

// The feed has at least four figures, so that a unit of the last place is a small thing. Eight
// decimals are the most that are shown.
spec fn is_detailed(tally: Tally, feed: Int) -> Bool {
  tally.feed >= 1000 or tally.places == 8 or feed == 0
}

// The figure is the nearest to a quantity, and the higher if two are as near. Every half is a whole
// number of billionths, so it makes no difference that the quantity has been rounded down to one.
spec fn is_nearest(count: Int, places: Places, quantity: Int) -> Bool {
  unit = last_place(places)
  -unit < 2 * (count * unit - quantity) <= unit
}

// The tally has just the decimals that were chosen, with the nearest feed and concentrate.
spec fn is_as_chosen(tally: Tally, decimals: Decimals, feed: Int, concentrate: Int) -> Bool {
  places = match decimals {
    :automatic => return true
    :whole => 0
    :one => 1
    :two => 2
    :three => 3
  }

  tally.places == places
    and is_nearest(tally.feed, tally.places, feed)
    and is_nearest(tally.concentrate, tally.places, concentrate)
}

fn rounded(feed: Fine, concentrate: Fine, places: Places) -> Tally {
  proved require concentrate <= feed
  claim is_faithful(result, feed, concentrate)
  claim result.places == places
  claim is_nearest(result.feed, places, feed)
    and is_nearest(result.concentrate, places, concentrate)

  unit = last_place(places)
  (all, kept) = ((feed + unit / 2) / unit, (concentrate + unit / 2) / unit)
  Tally { feed: all, concentrate: kept, waste: all - kept, places }
}

// Enough places for the smaller product to count to `least`, unless the feed would get too long.
fn places_for(feed: Fine, concentrate: Fine, least: Int) -> Places {
  proved require concentrate <= feed and least <= 10_000_000
  claim feed / last_place(result) >= least or result == 8 or feed == 0

  smaller = min(concentrate, feed - concentrate)
  to_show = if smaller > 0 { smaller } else { feed }
  for places in 0..8 {
    unit = last_place(places)
    if to_show == 0 or to_show / unit >= least or feed / unit >= 10_000_000 { return places }
  }

  8
}

// Takes `part / whole` of a quantity, rounded down.
fn portion(quantity: Fine, part: Amount, whole: Amount) -> Fine {
  proved require part <= whole and whole > 0
  claim result * whole <= quantity * part < (result + 1) * whole
  claim result <= quantity

  Int(i128(quantity) * part / whole)
}

fn fine_tonnes(balance: Balance) -> Fine { balance.sample.tonnes.units * 10_000_000 }

pub fn ore_tonnes(balance: Balance, decimals: Decimals) -> Tally {
  // On Automatic, the feed is shown just as it was entered.
  claim if decimals == :automatic {
    result.feed * last_place(result.places) == balance.sample.tonnes.units * 10_000_000
      and is_detailed(result, fine_tonnes(balance))
  }

  spec kept = fine_tonnes(balance) * balance.split.part / balance.split.whole
  claim is_faithful(result, fine_tonnes(balance), kept)
  claim is_as_chosen(result, decimals, fine_tonnes(balance), kept)

  feed = fine_tonnes(balance)
  concentrate = portion(feed, balance.split.part, balance.split.whole)
  entered = if feed % last_place(0) == 0 { 0 } else if feed % last_place(1) == 0 { 1 } else { 2 }
  rounded(feed, concentrate, decimals.places else max(entered, places_for(feed, concentrate, 1000)))
}

// The metal in a stream, in billionths of a tonne. Pure metal has a grade of a billion steps.
spec fn contained(balance: Balance, metal_flow: Flow, stream: Stream) -> Int {
  fine_tonnes(balance) * metal_flow.amount(stream) / (1_000_000_000 * balance.split.whole)
}

// There are none for a metal that's left out.
pub fn metal_tonnes(balance: Balance, metal: Metal, decimals: Decimals) -> Tally? {
  claim (result is none) == (balance.flow(metal) is none)
  claim if result is some(tonnes) and balance.flow(metal) is some(it) {
    (if decimals == :automatic { is_detailed(tonnes, contained(balance, it, :feed)) })
      and is_faithful(tonnes, contained(balance, it, :feed), contained(balance, it, :concentrate))
  }

  claim if result is some(tonnes) and balance.flow(metal) is some(it) {
    is_as_chosen(
      tonnes,
      decimals,
      contained(balance, it, :feed),
      contained(balance, it, :concentrate),
    )
  }

  metal_flow = try balance.flow(metal)
  all_ore = flow.amount(100, balance.split.whole)
  feed = portion(fine_tonnes(balance), metal_flow.feed, all_ore)
  concentrate = portion(fine_tonnes(balance), metal_flow.concentrate, all_ore)
  rounded(feed, concentrate, decimals.places else places_for(feed, concentrate, 1000))
}

// The feed is 100%, with at least one decimal, and the concentrate is `part / whole` of it.
spec fn is_share(tally: Tally, part: Int, whole: Int) -> Bool {
  whole > 0
    and tally.places >= 1
    and tally.feed * last_place(tally.places) == 100_000_000_000
    and is_faithful(tally, 100_000_000_000, 100_000_000_000 * part / whole)
}

fn percentages(part: Amount, whole: Amount, least: Int) -> Tally {
  proved require part <= whole and whole > 0 and least <= 10_000_000
  claim is_share(result, part, whole)

  feed = 100 * last_place(0)
  concentrate = portion(feed, part, whole)
  rounded(feed, concentrate, max(1, places_for(feed, concentrate, least)))
}

pub fn ore_percentages(balance: Balance) -> Tally {
  claim is_share(result, balance.split.part, balance.split.whole)

  percentages(balance.split.part, balance.split.whole, 100)
}

// The concentrate's percentage is the metal's recovery. There's none if the metal is left out, or
// the feed has none of it.
pub fn metal_percentages(balance: Balance, metal: Metal) -> Tally? {
  claim (result is not none) == (balance.flow(metal) is some(it) and it.feed > 0)
  claim if result is some(shares) and balance.flow(metal) is some(it) {
    is_share(shares, it.concentrate, it.feed)
  }

  metal_flow = try balance.flow(metal)
  if metal_flow.feed == 0 { return none }
  percentages(metal_flow.concentrate, metal_flow.feed, 10)
}

// A count of last places, as a decimal with no-break spaces between its thousands.
spec fn written(count: Int, places: Places) -> [u8] {
  one = Int(10).power(places)
  whole = decimal_with_commas(count / one).replace(",", "\u{a0}")
  if places == 0 { whole } else { whole + ['.'] + zero_padded(count % one, places) }
}

pub fn Tally.text(self, stream: Stream) -> Text {
  claim if stream == :feed { result.bytes == written(@feed, @places) }
  claim if stream == :concentrate { result.bytes == written(@concentrate, @places) }
  claim if stream == :waste { result.bytes == written(@waste, @places) }
  claim not result.has('-')

  // A Chilean reader would take a comma for a decimal mark.
  claim not result.has(',')

  count = match stream {
    :feed => @feed
    :concentrate => @concentrate
    :waste => @waste
  }

  one = Int(10).pow(@places)
  whole = grouped("{count / one}")
  if @places == 0 { whole } else { "{whole}.{(count % one).zero_pad(@places)}" }
}

// The figure in the headline: how much of the copper that was fed reached the concentrate.
pub fn copper_recovery(balance: Balance) -> Text? {
  claim (result is not none) == (balance.flow(:copper) is some(copper) and copper.feed > 0)
  claim if result is some(text) and balance.flow(:copper) is some(copper) {
    metal_percentages(balance, :copper) is some(shares)
      and is_share(shares, copper.concentrate, copper.feed)
      and text.bytes == written(shares.concentrate, shares.places) + ['%']
  }

  "{(try metal_percentages(balance, :copper)).text(:concentrate)}%"
}
