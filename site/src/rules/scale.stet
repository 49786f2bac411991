// An axis with round ticks.

// It runs from `first` steps to `last` steps.
pub type Scale { step: F64, first: Int, last: Int }

// About five steps, each of them 1, 2 or 5 times a power of ten.
pub fn Scale.covering(low: F64, high: F64) -> Scale {
  require low < high

  rough = (high - low) / 6.0
  power = F64(10).pow(rough.log10().floor())
  step = power * ([1.0, 2.0, 5.0].first_where(it => it * power >= rough) else 10.0)

  // The slack keeps an end that's on a tick from being pushed a step further by rounding.
  first = (low / step + 1e-6).floor().to_int_clamped()
  Scale { step, first, last: (high / step - 1e-6).ceil().to_int_clamped() }
}

pub fn Scale.low(self) -> F64 { F64(@first) * @step }
pub fn Scale.high(self) -> F64 { F64(@last) * @step }

// How far along the axis a value is, from 0 to 100 if it's on it.
pub fn Scale.position(self, value: F64) -> F64 { 100.0 * (value - @low()) / (@high() - @low()) }

pub fn Scale.value_at(self, position: F64) -> F64 { @low() + (@high() - @low()) * position / 100.0 }

pub data Tick { position: F64, label: Text }

// The labels are the values times `factor`.
pub fn Scale.ticks(self, factor: F64 = 1.0) -> List<Tick> {
  places = (-(@step * factor).log10() - 1e-6).ceil().to_int_clamped(0, 12)
  List.filled_by(@last - @first + 1, i => {
    value = F64(@first + i) * @step
    Tick { position: @position(value).round_to(2), label: (value * factor).to_fixed(places) }
  })
}

// From a million up, the labels share a power of ten, as in 0.5e6 and 1.0e6.
pub fn Scale.short_ticks(self) -> List<Tick> {
  if @high() < 1e6 { return @ticks() }
  power = (@high().log10() + 1e-6).floor().to_int_clamped()
  @ticks(factor: F64(10).powi(-power)).map(tick => Tick { ..tick, label: "{tick.label}e{power}" })
}

fn labels(low: F64, high: F64) -> Text {
  Scale.covering(low, high).ticks(factor: 100.0).map(tick => tick.label).join(" ")
}

expect labels(0.0, 1.0) == "0 20 40 60 80 100"
expect labels(0.0191, 0.0338) == "1.5 2.0 2.5 3.0 3.5"
expect labels(0.0252, 0.0258) == "2.52 2.53 2.54 2.55 2.56 2.57 2.58"

expect Scale.covering(0.0, 1.8e13).short_ticks().map(tick => tick.label).join(" ")
  == "0.0e13 0.5e13 1.0e13 1.5e13 2.0e13"
