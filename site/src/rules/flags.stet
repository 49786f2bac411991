// The flags: things about a sheet that a mineralogist should look into, whether or not it balances.
import ./assay { Grades, Metal, Outlier, Percent, Sample, Stream }
import ./balance { Balance }
import ./figures { points, split_percent }
import ./flow
import ./inference { Inferred }
import ./sheet { Sheet }
import ./stories { Estimate }

pub type Flag =
  | out_of_range(Metal, Outlier)
  // The lab's three grades add up to more than the whole stream.
  | lab_total_over_100(Stream)
  // The metals do so only once they're adjusted, since the fit limits each metal by itself.
  | adjusted_total_over_100(Stream)
  // The concentrate has less copper than the waste, so their labels may be swapped.
  | products_reversed
  // One of a metal's grades is set aside, or more than one.
  | inferred(Inferred)
  | left_out(Metal)
  // The reconciled range is so wide that the answer is little better than a guess.
  | poorly_known(Estimate)

pub fn Flag.describe(self, typed: Sheet) -> Text {
  match self {
    :out_of_range(metal, side) => {
      Grades { feed, concentrate, waste } = typed.grades(metal) else panic("these were read")
      products = "{points(concentrate)}% and {points(waste)}%"
      "{metal.label} is out of range. At {points(feed)}%, the feed is {side.name} than both of its products ({products})."
    }
    :lab_total_over_100(stream) => "The three grades in the {stream.name} add up to more than 100%."
    :adjusted_total_over_100(stream) => "Once adjusted, the three metals in the {stream.name} weigh more than the whole of it, so this answer can't be right."
    :products_reversed =>
      "The concentrate has less copper than the waste. Check whether their labels were swapped."
    :inferred(it) => describe_inferred(it)
    :left_out(metal) => "{metal.label} is left out."
    :poorly_known(range) => "The split is poorly known. Anything from {split_percent(range.low)} to {split_percent(range.high)} fits these assays."
  }
}

fn describe_inferred(it: Inferred) -> Text {
  flag = "{figures.measurement(it.metal, it.stream)} is set aside, and inferred as {figures.inferred(it.grade)}%."
  (low, high) = it.range else return flag
  "{flag} Its 95% range is {figures.inferred(low)}% to {figures.inferred(high)}%."
}

// The flags about the lab's figures, which count one that's set aside.
pub fn on_lab_figures(typed: Sheet) -> List<Flag> {
  claim every metal: Metal {
    every side: Outlier {
      result.has(:out_of_range(metal, side)) == (typed.outlier(metal) == some(side))
    }
  }

  claim every stream: Stream {
    result.has(:lab_total_over_100(stream)) == is_lab_total_over_100(typed, stream)
      and not result.has(:adjusted_total_over_100(stream))
  }

  claim every it in result {
    it is :out_of_range(_, _) | :lab_total_over_100(_) | :products_reversed
  }

  Metal.all.flat_map(metal => out_of_range(typed, metal))
    + Stream.all.flat_map(stream => lab_total_over_100(typed, stream))
    + products_reversed(typed)
}

fn out_of_range(typed: Sheet, metal: Metal) -> List<Flag> {
  claim every side: Outlier {
    result.has(:out_of_range(metal, side)) == (typed.outlier(metal) == some(side))
  }

  claim every it in result { it is :out_of_range(own, _) and own == metal }

  side = typed.outlier(metal) else return []
  [:out_of_range(metal, side)]
}

fn lab_total_over_100(typed: Sheet, stream: Stream) -> List<Flag> {
  claim result.has(:lab_total_over_100(stream)) == is_lab_total_over_100(typed, stream)
  claim every it in result { it is :lab_total_over_100(own) and own == stream }

  if is_lab_total_over_100(typed, stream) { [:lab_total_over_100(stream)] } else { [] }
}

// A grade that can't be read could only add to the rest.
fn is_lab_total_over_100(typed: Sheet, stream: Stream) -> Bool {
  Metal.all.sum(metal => typed.grade(metal, stream)?.units else 0) > Percent(100).units
}

fn products_reversed(typed: Sheet) -> List<Flag> {
  claim every it in result { it is :products_reversed }

  rich = typed.grade(:copper, :concentrate) else return []
  poor = typed.grade(:copper, :waste) else return []
  if rich < poor { [:products_reversed] } else { [] }
}

// The flags that go with a refusal.
pub fn for_refusal(typed: Sheet, sample: Sample) -> List<Flag> {
  claim every it in on_lab_figures(typed) { result.has(it) }
  claim every metal: Metal {
    result.has(:left_out(metal)) == sample.readings(metal).is_left_out()
  }

  claim every it in result { it is not :poorly_known(_) }

  on_lab_figures(typed) + Metal.all.flat_map(metal => left_out(sample, metal))
}

fn left_out(sample: Sample, metal: Metal) -> List<Flag> {
  if sample.readings(metal).is_left_out() { [:left_out(metal)] } else { [] }
}

// The metals in a stream weigh more than it does. Pure metal has a grade of a billion steps.
spec fn is_adjusted_total_over_100(balance: Balance, stream: Stream) -> Bool {
  metals = Metal.all.sum(metal => balance.flow(metal)?.amount(stream) else 0)
  metals > 1_000_000_000 * balance.split.parts(stream)
}

// A metal that's shown with a grade set aside has that grade flagged, and no other grade is. A
// metal that isn't shown is flagged as left out, and no other is.
spec fn tells_what_is_set_aside(raised: [Flag], balance: Balance) -> Bool {
  every metal: Metal {
    is_shown = balance.flow(metal) is not none
    raised.has(:left_out(metal)) != is_shown
      and (every stream: Stream {
        is_flagged = any it in raised {
          it is :inferred(grade) and grade.metal == metal and grade.stream == stream
        }

        is_flagged == (is_shown and balance.sample.readings(metal).reading(stream) is none)
      })
  }
}

// The flags that go with an answer, whose reconciled range is `joint`.
pub fn for_answer(typed: Sheet, balance: Balance, joint: Estimate) -> List<Flag> {
  claim every it in on_lab_figures(typed) { result.has(it) }
  claim every stream: Stream {
    result.has(:adjusted_total_over_100(stream))
      == (is_adjusted_total_over_100(balance, stream)
        and not result.has(:lab_total_over_100(stream)))
  }

  claim tells_what_is_set_aside(result, balance)

  // A poorly known split is flagged last, with its own range, and no other split is.
  claim if joint.is_poorly_known() {
    result.last() is some(:poorly_known(flagged)) and identical(flagged, joint)
  } else {
    every it in result { it is not :poorly_known(_) }
  }

  on_lab_figures(typed)
    + on_adjusted_totals(typed, balance)
    + on_grades_aside(balance, joint)
    + poorly_known(joint)
}

fn on_adjusted_totals(typed: Sheet, balance: Balance) -> List<Flag> {
  claim every stream: Stream {
    result.has(:adjusted_total_over_100(stream))
      == (is_adjusted_total_over_100(balance, stream) and not is_lab_total_over_100(typed, stream))
  }

  claim every it in result { it is :adjusted_total_over_100(_) }

  Stream.all.flat_map(stream => adjusted_total_over_100(typed, balance, stream))
}

fn adjusted_total_over_100(typed: Sheet, balance: Balance, stream: Stream) -> List<Flag> {
  claim result.has(:adjusted_total_over_100(stream))
    == (is_adjusted_total_over_100(balance, stream) and not is_lab_total_over_100(typed, stream))
  claim every it in result { it is :adjusted_total_over_100(own) and own == stream }

  metals = Metal.all.sum(metal => balance.flow(metal)?.amount(stream) else 0)
  is_too_much = metals > flow.amount(100, balance.split.parts(stream))
  if is_too_much and not is_lab_total_over_100(typed, stream) {
    [:adjusted_total_over_100(stream)]
  } else {
    []
  }
}

fn on_grades_aside(balance: Balance, joint: Estimate) -> List<Flag> {
  claim tells_what_is_set_aside(result, balance)
  claim every it in result { it is :inferred(_) | :left_out(_) }

  Metal.all.flat_map(metal => inferred_or_left_out(balance, metal, joint))
}

fn inferred_or_left_out(balance: Balance, metal: Metal, joint: Estimate) -> List<Flag> {
  claim if balance.sample.readings(metal).to_infer() is some(stream) {
    result is [:inferred(it)] and it.metal == metal and it.stream == stream
  } else if balance.flow(metal) is none {
    result is [:left_out(it)] and it == metal
  } else {
    result.is_empty()
  }

  grade = inference.of_metal(balance, metal, joint) else return left_out(balance.sample, metal)
  [:inferred(grade)]
}

fn poorly_known(joint: Estimate) -> List<Flag> {
  if joint.is_poorly_known() { [:poorly_known(joint)] } else { [] }
}
