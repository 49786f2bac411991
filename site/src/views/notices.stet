// What the page says when something is wrong with the figures.
import icons { Icon }
import ../rules/assay { Assay, Metal, Sample }
import ../rules/balance { Refusal }
import ../rules/flags { Flag }
import ../rules/figures { split_percent }
import ../rules/sheet { Sheet }
import ../rules/span
import ../rules/suspects { Suspect }

const most_fields_listed = 4

pub view Unfinished(typed: Sheet) {
  fields = typed.unfinished()

  <section class="no-answer panel" id="answer">
    <Icon name={icons.flask_conical}/>
    <h2>"Waiting for {fields.size.with_noun("figure", "figures")}"</h2>
    if fields.size > most_fields_listed {
      <p>
        "Fill in the assay sheet, or start from one of the shifts at the top. The answer appears as you type."
      </p>
    } else {
      <ul>
        for i, field in fields key i {
          <li>"{field.label()} {typed.mistake(field)?.advice else ""}"</li>
        }
      </ul>
    }
  </section>
}

fn headline(refusal: Refusal) -> Text {
  match refusal {
    :none_complete => "At least one metal needs all three grades"
    :fixed_conflict => "The fixed grades can't all be right"
    :products_alike => "These assays can't reveal the split"
    :no_concentrate | :no_waste => "No real split fits these assays"
    :cannot_infer(it) => "{figures.measurement(it.metal, it.stream)} can't be inferred"
  }
}

fn explanation(refusal: Refusal, sample: Sample) -> Text {
  match refusal {
    :none_complete => "Only a metal with no grade set aside can show how the ore divided. Bring a grade back to get an answer."
    :fixed_conflict => "No split balances every metal while they stay where they are, and even a tiny difference is a conflict. Free one of them, or correct it."
    :products_alike => {
      metal = if sample.assays().size == 3 { "metal" } else { "metal with all three grades" }
      "Every {metal} has the same grade in the concentrate as in the waste, so nothing shows how much went to each."
    }
    :no_concentrate => "The closest fit leaves the concentrate with nothing, or less than nothing. Check whether the feed and waste samples were mixed up."
    :no_waste => "The closest fit leaves the waste with nothing, or less than nothing. Check whether the feed and concentrate samples were mixed up."
    :cannot_infer(it) => {
      limit = if it.limit == :below_0 { "below 0%" } else { "above 100%" }
      "At the split that fits best, it would be {limit}. Check {it.metal.name}'s other two grades."
    }
  }
}

pub view Refused(typed: Sheet, sample: Sample, refusal: Refusal, suspected: List<Suspect>) {
  <section class="no-answer panel" id="answer">
    <Icon name={icons.scale}/>
    <h2>{headline(refusal)}</h2>
    <p>{explanation(refusal, sample)}</p>
    if refusal == :fixed_conflict {
      spans = sample.assays().filter_map(assay => span.open_to_metal(assay))
      places = figures.places_to_tell_apart(spans.flat_map(it => [it.low, it.high]))
      <ul>
        for metal in Metal.all {
          assay = sample.assay(metal) else continue
          allowed = allowed_splits(assay, places) else continue
          <li>"{metal.label}'s fixed grades allow {allowed}."</li>
        }
      </ul>
    }
    <Suspects found={suspected}/>
    <Flags found={flags.for_refusal(typed, sample)} typed={typed}/>
  </section>
}

// It's none if this metal rules nothing out.
fn allowed_splits(assay: Assay, places: Int) -> Text? {
  open = span.open_to_metal(assay) else return "no split at all"
  low = split_percent(open.low.fraction(), least_places: places)
  high = split_percent(open.high.fraction(), least_places: places)
  if open.is_everything() { return none }
  if open.is_one_split() { "only a split of {low}" } else { "a split from {low} to {high}" }
}

pub view Flags(found: List<Flag>, typed: Sheet) {
  for i, flag in found key i {
    <p class="flag"><Icon name={icons.flag}/><span>{flag.describe(typed)}</span></p>
  }
}

pub view Suspects(found: List<Suspect>) {
  if suspects.advice(found) is some(advice) {
    <p class="suspects"><Icon name={icons.search}/><span>{advice}</span></p>
  }
}
