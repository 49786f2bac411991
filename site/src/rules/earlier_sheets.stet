// The sheets that an example or a link has taken the place of, with the newest first.
import ./examples { Example }
import ./sheet { Sheet }

const most_kept = 20

// A blank sheet or an example can be had again with a click.
fn is_worth_keeping(it: Sheet) -> Bool {
  it != Sheet {} and not Example.all.any(example => example.sheet() == it)
}

// Returns the earlier sheets as they are once `opened` has taken the place of `replaced`.
pub fn after_swap(earlier: [Sheet], replaced: Sheet, opened: Sheet) -> List<Sheet> {
  claim if is_worth_keeping(replaced) { result.first() == some(replaced) }

  // Another sheet leaves the list only by being opened, or when twenty are kept.
  claim every it in earlier {
    result.has(it) or it == opened or it == replaced or result.size == 20
  }

  var kept = earlier.filter(it => it != opened and it != replaced)
  if is_worth_keeping(replaced) { kept.insert(0, replaced) }
  kept.truncate(most_kept)
  kept
}

fn shift(tonnes: Int) -> Sheet { Sheet { tonnes: "{tonnes}" } }

test "a full list gives up its oldest sheet" {
  full = List.filled_by(20, i => shift(i))
  expect after_swap(full, shift(77), shift(88)) == [shift(77)] + full[..19]
  expect after_swap(full, shift(77), shift(0)) == [shift(77)] + full[1..]
}

test "an example or a blank sheet takes no room" (example: Example) {
  expect after_swap([shift(1)], each(example.sheet(), Sheet {}), shift(2)) == [shift(1)]
}
