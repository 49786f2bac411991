// The sheets that an example or a link has taken the place of, with the newest first.
import ./examples { Example }
import ./sheet { Sheet }

const most_kept = 20

// A blank sheet or an example can be had again with a click.
fn is_worth_keeping(it: Sheet) -> Bool {
  it != Sheet {} and not Example.all.any(example => example.sheet() == it)
}

// Returns the earlier sheets as they are once `opened` has taken the place of `replaced`.
fn after_swap(earlier: [Sheet], replaced: Sheet, opened: Sheet) -> List<Sheet> {
  claim if is_worth_keeping(replaced) { result.first() == some(replaced) }

  // Another sheet leaves the list only by being opened, or when twenty are kept.
  claim every it in earlier {
    result.has(it) or it == opened or it == replaced or result.size == 20
  }

  var kept = earlier.filter(it => it != opened and it != replaced)
  if is_worth_keeping(replaced) { kept.insert(0, replaced) }
  kept.truncate(most_kept)
  kept
}

// A sheet and the earlier ones together. Undo moves both, or it could take a sheet off the desk
// without putting it away.
pub data Version {
  typed: Sheet = Sheet {},
  earlier: List<Sheet> = [],
  // Each sheet that's opened has the next number, and an edit leaves it alone.
  sheet_number: Int = 0,
  // The sheet was taken off the list when it was opened.
  was_earlier: Bool = false,
}

pub fn Version.opening(self, other: Sheet) -> Version {
  Version {
    ..self,
    typed: other,
    sheet_number: @sheet_number + 1,
    was_earlier: @earlier.has(other),
  }
}

// Returns the earlier sheets as they should be once one sheet has replaced another, whether by
// being opened, by Redo or by Undo.
pub fn after_going(from: Version, to: Version) -> List<Sheet> {
  require from.sheet_number != to.sheet_number  // An edit replaces nothing.

  // The only sheet that's let go is one that Undo closes, and that didn't come from the list.
  spec is_let_go = to.sheet_number < from.sheet_number and not from.was_earlier
  claim if is_worth_keeping(from.typed) and not is_let_go { result.has(from.typed) }
  claim if to.sheet_number > from.sheet_number {
    result == after_swap(from.earlier, from.typed, to.typed)
  }

  if to.sheet_number > from.sheet_number { return after_swap(from.earlier, from.typed, to.typed) }

  // Undo starts from the list as it was stored, which brings back a sheet that fell off its end.
  // That list lacks an earlier sheet if the storage was full at its last Undo.
  is_missing = from.was_earlier and not to.earlier.has(from.typed)
  if is_missing { after_swap(to.earlier, from.typed, to.typed) } else { to.earlier }
}

fn shift(tonnes: Int) -> Sheet { Sheet { tonnes: "{tonnes}" } }

test "a full list gives up its oldest sheet" {
  full = List.filled_by(20, i => shift(i))
  expect after_swap(full, shift(77), shift(88)) == [shift(77)] + full[..19]
  expect after_swap(full, shift(77), shift(0)) == [shift(77)] + full[1..]
}

test "an example or a blank sheet takes no room" (example: Example) {
  expect after_swap([shift(1)], each(example.sheet(), Sheet {}), shift(2)) == [shift(1)]
}
