// The sheet that's on the page, and all that can be done to it.
import ./history { Direction }
import ./rules/assay { Metal, Stream }
import ./rules/earlier_sheets { Version }
import ./rules/sheet { Field, Sheet }
import ./stored

live sheets = stored.sheets(on.outside_change: forget_history())

pub live typed = @sheets.typed
pub live earlier = @sheets.earlier
pub live is_saved = @sheets.is_saved

// The version that put this sheet on the desk, before any edits.
var opened = Version {}

live current = Version { ..@opened, typed: @typed, earlier: @earlier }

pub live sheet_number = @opened.sheet_number

// The way to the sheet that was last replaced, if the browser couldn't keep it.
pub var way_back: Direction? = none

// Whether anything has been typed since this sheet was opened.
pub var is_edited = false

pub fn write(field: Field, text: Str) {
  if history.typing_in != field { history.begin_step(@current, field: field) }
  @is_edited = true
  @sheets.change(it => it.text(field) = text)
}

pub fn set_fixed(metal: Metal, stream: Stream, is_fixed: Bool) {
  history.begin_step(@current)
  @sheets.change(it => it.entry(metal, stream).fix(is_fixed))
}

pub fn set_aside(metal: Metal, stream: Stream, is_set_aside: Bool) {
  history.begin_step(@current)
  @sheets.change(it => it.entry(metal, stream).set_aside(is_set_aside))
}

pub fn clear() {
  history.begin_step(@current)
  @is_edited = false
  @sheets.set(Sheet {})
}

// The sheet that was here is put away, since Undo doesn't outlast its tab.
pub fn open(other: Sheet) {
  if other == @typed { return }
  @sheets.read_earlier_again()
  history.begin_step(@current)
  @is_edited = false
  replace_with(@current.opening(other), :forward)
}

// Undo or Redo, of an edit or of a sheet's being opened.
pub fn go(direction: Direction) {
  next = history.go(direction, @current) else return
  if next.sheet_number == @sheet_number { return @sheets.set(next.typed) }
  replace_with(next, direction)
}

fn replace_with(next: Version, direction: Direction) {
  (replaced, wanted) = (copy @typed, earlier_sheets.after_going(@current, next))
  @sheets.set_both(next.typed, wanted)
  @opened = next
  is_lost = wanted.has(replaced) and not @earlier.has(replaced)
  @way_back = if is_lost { direction.opposite() } else { none }
}

// Another tab has changed the sheet, and an undo here would erase its work.
fn forget_history() {
  history.forget()
  @way_back = none
}
