// The page's state. Only sheets and the choice of decimals are stored, and everything else follows
// from them.
import extra/undo
import ./rules/assay { Metal, Stream }
import ./rules/balance { reconcile }
import ./rules/earlier_sheets
import ./rules/sheet { Field, Sheet }
import ./rules/stories { Stories }
import ./rules/suspects { Suspect, Trial }
import ./stored

live sheets = stored.sheets(on.outside_change: forget_history())

pub live typed = @sheets.typed
pub live earlier = @sheets.earlier
pub live is_saved = @sheets.is_saved

// These are none while the sheet is unfinished.
pub live sample = @typed.sample()
pub live outcome = @sample.map(it => reconcile(it))
pub live told = @sample.map(it => Stories(it, @best_split))

pub live trials: List<Trial> = @sample.map(it => suspects.trials(it)) else []

pub live suspected: List<Suspect> = if @sample is some(it) and @outcome is some(whole) {
  suspects.find(it, whole, @trials)
} else {
  []
}

live best_split = if @outcome is some(:balanced(found)) { some(found.split) } else { none }

// Undo moves both together, or it could take a sheet off the desk without putting it away.
pub data Papers { typed: Sheet, earlier: List<Sheet>, opening: Opening }

live papers = Papers { typed: @typed, earlier: @earlier, opening: @opening }

// How the sheet came to be on the desk. An edit leaves this alone, and each sheet that's opened has
// the next number.
pub data Opening { number: Int = 0, was_earlier: Bool = false }

var opening = Opening {}

// The browser wouldn't keep the sheet that was last replaced. `way_back` is Undo or Redo.
pub data Loss { opening: Opening, way_back: Text }

pub var loss: Loss? = none

pub var history = undo.History<Papers>.new()

// A run of keys in one field is a single step of the history.
var typing_in: Field? = none

// Whether anything has been typed since this sheet was loaded.
pub var is_edited = false

pub fn write(field: Field, text: Str) {
  if @typing_in != field { begin_step() }
  @typing_in = field
  @is_edited = true
  @sheets.change(it => it.text(field) = text)
}

pub fn stop_typing() { @typing_in = none }

pub fn set_fixed(metal: Metal, stream: Stream, is_fixed: Bool) {
  begin_step()
  @sheets.change(it => it.entry(metal, stream).fix(is_fixed))
}

pub fn set_aside(metal: Metal, stream: Stream, is_set_aside: Bool) {
  begin_step()
  @sheets.change(it => it.entry(metal, stream).set_aside(is_set_aside))
}

// The sheet that was here is put away, since Undo doesn't outlast its tab.
pub fn load(other: Sheet) {
  if other == @typed { return }
  @sheets.read_earlier_again()
  begin_step()
  @is_edited = false
  open(other, Opening { number: @opening.number + 1, was_earlier: @earlier.has(other) })
}

fn open(other: Sheet, how: Opening) {
  after = earlier_sheets.after_swap(@earlier, @typed, other)
  swap_to(Papers { typed: other, earlier: after, opening: how }, "Undo")
}

fn swap_to(next: Papers, way_back: Str) {
  replaced = copy @typed
  @sheets.set_both(next.typed, next.earlier)
  @opening = next.opening
  is_lost = next.earlier.has(replaced) and not @earlier.has(replaced)
  @loss = if is_lost { Loss { opening: next.opening, way_back } } else { none }
}

pub fn clear() {
  begin_step()
  @is_edited = false
  @sheets.set(Sheet {})
}

fn begin_step() {
  stop_typing()
  @history.record(@papers)
}

pub fn go_back() {
  stop_typing()
  var before = copy @papers
  if not @history.undo(edit before) { return }
  if before.opening == @opening { return @sheets.set(before.typed) }

  // An earlier sheet goes back on the list, even if the last try at that failed.
  if @opening.was_earlier and not before.earlier.has(@typed) {
    before.earlier = earlier_sheets.after_swap(before.earlier, @typed, before.typed)
  }

  swap_to(before, "Redo")
}

pub fn go_forward() {
  stop_typing()
  var later = copy @papers
  if not @history.redo(edit later) { return }
  if later.opening == @opening { return @sheets.set(later.typed) }
  open(later.typed, later.opening)
}

// Another tab has changed the sheet, and an undo here would erase its work.
fn forget_history() {
  stop_typing()
  @history.clear()
  @loss = none  // Its way back has gone with the history.
}
