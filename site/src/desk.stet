// The page's state. Only sheets and the choice of decimals are stored, and everything else follows
// from them.
import storage
import extra/undo
import ./rules/assay { Metal, Stream }
import ./rules/balance { reconcile }
import ./rules/drawer
import ./rules/examples { Example }
import ./rules/sheet { Field, Sheet }
import ./rules/stories { Stories }
import ./rules/suspects { Suspect, Trial }
import ./rules/tally { Decimals }

live saved =
  storage.slot("copper-sheet", Example.ordinary.sheet(), on.outside_change: forget_history())

live saved_earlier =
  storage.slot("copper-earlier-sheets", List<Sheet>(), on.outside_change: forget_history())

// This isn't part of the sheet, so it has nothing to do with Undo, even when another tab changes
// it.
live saved_decimals = storage.slot("copper-tonnage-decimals", Decimals.automatic)

pub live typed = @saved.value
pub live earlier = @saved_earlier.value
pub live decimals = @saved_decimals.value
pub live is_saved = not @saved.has_failed

// These are none while the sheet is unfinished.
pub live sample = @typed.sample()
pub live outcome = @sample.map(it => reconcile(it))
pub live told = @sample.map(it => Stories(it, @best_split))

pub live trials: List<Trial> = @sample.map(it => suspects.trials(it)) else []

pub live suspected: List<Suspect> = if @sample is some(it) and @outcome is some(whole) {
  suspects.find(it, whole, @trials)
} else {
  []
}

live best_split = if @outcome is some(:balanced(found)) { some(found.split) } else { none }

// Undo moves both together, or it could take a sheet off the desk without putting it away.
pub data Papers { typed: Sheet, earlier: List<Sheet> }

live papers = Papers { typed: @typed, earlier: @earlier }

pub var history = undo.History<Papers>.new()

// A run of keys in one field is a single step of the history.
var typing_in: Field? = none

// Whether anything has been typed since this sheet was loaded.
pub var is_edited = false

pub fn write(field: Field, text: Str) {
  if @typing_in != field { begin_step() }
  @typing_in = field
  @is_edited = true
  @saved.change(it => it.text(field) = text)
}

pub fn stop_typing() { @typing_in = none }

pub fn set_fixed(metal: Metal, stream: Stream, is_fixed: Bool) {
  begin_step()
  @saved.change(it => it.entry(metal, stream).fix(is_fixed))
}

pub fn set_aside(metal: Metal, stream: Stream, is_set_aside: Bool) {
  begin_step()
  @saved.change(it => it.entry(metal, stream).set_aside(is_set_aside))
}

pub fn choose_decimals(chosen: Decimals) { @saved_decimals.set(chosen) }

// The sheet that was here is put away, since Undo doesn't outlast its tab.
pub fn load(other: Sheet) {
  if other == @typed { return }
  begin_step()
  replaced = copy @typed
  @saved_earlier.change(it => it = drawer.after_swap(it, replaced, other))
  start_on(other)
}

pub fn clear() {
  begin_step()
  start_on(Sheet {})
}

fn start_on(other: Sheet) {
  @is_edited = false
  @saved.set(other)
}

fn begin_step() {
  stop_typing()
  @history.record(@papers)
}

pub fn go_back() {
  stop_typing()
  var before = copy @papers
  if @history.undo(edit before) { restore(before) }
}

pub fn go_forward() {
  stop_typing()
  var later = copy @papers
  if @history.redo(edit later) { restore(later) }
}

fn restore(it: Papers) {
  @saved_earlier.set(it.earlier)
  @saved.set(it.typed)
}

// Another tab has changed the sheet, and an undo here would erase its work.
fn forget_history() {
  stop_typing()
  @history.clear()
}
