// The page's state. Only the sheet is stored, and everything else follows from it.
import storage
import extra/undo
import ./rules/assay { Metal, Stream }
import ./rules/balance { reconcile }
import ./rules/examples { Example }
import ./rules/sheet { Field, Sheet }

live saved =
  storage.slot("copper-sheet", Example.ordinary.sheet(), on.outside_change: forget_history())

pub live typed = @saved.value

// These are none while the sheet is unfinished.
pub live sample = @typed.sample()
pub live outcome = @sample.map(it => reconcile(it))

pub var history = undo.History<Sheet>.new()

// A run of keys in one field is a single step of the history.
var typing_in: Field? = none

// Whether anything has been typed since this sheet was loaded.
pub var is_edited = false

pub fn write(field: Field, text: Str) {
  if @typing_in != field { begin_step() }
  @typing_in = field
  @is_edited = true
  @saved.change(it => it.text(field) = text)
}

pub fn stop_typing() { @typing_in = none }

pub fn set_fixed(metal: Metal, stream: Stream, is_fixed: Bool) {
  begin_step()
  @saved.change(it => it.entry(metal, stream).is_fixed = is_fixed)
}

pub fn load(other: Sheet) {
  if other == @typed { return }
  begin_step()
  @is_edited = false
  @saved.set(other)
}

fn begin_step() {
  stop_typing()
  @history.record(@typed)
}

pub fn go_back() {
  stop_typing()
  var earlier = copy @typed
  if @history.undo(edit earlier) { @saved.set(earlier) }
}

pub fn go_forward() {
  stop_typing()
  var later = copy @typed
  if @history.redo(edit later) { @saved.set(later) }
}

// Another tab has changed the sheet, and an undo here would erase its work.
fn forget_history() {
  stop_typing()
  @history.clear()
}
