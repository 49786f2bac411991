// The page's state. Only sheets and the choice of decimals are stored, and everything else follows
// from them.
import storage
import extra/undo
import ./rules/assay { Metal, Stream }
import ./rules/balance { reconcile }
import ./rules/drawer
import ./rules/examples { Example }
import ./rules/sheet { Field, Sheet }
import ./rules/stories { Stories }
import ./rules/suspects { Suspect, Trial }
import ./rules/tally { Decimals }

live saved =
  storage.slot("copper-sheet", Example.ordinary.sheet(), on.outside_change: forget_history())

// A slot holds a change even if it couldn't save it. So the earlier sheets are written through one
// slot, and read from another, which has only what the browser really kept.
const earlier_key = "copper-earlier-sheets"

live saved_earlier =
  storage.slot(earlier_key, List<Sheet>(), shows_notice: false, on.outside_change: forget_history())

live kept_earlier = storage.slot(earlier_key, List<Sheet>())

// This isn't part of the sheet, so it has nothing to do with Undo, even when another tab changes
// it.
live saved_decimals = storage.slot("copper-tonnage-decimals", Decimals.automatic)

pub live typed = @saved.value
pub live earlier = @kept_earlier.value
pub live decimals = @saved_decimals.value
pub live is_saved = not @saved.has_failed

// These are none while the sheet is unfinished.
pub live sample = @typed.sample()
pub live outcome = @sample.map(it => reconcile(it))
pub live told = @sample.map(it => Stories(it, @best_split))

pub live trials: List<Trial> = @sample.map(it => suspects.trials(it)) else []

pub live suspected: List<Suspect> = if @sample is some(it) and @outcome is some(whole) {
  suspects.find(it, whole, @trials)
} else {
  []
}

live best_split = if @outcome is some(:balanced(found)) { some(found.split) } else { none }

// Undo moves both together, or it could take a sheet off the desk without putting it away.
pub data Papers { typed: Sheet, earlier: List<Sheet>, opening: Opening }

live papers = Papers { typed: @typed, earlier: @earlier, opening: @opening }

// How the sheet came to be on the desk. An edit leaves this alone, and each sheet that's opened has
// the next number.
pub data Opening { number: Int = 0, was_earlier: Bool = false }

var opening = Opening {}

// The browser wouldn't keep the sheet that was last replaced. `way_back` is Undo or Redo.
pub data Loss { opening: Opening, way_back: Text }

pub var loss: Loss? = none

pub var history = undo.History<Papers>.new()

// A run of keys in one field is a single step of the history.
var typing_in: Field? = none

// Whether anything has been typed since this sheet was loaded.
pub var is_edited = false

pub fn write(field: Field, text: Str) {
  if @typing_in != field { begin_step() }
  @typing_in = field
  @is_edited = true
  @saved.change(it => it.text(field) = text)
}

pub fn stop_typing() { @typing_in = none }

pub fn set_fixed(metal: Metal, stream: Stream, is_fixed: Bool) {
  begin_step()
  @saved.change(it => it.entry(metal, stream).fix(is_fixed))
}

pub fn set_aside(metal: Metal, stream: Stream, is_set_aside: Bool) {
  begin_step()
  @saved.change(it => it.entry(metal, stream).set_aside(is_set_aside))
}

pub fn choose_decimals(chosen: Decimals) { @saved_decimals.set(chosen) }

// The sheet that was here is put away, since Undo doesn't outlast its tab.
pub fn load(other: Sheet) {
  if other == @typed { return }
  @kept_earlier.read_again()
  begin_step()
  @is_edited = false
  open(other, Opening { number: @opening.number + 1, was_earlier: @earlier.has(other) })
}

fn open(other: Sheet, how: Opening) {
  after = drawer.after_swap(@earlier, @typed, other)
  swap_to(Papers { typed: other, earlier: after, opening: how }, "Undo")
}

fn swap_to(next: Papers, way_back: Str) {
  replaced = copy @typed
  keep_earlier(next.earlier)
  @saved.set(next.typed)
  keep_earlier(next.earlier)  // A shorter sheet may just have made room.
  @opening = next.opening
  is_lost = next.earlier.has(replaced) and not @earlier.has(replaced)
  @loss = if is_lost { Loss { opening: next.opening, way_back } } else { none }
}

fn keep_earlier(sheets: List<Sheet>) {
  if sheets == @earlier { return }
  @saved_earlier.set(sheets)
  @kept_earlier.read_again()
}

pub fn clear() {
  begin_step()
  @is_edited = false
  @saved.set(Sheet {})
}

fn begin_step() {
  stop_typing()
  @history.record(@papers)
}

pub fn go_back() {
  stop_typing()
  var before = copy @papers
  if not @history.undo(edit before) { return }
  if before.opening == @opening { return @saved.set(before.typed) }

  // An earlier sheet goes back on the list, even if the last try at that failed.
  if @opening.was_earlier and not before.earlier.has(@typed) {
    before.earlier = drawer.after_swap(before.earlier, @typed, before.typed)
  }

  swap_to(before, "Redo")
}

pub fn go_forward() {
  stop_typing()
  var later = copy @papers
  if not @history.redo(edit later) { return }
  if later.opening == @opening { return @saved.set(later.typed) }
  open(later.typed, later.opening)
}

// Another tab has changed the sheet, and an undo here would erase its work.
fn forget_history() {
  stop_typing()
  @history.clear()
  @loss = none  // Its way back has gone with the history.
}
