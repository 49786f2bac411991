// All that the browser keeps: the sheet, the earlier sheets and the choice of decimals.
import json
import storage
import ./rules/examples { Example }
import ./rules/sheet { Sheet }
import ./rules/tally { Decimals }

const earlier_key = "copper-earlier-sheets"

// `on.outside_change` hears that another tab has changed the sheet or the earlier ones.
pub helper sheets(on.outside_change) {
  live sheet_slot =
    storage.slot("copper-sheet", Example.ordinary.sheet(), on.outside_change: on.outside_change())

  live earlier_slot = storage.slot(
    earlier_key,
    List<Sheet>(),
    shows_notice: false,
    on.outside_change: on.outside_change(),
  )

  pub live typed = @sheet_slot.value
  pub live is_saved = not @sheet_slot.has_failed

  // A slot holds a list even if it couldn't save it, so this is read from the storage itself.
  pub var earlier = read_earlier()
  live other_tabs = storage.watch(earlier_key, on.outside_change: read_earlier_again())

  pub fn read_earlier_again() { @earlier = read_earlier() }

  pub fn change(make_change: pure fn(edit Sheet)) { @sheet_slot.change(it => make_change(edit it)) }

  pub fn set(sheet: Sheet) { @sheet_slot.set(sheet) }

  // Where the storage is nearly full, a shorter list can make room for the sheet, or a shorter
  // sheet for the list. So the list goes first, and has another try if it didn't fit.
  pub fn set_both(sheet: Sheet, list: List<Sheet>) {
    set_earlier(list)
    @sheet_slot.set(sheet)
    set_earlier(list)
  }

  fn set_earlier(list: List<Sheet>) {
    if list == @earlier { return }
    @earlier_slot.set(list)
    read_earlier_again()
  }
}

fn read_earlier() -> List<Sheet> {
  text = Storage.get(:local, earlier_key) else return []
  json.try_decode<List<Sheet>>(text) else []
}

// This isn't part of the sheet, so it has nothing to do with Undo, even when another tab changes
// it.
live decimals_slot = storage.slot("copper-tonnage-decimals", Decimals.automatic)

pub live decimals = @decimals_slot.value

pub fn choose_decimals(chosen: Decimals) { @decimals_slot.set(chosen) }
