// The page's state. Only the sheet is stored, and everything else follows from it.
import storage
import ./rules/assay { Metal, Stream }
import ./rules/balance { reconcile }
import ./rules/examples { Example }
import ./rules/sheet { Field, Sheet }

live saved = storage.slot("copper-sheet", Example.ordinary.sheet())

pub live typed = @saved.value

// These are none while the sheet is unfinished.
pub live sample = @typed.sample()
pub live outcome = @sample.map(it => reconcile(it))

pub fn write(field: Field, text: Str) { @saved.change(it => it.text(field) = text) }

pub fn set_fixed(metal: Metal, stream: Stream, is_fixed: Bool) {
  @saved.change(it => it.entry(metal, stream).is_fixed = is_fixed)
}

pub fn load(other: Sheet) { @saved.set(other) }
