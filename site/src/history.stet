// The steps that Undo and Redo go through. They last only as long as their tab.
import extra/undo
import ./rules/earlier_sheets { Version }
import ./rules/sheet { Field }

pub table Direction | button: Str {
  back              | "Undo"
  forward           | "Redo"
}

pub table Direction.opposite(self) -> Direction {
  :back    => :forward
  :forward => :back
}

var steps = undo.History<Version>.new()

// A run of keys in one field is a single step.
pub var typing_in: Field? = none

pub live can_go_back = @steps.can_undo()
pub live can_go_forward = @steps.can_redo()

pub fn begin_step(before: Version, field: Field? = none) {
  @typing_in = field
  @steps.record(before)
}

pub fn stop_typing() { @typing_in = none }

// Takes one step from the current version, and returns the version that it leads to.
pub fn go(direction: Direction, current: Version) -> Version? {
  stop_typing()
  var next = current
  has_gone = if direction == :back { @steps.undo(edit next) } else { @steps.redo(edit next) }
  if has_gone { next } else { none }
}

pub fn forget() {
  stop_typing()
  @steps.clear()
}
