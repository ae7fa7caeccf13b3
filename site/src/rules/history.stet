// The changes that can be undone and redone.
import extra/undo
import ./deal { Deal }
import ./news { Change }

// A deal, with the change that led to it. The oldest has none.
data Version { deal: Deal, change: Change? }

// The open deal is kept elsewhere, so `latest` is all that's here of its version.
pub type History { others: undo.History<Version>, latest: Change? = none }

// Where an Undo or a Redo leads, and the change that it takes back or makes again.
pub data Step { deal: Deal, change: Change }

pub fn History.new() -> History {
  History { others: undo.History<Version>.new(max_steps: 100) }
}

pub fn History.can_undo(self) -> Bool { @others.can_undo() }
pub fn History.can_redo(self) -> Bool { @others.can_redo() }

pub fn History.record(edit self, take before: Deal, made: Change) {
  @others.record(Version { deal: before, change: @latest.take() })
  @latest = made
}

pub fn History.undo(edit self, take open: Deal) -> Step? {
  var version = Version { deal: open, change: @latest }
  if not @others.undo(edit version) { return none }
  undone = replace(edit @latest, version.change)
  Step { deal: version.deal, change: undone else panic("only the oldest version has no change") }
}

pub fn History.redo(edit self, take open: Deal) -> Step? {
  var version = Version { deal: open, change: @latest }
  if not @others.redo(edit version) { return none }
  @latest = version.change
  Step { deal: version.deal, change: @latest else panic("only the oldest version has no change") }
}
