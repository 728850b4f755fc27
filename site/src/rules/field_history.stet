// What Ctrl+Z and its redo step through in one field. The browser keeps a record of edits, and
// replays them on whatever text is there by then. This keeps whole texts, so a step can only give
// one that the sheet has had. state.stet says how it relates to the toolbar's Undo.
import extra/undo

pub type Step = undo | redo

// `tail` is how many bytes come after the caret.
pub data Version { text: Text, tail: Int }

pub type FieldHistory {
  // Each version has the tail of the edit that was then made to it.
  steps: undo.History<Version>,
  // What the last edit or step left.
  now: Version,
  is_step_open: Bool,
}

pub fn FieldHistory.new() -> FieldHistory {
  FieldHistory {
    steps: undo.History<Version>.new(),
    now: Version { text: "", tail: 0 },
    is_step_open: false,
  }
}

// The edit joins the step before it, unless that was ended or the edit is a whole step. If
// something else has changed the text since, the earlier steps are forgotten, since going back to
// them would erase that.
pub fn FieldHistory.record(
  edit self,
  before: Str,
  after: Str,
  tail: Int = 0,
  is_whole_step: Bool = false,
) {
  if before != @now.text { self = FieldHistory() }
  if is_whole_step or not @is_step_open { @steps.record(Version { text: before, tail }) }
  @now = Version { text: after, tail }
  @is_step_open = not is_whole_step
}

pub fn FieldHistory.end_step(edit self) { @is_step_open = false }

// What should replace `text`, with the caret where the edit was.
pub fn FieldHistory.step(edit self, step: Step, text: Str) -> Version? {
  @end_step()
  if text != @now.text { return none }
  tail = @now.tail
  match step {
    :undo => if @steps.undo(edit @now) { @now } else { none }
    :redo => if @steps.redo(edit @now) { Version { ..@now, tail } } else { none }
  }
}
