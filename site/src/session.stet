// The study that's open, and all that follows from it. Every change goes through `change`, which
// saves it in the browser and makes it a step that can be undone.
import storage
import extra/undo
import ./rules/costs { Rates }
import ./rules/forecast { outcome_of, outcome_today }
import ./rules/plan { plan }
import ./rules/sides { Side }
import ./rules/study { Study, read_study }
import ./sample/sample { sample_study }

var history = undo.History<Study>.new(max_steps: 100)
var is_dragging = false

// Undo would erase what another tab has done, so a change there ends this tab's history.
live saved =
  storage.slot("study", sample_study(), from_text: read_study, on.outside_change: forget_history())

pub live study = @saved.value
pub live lines = plan(@study)
pub live today = outcome_today(@study)
pub live planned = outcome_of(@study, @lines)

// Without counts from both hospitals, any forecast would be a guess.
pub live has_counts = Side.all.all(side => not @study.hospitals.at(side).opened.is_empty())

pub live is_unreadable = @saved.is_unreadable
pub live can_undo = @history.can_undo()
pub live can_redo = @history.can_redo()

pub fn name_of(side: Side) -> Text { @study.hospitals.at(side).name }

pub fn change(make_change: fn(edit Study)) {
  end_drag()
  @saved.read_again()
  var changed = copy @study
  @history.change(edit changed, it => make_change(edit it))
  @saved.set(changed)
}

// A slider sends many changes as it's dragged, and they make one step to undo.
pub fn drag_rates(rates: Rates) {
  @saved.read_again()
  if not @is_dragging { @history.record(copy @study) }
  @is_dragging = true
  @saved.set(Study { ..@study, rates })
}

pub fn end_drag() { @is_dragging = false }

pub fn undo_change() {
  end_drag()
  var restored = copy @study
  if @history.undo(edit restored) { @saved.set(restored) }
}

pub fn redo_change() {
  end_drag()
  var restored = copy @study
  if @history.redo(edit restored) { @saved.set(restored) }
}

fn forget_history() {
  end_drag()
  @history.clear()
}
