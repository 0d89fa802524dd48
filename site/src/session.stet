// The study that's open, and all that follows from it. Every change goes through `take_step`,
// which saves it in the browser and makes it a step that can be undone.
import storage
import extra/undo
import widgets/toasts
import ./rules/costs { Rates }
import ./rules/forecast { outcome_of, outcome_today }
import ./rules/hospital { ProductId }
import ./rules/plan { plan }
import ./rules/sides { Both, Side, both }
import ./rules/study { Study, dropped_lines, read_study }
import ./rules/targets { shortfall }
import ./sample/sample { sample_study }

var history = undo.History<Study>.new(max_steps: 100)
var is_dragging = false

// Undo would erase what another tab has done, so a change there ends this tab's history.
live saved =
  storage.slot("study", sample_study(), from_text: read_study, on.outside_change: forget_history())

pub live study = @saved.value
pub live lines = plan(@study)
pub live today = outcome_today(@study)
pub live planned = outcome_of(@study, @lines)

pub live shortfalls =
  both(side => shortfall(@study.targets.at(side), @planned.hospitals.at(side), @lines, side))

// Without counts from both hospitals, any forecast would be a guess.
pub live has_counts = Side.all.all(side => not @study.hospitals.at(side).opened.is_empty())

pub live is_unreadable = @saved.is_unreadable
pub live can_undo = @history.can_undo()
pub live can_redo = @history.can_redo()

pub fn name_of(side: Side) -> Text { @study.hospitals.at(side).name }

// Makes any change but a new pair. A claim in app.stet holds each caller to that. If the change
// fails, nothing is saved. One that alters nothing is no step to undo, unless `is_always_a_step`.
pub fn change<E>(make_change: fn(edit Study) fails E, is_always_a_step: Bool = false) fails E {
  announce(take_step(study => apply(edit study, make_change), is_always_a_step))
}

fn apply<E>(edit study: Study, make_change: fn(edit Study) fails E) fails E {
  spec was = study
  make_change(edit study)
  note_change(proof_only(was), proof_only(study))
}

// This is only here for that claim to name.
fn note_change(_was: ProofOnly<Study>, _now: ProofOnly<Study>) {}

pub fn pair(products: Both<ProductId>) { announce(take_step(study => study.pair(products))) }

// The replacement brings its own pairs and overrides.
pub fn replace_study(replacement: Study) { _ = take_step(study => study = copy replacement) }

fn take_step<E>(make_change: fn(edit Study) fails E, is_always_a_step: Bool = false) -> List<Text>
    fails E {
  end_drag()
  @saved.read_again()
  var changed = copy @study
  @history.change(edit changed, it => make_change(edit it))
  if is_always_a_step and changed == @study { @history.record(copy @study) }
  move_on_to(changed)
}

// Saves the next study, and returns the titles of the overridden lines that it no longer has.
fn move_on_to(next: Study) -> List<Text> {
  dropped = dropped_lines(@study, next).map(key => @study.line(key).title)
  @saved.set(next)
  dropped
}

// Undo takes this notice away, which can only be done to one that has a button.
action announce(dropped: List<Text>) {
  overlap if running

  notice = match dropped {
    [] => return
    [title] => "The override on {title} was dropped. Undo brings it back."
    else => "The overrides on {dropped.join(" and ")} were dropped. Undo brings them back."
  }

  _ = await toasts.show_with_button(notice, "OK", kind: :warning, duration: 5s)
}

// A slider sends many changes as it's dragged, and they make one step to undo.
pub fn drag_rates(rates: Rates) {
  @saved.read_again()
  if not @is_dragging { @history.record(copy @study) }
  @is_dragging = true
  @saved.set(Study { ..@study, rates })
}

pub fn end_drag() { @is_dragging = false }

pub fn undo_change() {
  end_drag()
  announce.stop()
  var restored = copy @study
  if @history.undo(edit restored) { @saved.set(restored) }
}

pub fn redo_change() {
  end_drag()
  var restored = copy @study
  if @history.redo(edit restored) { announce(move_on_to(restored)) }
}

fn forget_history() {
  end_drag()
  @history.clear()
}
