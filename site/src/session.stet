// The open study, all that follows from it, and each way in which it can change:
// - `change` and `pair` edit it, and `replace_study` puts another in its place. Each makes one step
//   for Undo, and `drag_rates` makes one of a whole drag.
// - `undo_change` and `redo_change` move between those steps.
// - Another tab may save a study, and `follow_other_tab` hears of it.
// All but the last end in `save`.
import storage
import extra/undo
import widgets/toasts
import ./choice
import ./rules/costs { Rates }
import ./rules/forecast { outcome_of, outcome_today }
import ./rules/plan { plan }
import ./rules/seen { SeenProduct }
import ./rules/shortfall { shortfall }
import ./rules/sides { Both, Side, both }
import ./rules/study { Study, dropped_lines }
import ./rules/study_file { read_study }
import ./sample/sample { sample_study }

// A study keeps its serial number through its edits, and New and Open each take an unused one.
// That's how Undo and Redo know whether they bring back this study or a different one.
data Version { study: Study, serial_number: Int }

pub var serial_number = 0
var highest_serial_number = 0
var history = undo.History<Version>.new(max_steps: 100)
var is_dragging = false

live saved = storage.slot(
  "study",
  sample_study(),
  from_text: read_study,
  on.outside_change: follow_other_tab(),
)

pub live study = @saved.value
pub live lines = plan(@study)
pub live today = outcome_today(@study)
pub live planned = outcome_of(@study, @lines)

pub live shortfalls =
  both(side => shortfall(@study.targets.at(side), @planned.hospitals.at(side), @lines, side))

// Without counts from both hospitals, any forecast would be a guess.
pub live has_counts = Side.all.all(side => not @study.hospitals.at(side).opened.is_empty())

pub live is_unreadable = @saved.is_unreadable
pub live can_undo = @history.can_undo()
pub live can_redo = @history.can_redo()

pub fn name_of(side: Side) -> Text { @study.hospitals.at(side).name }

// Makes any edit but a new pair. A claim in app.stet holds each caller to that. If the edit fails,
// nothing is saved. One that alters nothing is no step to undo, unless `is_always_a_step`.
pub fn change<E>(make_change: fn(edit Study) fails E, is_always_a_step: Bool = false) fails E {
  catch_up()
  var edited = copy @study
  spec was = edited
  make_change(edit edited)
  note_change(proof_only(was), proof_only(edited))
  finish_edit(edited, is_always_a_step)
}

// This is only here for that claim to name.
fn note_change(_was: ProofOnly<Study>, _now: ProofOnly<Study>) {}

// Does nothing if another tab has changed or paired either product.
pub fn pair(products: Both<SeenProduct>) {
  catch_up()
  var edited = copy @study
  if Side.all.all(side => products.at(side).can_be_paired_in(edited)) {
    edited.pair(both(side => products.at(side).id))
  }

  finish_edit(edited)
}

// The replacement brings its own pairs and overrides, so there's no notice of dropped ones.
pub fn replace_study(replacement: Study) {
  catch_up()
  if replacement != @study { @history.record(this_version()) }
  @highest_serial_number += 1
  save(Version { study: replacement, serial_number: @highest_serial_number })
}

// A slider sends many changes as it's dragged, and they make one step to undo.
pub fn drag_rates(rates: Rates) {
  @saved.read_again()
  if not @is_dragging { @history.record(this_version()) }
  @is_dragging = true
  save(Version { study: Study { ..@study, rates }, serial_number: @serial_number })
}

pub fn end_drag() { @is_dragging = false }

pub fn undo_change() {
  end_drag()
  announce_dropped.stop()
  var restored = this_version()
  if @history.undo(edit restored) { save(restored) }
}

pub fn redo_change() {
  end_drag()
  var restored = this_version()
  if not @history.redo(edit restored) { return }
  dropped = overrides_dropped_by(restored.study)
  save(restored)
  announce_dropped(dropped)
}

fn follow_other_tab() {
  end_drag()

  // Undo would erase what the other tab has done.
  @history.clear()
  choice.follow(:changed_in_another_tab, @study)
}

// A new step starts after any drag, and from what any other tab has saved, heard of or not.
fn catch_up() {
  end_drag()
  @saved.read_again()
}

fn finish_edit(take edited: Study, is_always_a_step: Bool = false) {
  if is_always_a_step or edited != @study { @history.record(this_version()) }
  dropped = overrides_dropped_by(edited)
  save(Version { study: edited, serial_number: @serial_number })
  announce_dropped(dropped)
}

fn this_version() -> Version { Version { study: @study, serial_number: @serial_number } }

// Makes this the open study, here and in the browser's storage.
fn save(next: Version) {
  is_same_study = next.serial_number == @serial_number
  choice.follow(if is_same_study { :study_edited } else { :study_replaced }, next.study)
  @serial_number = next.serial_number
  @saved.set(next.study)
}

// The titles of the open study's overridden lines that `next` doesn't have.
fn overrides_dropped_by(next: Study) -> List<Text> {
  dropped_lines(@study, next).map(key => @study.line(key).title)
}

// Undo takes this notice away, which can only be done to one that has a button.
action announce_dropped(dropped: List<Text>) {
  overlap if running

  notice = match dropped {
    [] => return
    [title] => "The override on {title} was dropped. Undo brings it back."
    else => "The overrides on {dropped.join(" and ")} were dropped. Undo brings them back."
  }

  _ = await toasts.show_with_button(notice, "OK", kind: :warning, duration: 5s)
}
