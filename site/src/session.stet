// The study that's open, and all that follows from it. Every change goes through `take_step`,
// which saves it in the browser and makes it a step that can be undone.
import storage
import extra/undo
import widgets/toasts
import ./choice
import ./rules/costs { Rates }
import ./rules/forecast { outcome_of, outcome_today }
import ./rules/plan { plan }
import ./rules/seen { SeenProduct }
import ./rules/sides { Both, Side, both }
import ./rules/study { Study, dropped_lines, read_study }
import ./rules/targets { shortfall }
import ./sample/sample { sample_study }

// New and Open each add 1 to `opening`, so Undo and Redo can tell one study from the next.
data Version { study: Study, opening: Int }

var history = undo.History<Version>.new(max_steps: 100)
var is_dragging = false
pub var opening = 0

live saved = storage.slot(
  "study",
  sample_study(),
  from_text: read_study,
  on.outside_change: follow_other_tab(),
)

pub live study = @saved.value
pub live lines = plan(@study)
pub live today = outcome_today(@study)
pub live planned = outcome_of(@study, @lines)

pub live shortfalls =
  both(side => shortfall(@study.targets.at(side), @planned.hospitals.at(side), @lines, side))

// Without counts from both hospitals, any forecast would be a guess.
pub live has_counts = Side.all.all(side => not @study.hospitals.at(side).opened.is_empty())

pub live is_unreadable = @saved.is_unreadable
pub live can_undo = @history.can_undo()
pub live can_redo = @history.can_redo()

pub fn name_of(side: Side) -> Text { @study.hospitals.at(side).name }

// Makes any change but a new pair. A claim in app.stet holds each caller to that. If the change
// fails, nothing is saved. One that alters nothing is no step to undo, unless `is_always_a_step`.
pub fn change<E>(make_change: fn(edit Study) fails E, is_always_a_step: Bool = false) fails E {
  announce(take_step(study => apply(edit study, make_change), is_always_a_step))
}

fn apply<E>(edit study: Study, make_change: fn(edit Study) fails E) fails E {
  spec was = study
  make_change(edit study)
  note_change(proof_only(was), proof_only(study))
}

// This is only here for that claim to name.
fn note_change(_was: ProofOnly<Study>, _now: ProofOnly<Study>) {}

// A change begins by catching up with any other tab, where either product may have gone.
pub fn pair(products: Both<SeenProduct>) {
  announce(take_step(study => {
    if Side.all.all(side => products.at(side).can_be_paired_in(study)) {
      study.pair(both(side => products.at(side).id))
    }
  }))
}

// The replacement brings its own pairs and overrides.
pub fn replace_study(replacement: Study) {
  _ = take_step(study => study = copy replacement)
  @opening += 1
  choice.follow(:study_replaced, @study)
}

fn take_step<E>(make_change: fn(edit Study) fails E, is_always_a_step: Bool = false) -> List<Text>
    fails E {
  end_drag()
  @saved.read_again()
  var changed = copy @study
  make_change(edit changed)
  if is_always_a_step or changed != @study { @history.record(this_version()) }
  move_on_to(Version { study: changed, opening: @opening })
}

fn this_version() -> Version { Version { study: @study, opening: @opening } }

// Saves the next study, and returns the titles of the overridden lines that it no longer has.
fn move_on_to(next: Version) -> List<Text> {
  dropped = dropped_lines(@study, next.study).map(key => @study.line(key).title)
  save(next)
  dropped
}

fn save(next: Version) {
  choice.follow(if next.opening == @opening { :study_edited } else { :study_replaced }, next.study)
  @opening = next.opening
  @saved.set(next.study)
}

// Undo takes this notice away, which can only be done to one that has a button.
action announce(dropped: List<Text>) {
  overlap if running

  notice = match dropped {
    [] => return
    [title] => "The override on {title} was dropped. Undo brings it back."
    else => "The overrides on {dropped.join(" and ")} were dropped. Undo brings them back."
  }

  _ = await toasts.show_with_button(notice, "OK", kind: :warning, duration: 5s)
}

// A slider sends many changes as it's dragged, and they make one step to undo.
pub fn drag_rates(rates: Rates) {
  @saved.read_again()
  if not @is_dragging { @history.record(this_version()) }
  @is_dragging = true
  @saved.set(Study { ..@study, rates })
}

pub fn end_drag() { @is_dragging = false }

pub fn undo_change() {
  end_drag()
  announce.stop()
  var restored = this_version()
  if @history.undo(edit restored) { save(restored) }
}

pub fn redo_change() {
  end_drag()
  var restored = this_version()
  if @history.redo(edit restored) { announce(move_on_to(restored)) }
}

fn follow_other_tab() {
  end_drag()

  // Undo would erase what the other tab has done.
  @history.clear()
  choice.follow(:changed_in_another_tab, @study)
}
