// The product whose Pair button has been pressed, while it waits for a partner. `follow` has the
// whole rule for how long that lasts.
import ./rules/seen { SeenProduct, seen_unpaired_in }
import ./rules/study { Study }

pub var chosen: SeenProduct? = none

pub fn choose(product: SeenProduct?) { @chosen = product }

// Undo and Redo count as an edit or as a replacement, by which of those they take back or repeat.
pub type Event = study_edited | study_replaced | changed_in_another_tab | step_left

// `study` is the one that's open after the event. A choice that has ended never comes back.
pub fn follow(event: Event, study: Study) {
  was = @chosen else return
  @chosen = match event {
    // No single edit gives an id to another product. So the choice follows its id, until its
    // product is paired or goes.
    :study_edited => seen_unpaired_in(study, was.side, was.id)

    // This tab can't tell an edit of the product from another study that has its id.
    :changed_in_another_tab => if was.can_be_paired_in(study) { was } else { none }
    :study_replaced | :step_left => none
  }
}
