// One of a line's three numbers, which the planner overrides by stepping it or typing over it.
import icons { Icon }
import widgets/toasts
import ../rules/line { Line, Quantities }
import ../rules/override { Part, Refusal, adjust, amount_in, set_quantities }
import ../rules/planned_line { PlannedLine }
import ../rules/replay { max_quantity }
import ../session
import ./parts { line_label }

pub view Stepper(planned: PlannedLine, suggested: Quantities, part: Part) {
  fn set(wanted: Int) {
    adjusted = adjust(planned.line, planned.quantities, part, wanted) catch refusal {
      toasts.show(explain(refusal, planned.line))
      return
    }

    session.change(study => set_quantities(edit study, planned.line.key, suggested, adjusted))
  }

  amount = amount_in(planned.quantities, part)
  label = match part {
    :core => "{line_label(planned.line)} in the core"
    :addition(side) => "{line_label(planned.line)} added for {session.name_of(side)}"
  }

  <div
    class="stepper"
    class.side-core={part == :core}
    class.side-first={part == :addition(:first)}
    class.side-second={part == :addition(:second)}
    class.zero={amount == 0}
  >
    <button
      class="plain"
      aria-label="Fewer {label}"
      disabled={amount == 0}
      on.click={set(amount - 1)}
    >
      <Icon name={icons.minus}/>
    </button>
    <input aria-label={label} inputmode="numeric" value={amount} on.change={set(value)}/>
    <button class="plain" aria-label="More {label}" on.click={set(amount + 1)}>
      <Icon name={icons.plus}/>
    </button>
  </div>
}

fn explain(refusal: Refusal, line: Line) -> Text {
  required = line.most_required()
  match refusal {
    :below_required => "{line.name} is essential, so a pack needs at least {required}."
    :out_of_range => "A pack can hold from 0 to {max_quantity} of a product."
  }
}
