// What the table of lines shows beside the steppers: a line's name, its use and its cost.
import ../rules/costs { Dollars, yearly_cost }
import ../rules/override { Suggestion, set_quantities }
import ../rules/planned_line { PlannedLine }
import ../rules/sides { Side }
import ../rules/suggest { most_needed }
import ../session
import ./format { price_digits, whole_dollars }
import ./histogram { Histogram }
import ./parts { EssentialBadge, TargetBadge, line_label }

pub fn cost_of(planned: PlannedLine) -> Dollars {
  yearly_cost(planned.line, planned.quantities, session.study.rates)
}

pub view LineName(planned: PlannedLine, on.explain) {
  line = planned.line

  <div class="line-name" class.overridden={planned.is_overridden}>
    <button
      class="link"
      aria-label="Explain {line_label(line)}"
      data-tip="See every quantity replayed"
      on.click={on.explain()}
    >
      <b>{line.title}</b>
    </button>
    <span class="muted">"${price_digits(line.price)}"</span>
    <EssentialBadge required={line.most_required()}/>
  </div>
}

pub view LineUse(planned: PlannedLine, side: Side) {
  packed = planned.quantities.packed.at(side)

  if planned.line.is_stocked_at(side) {
    <Histogram
      counts={planned.line.demand.at(side).counts}
      packed={packed}
      reach={most_needed(planned.line)}
    />
  } else if packed > 0 {
    <small class="warning">"Not used here, so discarded"</small>
  } else {
    <small class="muted">"Not used here"</small>
  }
}

pub view LineCost(planned: PlannedLine, suggestion: Suggestion) {
  <div class="cost-cell">
    <span class="line-cost">{whole_dollars(cost_of(planned))}</span>
    if planned.is_overridden {
      (suggested, extra) = (suggestion.quantities, suggestion.override_adds)
      <small class="note override-cost">
        if extra < 0 {
          "Override saves {whole_dollars(extra.abs())} "
        } else {
          "Override adds {whole_dollars(extra)} "
        }
        <button
          class="link"
          aria-label="Reset {line_label(planned.line)}"
          on.click={session.change(
            study => set_quantities(edit study, planned.line.key, suggested, suggested)
          )}
        >
          "Reset"
        </button>
      </small>
    } else if planned.quantities != planned.without_targets() {
      <small class="note"><TargetBadge/></small>
    }
  </div>
}
