// The third step: the suggested quantities, and the planner's overrides.
import ../session
import ./histogram { HistogramKey }
import ./line_table { LineTable }
import ./parts { StepHeader }

pub view QuantitiesStep() {
  <StepHeader
    title="Weigh waste against trips"
    detail="Each line’s counts are replayed against every quantity that could help, and the cheapest mix of core and additions is suggested. Change any number to override it."
  />
  <div class="stack">
    <section class="panel lines">
      overrides = session.lines.count(planned => planned.is_overridden)
      <header>
        <h3>"Line by line"</h3>
        <button
          class="ghost small"
          disabled={overrides == 0}
          on.click={session.change(study => study.overrides = Map())}
        >
          if overrides == 0 {
            "No overrides"
          } else {
            "Reset {overrides.with_noun("override", "overrides")}"
          }
        </button>
      </header>
      <LineTable/>
      <HistogramKey/>
    </section>
  </div>
}
