// The third step: the suggested quantities, and the planner's overrides.
import ../rules/costs { Dollars, Rate, Rates }
import ../session
import ./histogram { HistogramKey }
import ./line_table { LineTable }
import ./parts { StepHeader }
import ./targets { TargetsPanel }
import ./tradeoff_chart { TradeoffChart }

pub view QuantitiesStep() {
  <StepHeader
    title="Weigh waste against trips"
    detail="Each line’s counts are replayed against every quantity that could help, and the cheapest mix of core and additions is suggested, or a cheap one that reaches the targets. Change any number to override it."
  />
  <div class="stack">
    <TargetsPanel/>
    <div class="weighing">
      <RatesPanel/>
      <section class="panel">
        <header>
          <h3>"The trade-off"</h3>
          <small class="muted">
            "Each dot is the pack for another price of a trip. Choose one to try it."
          </small>
        </header>
        <TradeoffChart/>
      </section>
    </div>
    <section class="panel lines">
      overrides = session.lines.count(planned => planned.is_overridden)
      <header>
        <h3>"Line by line"</h3>
        <button
          class="ghost small"
          disabled={overrides == 0}
          on.click={session.change(study => study.overrides = Map())}
        >
          if overrides == 0 {
            "No overrides"
          } else {
            "Reset {overrides.with_noun("override", "overrides")}"
          }
        </button>
      </header>
      <LineTable/>
      <HistogramKey/>
    </section>
  </div>
}

view RatesPanel() {
  rates = session.study.rates

  <section class="panel">
    <h3>"What time is worth"</h3>
    <RateField
      label="A trip to the shelf"
      hint="Each product that runs out is one trip. Raise this to pack more spares."
      rate={rates.trip}
      slider_end={10}
      on.drag={session.drag_rates(Rates { ..session.study.rates, trip: value })}
      on.enter={session.change(study => study.rates.trip = value)}
    />
    <RateField
      label="A local addition"
      hint="For each product that’s added to a pack by hand. Raise this to grow the core."
      rate={rates.addition}
      slider_end={1}
      on.drag={session.drag_rates(Rates { ..session.study.rates, addition: value })}
      on.enter={session.change(study => study.rates.addition = value)}
    />
  </section>
}

// The slider has a hundred steps over the likely range, and the field takes any rate.
view RateField(label: Str, hint: Str, rate: Rate, slider_end: Rate, on.drag: Rate, on.enter: Rate) {
  <div class="rate">
    <label>
      {label}
      <span class="input">
        "$" <input aria-label={label} inputmode="decimal" value={rate} on.change={on.enter(value)}/>
      </span>
    </label>
    <input
      type="range"
      aria-label="{label}, slider"
      aria-valuetext="${rate}"
      min="0"
      max={slider_end.units}
      step={slider_end.units / 100}
      value={rate.units}
      on.input={on.drag(Dollars.units(value))}
      on.change={session.end_drag()}
      on.blur={session.end_drag()}
    />
    <small class="muted">{hint}</small>
  </div>
}
