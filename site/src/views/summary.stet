// The band that stays above every step: the new pack, and how its year compares with today's.
import ../rules/replay { Quantity }
import ../rules/sides { Side }
import ../session

pub view Summary() {
  <section class="summary" aria-label="Summary">
    if session.has_counts {
      <PackPicture/>
      <div class="forecast">
        <Figures/>
        <ul class="shares">
          for side in Side.all { <Share side={side}/> }
        </ul>
      </div>
    } else {
      <p class="waiting">
        "The new pack and its forecast appear here once both hospitals have usage counts."
      </p>
    }
  </section>
}

view Figures() {
  (today, planned) = (session.today, session.planned)
  (cost_today, cost) = (today.cost(), planned.cost())

  <dl class="figures">
    <Figure
      label="Yearly cost"
      before={cost_today.total().to_int(:half_up)}
      after={cost.total().to_int(:half_up)}
      unit={:dollars}
    />
    <Figure
      label="Discarded a year"
      before={cost_today.waste.to_int(:half_up)}
      after={cost.waste.to_int(:half_up)}
      unit={:dollars}
    />
    <Figure
      label="Shelf trips a year"
      before={today.flow().trips}
      after={planned.flow().trips}
      unit={:trips}
    />
    <Figure
      label="Packs sufficient"
      before={today.percent_sufficient()}
      after={planned.percent_sufficient()}
      unit={:percent}
    />
  </dl>
}

// The figure for both hospitals can rise while one of them is left worse off.
view Share(side: Side) {
  before = session.today.hospitals.at(side).percent_sufficient()
  after = session.planned.hospitals.at(side).percent_sufficient()

  <li class="share {side.name}">
    <b>{session.name_of(side)}</b>
    <span class="reached">"{after}% sufficient " <small>"(today {before}%)"</small></span>
    if after < before {
      <span class="flag">{Unit.percent.show_change(after - before)}</span>
    }
    if session.shortfalls.at(side) is some(missed) {
      <span class="flag">"Misses its {missed.target}% target"</span>
    }
  </li>
}

type Unit = dollars | trips | percent

fn Unit.show(self, amount: Int) -> Text {
  match self {
    :dollars => "${amount.with_commas()}"
    :trips => amount.with_commas()
    :percent => "{amount}%"
  }
}

fn Unit.show_change(self, change: Int) -> Text {
  if change == 0 { return "No change" }
  size = if self == :percent {
    change.abs().with_noun("point", "points")
  } else {
    @show(change.abs())
  }

  if change < 0 { "↓ {size}" } else { "↑ {size}" }
}

view Figure(label: Str, before: Int, after: Int, unit: Unit) {
  gain = if unit == :percent { after - before } else { before - after }
  longest = if unit == :percent { 100 } else { max(1, max(before, after)) }

  <div class="figure">
    <dt>{label}</dt>
    <dd class="amount" style.--characters="{unit.show(after).size}">{unit.show(after)}</dd>
    <dd class="bars" aria-hidden="true">
      <span class="after" style.width="{100 * after / longest}%"></span>
      <span class="before" style.width="{100 * before / longest}%"></span>
    </dd>
    <dd class="was">"Today {unit.show(before)}"</dd>
    <dd class="change" class.better={gain > 0} class.worse={gain < 0}>
      {unit.show_change(after - before)}
    </dd>
  </div>
}

data Stack { name: Text, pieces: Quantity }

// `side` is none for the core.
fn stacks_of(side: Side?) -> List<Stack> {
  stacks = session.lines.map(planned => {
    pieces = if side is some(own) { planned.quantities.added(own) } else { planned.quantities.core }
    Stack { name: planned.line.title, pieces }
  })

  stacks.filter(stack => stack.pieces > 0)
}

view PackPicture() {
  <div class="pack-picture">
    <Tray title="+ {session.name_of(:first)}" stacks={stacks_of(:first)} class="first"/>
    <Tray title="Shared core" stacks={stacks_of(none)} class="core"/>
    <Tray title="+ {session.name_of(:second)}" stacks={stacks_of(:second)} class="second"/>
  </div>
}

// Each square is a piece, and each stack a product. A column is five squares high.
view Tray(title: Str, stacks: [Stack], ...figure) {
  columns = stacks.sum(stack => Int(stack.pieces).ceil_div(5))

  <figure class="tray" ...>
    <div class="stacks" style.--piles="{stacks.size}" style.--columns="{columns}">
      for at, stack in stacks key at {
        <span class="pile" data-tip="{stack.pieces} × {stack.name}">
          for _ in 0..stack.pieces { <i></i> }
        </span>
      }
    </div>
    <figcaption>
      <b>{title}</b>
      <span>{stacks.sum(stack => Int(stack.pieces)).with_noun("piece", "pieces")}</span>
    </figcaption>
  </figure>
}
