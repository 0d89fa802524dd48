// The share of sufficient packs that the planner promises each hospital.
import unicode
import widgets/toasts
import ../rules/extra_cost { targets_add }
import ../rules/sides { Side }
import ../rules/study { Target }
import ../session
import ./format { whole_dollars }
import ./parts { Caution, HospitalName }

pub view TargetsPanel() {
  <section class="panel targets">
    <header>
      <h3>"Targets"</h3>
      <small class="muted">
        "The share of a hospital’s packs that must be sufficient. Leave it blank for none."
      </small>
    </header>
    <div class="hospitals">
      for side in Side.all { <TargetField side={side}/> }
    </div>
    <TargetsCost/>
    <TargetsWarning/>
  </section>
}

pub view TargetsReport() {
  if count_targets() == 0 { return }

  <section class="panel targets">
    <h3>"Targets"</h3>
    <div class="hospitals">
      for side in Side.all {
        <div class="target">
          <b><HospitalName side={side}/></b>
          <span class="promised">
            if session.study.targets.at(side) is some(target) {
              "Target {target}%"
            } else {
              "No target"
            }
          </span>
          <Reached side={side}/>
        </div>
      }
    </div>
    <TargetsCost/>
    <TargetsWarning/>
  </section>
}

fn count_targets() -> Size {
  Side.all.count(side => session.study.targets.at(side) is not none)
}

view Reached(side: Side) {
  <b class="reaches">"Reaches {session.planned.hospitals.at(side).percent_sufficient()}%"</b>
}

view TargetsCost() {
  if count_targets() == 0 { return }

  subject = if count_targets() == 1 { "The target adds" } else { "The targets add" }
  extra = whole_dollars(targets_add(session.lines, session.study.rates))

  <p class="targets-cost">"{subject} " <b>{extra}</b> " to the yearly cost."</p>
}

fn describe_shortfall(side: Side) -> Text? {
  missed = try session.shortfalls.at(side)
  cause = match missed.overridden {
    [title] => "The overridden line that runs out there is {title}."
    titles => "The overridden lines that run out there are {titles.join(" and ")}."
  }

  "{session.name_of(side)} reaches only {missed.percent}% of its packs, against a target of {missed.target}%. {cause}"
}

view TargetsWarning() {
  shortfalls = Side.all.filter_map(describe_shortfall)

  if not shortfalls.is_empty() {
    <Caution role="alert" points={shortfalls}>
      "That’s the highest share that the overrides allow."
    </Caution>
  }
}

fn read_target(text: Str) -> Target? {
  Target.of(try unicode.trim(text.strip_suffix("%") else text).to_int())
}

view TargetField(side: Side) {
  fn set(target: Target?) { session.change(study => study.targets.at(side) = target) }

  fn enter(text: Str) {
    trimmed = unicode.trim(text)
    if trimmed.is_empty() {
      set(none)
    } else if read_target(trimmed) is some(target) {
      set(target)
    } else {
      toasts.show("A target is a whole percentage from 0 to 100, or blank for none.")
    }
  }

  name = session.name_of(side)
  shown: Text = session.study.targets.at(side).map(target => "{target}") else ""
  today = session.today.hospitals.at(side).percent_sufficient()

  <div class="target">
    <label>
      <HospitalName side={side}/>
      <span class="input">
        <input
          aria-label="Target for {name}"
          inputmode="numeric"
          placeholder="None"
          value={shown}
          on.change={enter(value)}
        />
        "%"
      </span>
    </label>
    <button
      class="small"
      aria-label="Use today’s {today}% for {name}"
      on.click={set(Target(today))}
    >
      "Use today’s {today}%"
    </button>
    <Reached side={side}/>
  </div>
}
