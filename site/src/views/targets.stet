// The share of sufficient packs that the planner promises each hospital.
import unicode
import widgets/toasts
import ../rules/sides { Side }
import ../rules/study { Target }
import ../session
import ./parts { HospitalName }

pub view TargetsPanel() {
  <section class="panel targets">
    <header>
      <h3>"Targets"</h3>
      <small class="muted">
        "The share of a hospital’s packs that must be sufficient. Leave it blank for none."
      </small>
    </header>
    <div class="hospitals">
      for side in Side.all { <TargetField side={side}/> }
    </div>
  </section>
}

fn read_target(text: Str) -> Target? {
  Target.of(try unicode.trim(text.strip_suffix("%") else text).to_int())
}

view TargetField(side: Side) {
  fn set(target: Target?) { session.change(study => study.targets.at(side) = target) }

  fn enter(text: Str) {
    trimmed = unicode.trim(text)
    if trimmed.is_empty() {
      set(none)
    } else if read_target(trimmed) is some(target) {
      set(target)
    } else {
      toasts.show("A target is a whole percentage from 0 to 100, or blank for none.")
    }
  }

  name = session.name_of(side)
  shown: Text = session.study.targets.at(side).map(target => "{target}") else ""
  today = session.today.hospitals.at(side).percent_sufficient()

  <div class="target">
    <label>
      <HospitalName side={side}/>
      <span class="input">
        <input
          aria-label="Target for {name}"
          inputmode="numeric"
          placeholder="None"
          value={shown}
          on.change={enter(value)}
        />
        "%"
      </span>
    </label>
    <button
      class="small"
      aria-label="Use today’s {today}% for {name}"
      on.click={set(Target(today))}
    >
      "Use today’s {today}%"
    </button>
  </div>
}
