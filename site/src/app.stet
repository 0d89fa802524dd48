import site
import widgets/tabs
import widgets/toasts
import widgets/tooltips
import ./session
import ./views/pack_lists { PackListsStep }
import ./views/pairing { PairingStep }
import ./views/quantities { QuantitiesStep }
import ./views/replay { ReplayStep }
import ./views/summary { Summary }
import ./views/usage { UsageStep }

const config = site.Config { base: "./" }

table Step   | title: Str   | needs_counts: Bool {
  contents   | "Contents"   | false
  usage      | "Usage"      | false
  quantities | "Quantities" | true
  replay     | "Replay"     | true
  lists      | "Pack lists" | true
}

view Page() {
  var step = Step.contents

  <div class="page">
    <header class="band">
      <div class="masthead">
        <hgroup>
          <h1>"Two Supply Packs, Unified"</h1>
          <p>"Merge two hospitals’ packs into one, by replaying what was really used."</p>
        </hgroup>
      </div>
      <Summary/>
    </header>
    <nav class="steps">
      <tabs.Tabs
        id="steps"
        aria-label="Steps"
        items={Step.all}
        selected={@step}
        on.select={@step = value}
      >
        view label(item) { {item.title} }
      </tabs.Tabs>
    </nav>
    <main>
      <tabs.Panel id="steps">
        if @step.needs_counts and not session.has_counts {
          <div class="empty">
            <p>"There’s nothing to replay until both hospitals have usage counts."</p>
            <button class="primary" on.click={@step = :usage}>"Go to Usage"</button>
          </div>
        } else {
          <StepBody step={@step}/>
        }
      </tabs.Panel>
    </main>
    <toasts.ToastList/>
    <tooltips.Tooltips/>
  </div>
}

view StepBody(step: Step) {
  match step {
    :contents => <PairingStep/>
    :usage => <UsageStep/>
    :quantities => <QuantitiesStep/>
    :replay => <ReplayStep/>
    :lists => <PackListsStep/>
  }
}
