import site
import widgets/tabs
import widgets/toasts
import widgets/tooltips
import ./views/pairing { PairingStep }
import ./views/summary { Summary }
import ./views/usage { UsageStep }

const config = site.Config { base: "./" }

table Step | title: Str {
  contents | "Contents"
  usage    | "Usage"
}

view Page() {
  var step = Step.contents

  <div class="page">
    <header class="band">
      <div class="masthead">
        <hgroup>
          <h1>"Two Supply Packs, Unified"</h1>
          <p>"Merge two hospitals’ packs into one, by replaying what was really used."</p>
        </hgroup>
      </div>
      <Summary/>
    </header>
    <nav class="steps">
      <tabs.Tabs
        id="steps"
        aria-label="Steps"
        items={Step.all}
        selected={@step}
        on.select={@step = value}
      >
        view label(item) { {item.title} }
      </tabs.Tabs>
    </nav>
    <main>
      <tabs.Panel id="steps">
        match @step {
          :contents => <PairingStep/>
          :usage => <UsageStep/>
        }
      </tabs.Panel>
    </main>
    <toasts.ToastList/>
    <tooltips.Tooltips/>
  </div>
}
