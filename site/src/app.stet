import site
import widgets/toasts
import widgets/tooltips
import ./views/pairing { PairingStep }
import ./views/summary { Summary }

const config = site.Config { base: "./" }

view Page() {
  <div class="page">
    <header class="band">
      <div class="masthead">
        <hgroup>
          <h1>"Two Supply Packs, Unified"</h1>
          <p>"Merge two hospitals’ packs into one, by replaying what was really used."</p>
        </hgroup>
      </div>
      <Summary/>
    </header>
    <main><PairingStep/></main>
    <toasts.ToastList/>
    <tooltips.Tooltips/>
  </div>
}
