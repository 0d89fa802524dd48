// A planner that merges two hospitals' procedure packs into a shared core with local additions.
import icons { Icon }
import site
import widgets/dialog
import widgets/shortcuts
import widgets/tabs
import widgets/toasts
import widgets/tooltips
import ./choice
import ./paste/contents { lowers_no_requirement, merge_into }
import ./paste/whole_pack { keeps_essentials, replace_pack }
import ./rules/hospital { Hospital }
import ./rules/pairs { Pairs }
import ./rules/sides { Side }
import ./rules/study { Study }
import ./sample/sample { is_untouched, sample_study }
import ./session
import ./views/contents_dialog { ContentsDialog }
import ./views/editors { ProductDialog }
import ./views/pack_lists { PackListsStep }
import ./views/pairing { PairingStep }
import ./views/quantities { QuantitiesStep }
import ./views/replay { ReplayStep }
import ./views/summary { Summary }
import ./views/toolbar { StudyNotice, Toolbar }
import ./views/usage { UsageStep }

const config = site.Config { base: "./" }

// Products are equivalent only when the planner says so. These cover every handler on the page.
// Only the Pair buttons and the example make a pair.
claim never uses Pairs.add except [session.pair, sample_study]
claim never uses session.pair except [pairing.pair_chosen]

// No other change brings one in by another way, such as from a copy of some other study.
claim before session.note_change(was, now) {
  every pair in now.pairs.all { was.pairs.has(pair.products) }
}

// Only the toolbar replaces the whole study, and nothing goes round these ways of changing it.
claim never uses session.replace_study except [toolbar.replace_study]
claim never uses session.finish_edit except [session.change, session.pair]

claim never uses Storage.set except [
  session.finish_edit,
  session.replace_study,
  session.drag_rates,
  session.undo_change,
  session.redo_change,
]

// Only a product's form or a pasted list changes what's required of it, and only the form or a
// list of the whole pack removes it.
claim never uses Hospital.update_product except [ProductDialog, merge_into]
claim never uses merge_into except [ContentsDialog, sample_study]
claim never uses Hospital.remove_product except [Study.remove_product, replace_pack]
claim never uses Study.remove_product except [ProductDialog]
claim never uses replace_pack except [ContentsDialog]

// No other change lowers a requirement or loses a product, by any means.
claim before session.note_change(was, now) {
  editors.Draft.product called
    or Study.remove_product called
    or replace_pack called
    or every side: Side {
      lowers_no_requirement(was.hospitals.at(side), now.hospitals.at(side))
    }
}

// Nor does a list of the whole pack lower one, or remove an essential. So no paste does.
claim before session.note_change(was, now) {
  editors.Draft.product called or Study.remove_product called or every side: Side {
    keeps_essentials(was.hospitals.at(side), now.hospitals.at(side))
  }
}

// Undo doesn't outlast the page, so the planner's work is only replaced once she has agreed.
claim before session.replace_study(_) { is_untouched returned true or dialog.confirm returned true }

table Step   | title: Str   | needs_counts: Bool {
  contents   | "Contents"   | false
  usage      | "Usage"      | false
  quantities | "Quantities" | true
  replay     | "Replay"     | true
  lists      | "Pack lists" | true
}

var step = Step.contents

fn go_to(next: Step) {
  if next != @step { choice.follow(:step_left, session.study) }
  @step = next
  Window.scroll_to("top")
}

type Command = undo | redo

const commands: List<shortcuts.Command<Command>> = [
  shortcuts.Command { id: Command.undo, label: "Undo", keys: "mod+z" },
  shortcuts.Command { id: Command.redo, label: "Redo", keys: "mod+shift+z" },
]

view Page() {
  var listener = shortcuts.Listener()

  <div
    on.keydown={match @listener.press(event, commands) {
      some(:undo) => session.undo_change()
      some(:redo) => session.redo_change()
      none => {}
    }}
  >
    <header id="top" class="masthead">
      <hgroup>
        <h1>"Two Supply Packs, Unified"</h1>
        <p>"Merge two hospitals’ packs into one, by replaying what was really used."</p>
      </hgroup>
      <Toolbar on.start={go_to(:contents)}/>
    </header>
    <div class="dashboard">
      <div class="band"><Summary/></div>
      <div class="steps">
        <tabs.Tabs
          id="steps"
          aria-label="Steps"
          items={Step.all}
          selected={@step}
          on.select={go_to(value)}
        >
          view label(item) { {item.title} }
        </tabs.Tabs>
        <StudyNotice on.start={go_to(:contents)}/>
      </div>
    </div>
    <main>
      <tabs.Panel id="steps">
        if @step.needs_counts and not session.has_counts { <NoCounts/> } else { <CurrentStep/> }
      </tabs.Panel>
    </main>
    <dialog.ConfirmDialog/>
    <toasts.ToastList/>
    <tooltips.Tooltips/>
  </div>
}

view CurrentStep() {
  match @step {
    :contents => <PairingStep/>
    :usage => <UsageStep/>
    :quantities => <QuantitiesStep/>
    :replay => <ReplayStep/>
    :lists => <PackListsStep/>
  }
  if Step.all.get(Int(@step) + 1) is some(next) {
    <div class="onward">
      <button class="primary" on.click={go_to(next)}>
        "Next: {next.title}" <Icon name={icons.arrow_right}/>
      </button>
    </div>
  }
}

view NoCounts() {
  <div class="empty">
    <p>"There’s nothing to replay until both hospitals have usage counts."</p>
    <button class="primary" on.click={go_to(:usage)}>"Go to Usage"</button>
  </div>
}
