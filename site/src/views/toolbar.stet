// What applies to the whole study: undo, files, and starting over.
import browser
import icons { Icon }
import json
import uploads
import widgets/dialog
import widgets/menus
import widgets/toasts
import ../rules/study { Study }
import ../rules/study_file { has_distinct_names, read_study }
import ../sample/sample { is_untouched, sample_study }
import ../session

// Returns false if the planner would rather keep what she has.
fn replace_study(take replacement: Study, news: Literal) -> Bool {
  if not is_untouched(session.study) {
    is_agreed = await dialog.confirm(
      "Replace the study that’s open?",
      detail: "Undo can bring it back, but not once this page is closed or reloaded. To keep it, cancel and save a copy first.",
      accept: "Replace it",
      is_destructive: true,
    )
    if not is_agreed { return false }
  }

  session.replace_study(replacement)
  toasts.show(news)
  true
}

fn start_blank() -> Bool {
  await replace_study(Study.blank(), "Started with two empty packs.")
}

action open_file(file: File) {
  queue if running

  text = await Files.read_text(file)
  match read_study(text else "") {
    some(study) if has_distinct_names(study) => _ = await replace_study(study, "Opened the file.")
    some(_) => toasts.show(
      "That file gives one name to both hospitals, or to two products in a pack.",
      kind: :error,
    )
    none => toasts.show("That file isn’t a study that was saved from this page.", kind: :error)
  }
}

fn save_file() {
  Files.download(File([json.encode(session.study)], "supply-packs.json"))
}

pub view Toolbar(on.start) {
  <div class="row toolbar dark">
    <button
      class="ghost icon"
      aria-label="Undo"
      data-tip="Undo"
      disabled={not session.can_undo}
      on.click={session.undo_change()}
    >
      <Icon name={icons.undo_2}/>
    </button>
    <button
      class="ghost icon"
      aria-label="Redo"
      data-tip="Redo"
      disabled={not session.can_redo}
      on.click={session.redo_change()}
    >
      <Icon name={icons.redo_2}/>
    </button>
    <uploads.FileButton
      class="ghost"
      accept=".json"
      multiple={false}
      on.files={for file in value { open_file(file) }}
    >
      <Icon name={icons.folder_open}/>"Open"
    </uploads.FileButton>
    <button class="ghost" on.click={save_file()}><Icon name={icons.save}/>"Save a copy"</button>
    <menus.Menu class="ghost">
      view label() { <Icon name={icons.file_plus}/>"New" }
      <menus.MenuItem on.click={if await start_blank() { await on.start() }}>
        "Two empty packs"
      </menus.MenuItem>
      <menus.MenuItem on.click={_ = await replace_study(sample_study(), "Loaded the example.")}>
        "The example"
      </menus.MenuItem>
    </menus.Menu>
  </div>
}

pub view StudyNotice(on.start) {
  live example = sample_study()

  if session.is_unreadable {
    <p class="notice warning" role="alert">
      "What this browser had saved couldn’t be read, so this is the example."
    </p>
  } else if session.study.hospitals == @example.hospitals {
    <p class="notice">
      "This is a made-up example. "
      <button class="link" on.click={if await start_blank() { await on.start() }}>
        "Start with your own packs"
      </button>
    </p>
  }
}
