// What applies to the whole study: undo, files, and starting over.
import browser
import icons { Icon }
import json
import uploads
import widgets/menus
import widgets/toasts
import ../rules/study { Study, read_study }
import ../sample/sample { sample_study }
import ../session

// Nothing asks "Are you sure?", since this is a step like any other.
fn replace_study(replacement: Study, news: Str) {
  session.replace_study(replacement)
  toasts.show("{news} Undo brings back what you had.")
}

fn start_blank() {
  replace_study(Study.blank(), "Started with two empty packs.")
}

action open_file(file: File) {
  queue if running

  text = await Files.read_text(file)
  if read_study(text else "") is some(study) {
    replace_study(study, "Opened the file.")
  } else {
    toasts.show("That file isn’t a study that was saved from this page.", kind: :error)
  }
}

fn save_file() {
  Files.download(File([json.encode(session.study)], "supply-packs.json"))
}

pub view Toolbar(on.start) {
  <div class="row toolbar dark">
    <button
      class="ghost icon"
      aria-label="Undo"
      data-tip="Undo"
      disabled={not session.can_undo}
      on.click={session.undo_change()}
    >
      <Icon name={icons.undo_2}/>
    </button>
    <button
      class="ghost icon"
      aria-label="Redo"
      data-tip="Redo"
      disabled={not session.can_redo}
      on.click={session.redo_change()}
    >
      <Icon name={icons.redo_2}/>
    </button>
    <uploads.FileButton
      class="ghost"
      accept=".json"
      multiple={false}
      on.files={for file in value { open_file(file) }}
    >
      <Icon name={icons.folder_open}/>"Open"
    </uploads.FileButton>
    <button class="ghost" on.click={save_file()}><Icon name={icons.save}/>"Save a copy"</button>
    <menus.Menu class="ghost">
      view label() { <Icon name={icons.file_plus}/>"New" }
      <menus.MenuItem
        on.click={
          start_blank()
          on.start()
        }
      >
        "Two empty packs"
      </menus.MenuItem>
      <menus.MenuItem on.click={replace_study(sample_study(), "Loaded the example.")}>
        "The example"
      </menus.MenuItem>
    </menus.Menu>
  </div>
}

pub view StudyNotice(on.start) {
  live example = sample_study()

  if session.is_unreadable {
    <p class="notice warning" role="alert">
      "What this browser had saved couldn’t be read, so this is the example."
    </p>
  } else if session.study.hospitals == @example.hospitals {
    <p class="notice">
      "This is a made-up example. "
      <button
        class="link"
        on.click={
          start_blank()
          on.start()
        }
      >
        "Start with your own packs"
      </button>
    </p>
  }
}
