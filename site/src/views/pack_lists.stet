// The last step: the new pack lists, ready to print or download.
import browser
import icons { Icon }
import ../rules/costs { Dollars }
import ../rules/lists {
  Entry, expected_fetches, shelf_only, lists_as_csv, pack_list, all_parts, replaced_by, title_of,
}
import ../rules/override { Part }
import ../rules/sides { Side }
import ../session
import ./format { dollars }
import ./parts { EssentialBadge, StepHeader, TargetBadge }
import ./report { UncountedNote, WasteTable, YearTable }
import ./targets { TargetsReport }

fn download_lists() {
  Files.download(File([lists_as_csv(session.study)], "pack-lists.csv"))
}

pub view PackListsStep() {
  <StepHeader
    title="The new pack lists"
    detail="Both hospitals get the core, and each gets its own additions."
  >
    <button on.click={Window.print()}><Icon name={icons.printer}/>"Print"</button>
    <button class="primary" on.click={download_lists()}>
      <Icon name={icons.download}/>"Download CSV"
    </button>
  </StepHeader>
  <div class="stack report">
    <UncountedNote/>
    <TargetsReport/>
    <div class="labels">
      for at, part in all_parts key at { <PackLabel part={part}/> }
    </div>
    <YearTable/>
    <WasteTable/>
  </div>
}

view PackLabel(part: Part) {
  entries = pack_list(session.lines, part)
  pieces = entries.sum(entry => entry.quantity)

  <section
    class="label"
    class.side-core={part == :core}
    class.side-first={part == :addition(:first)}
    class.side-second={part == :addition(:second)}
  >
    <header>
      <h3>{title_of(part, session.study)}</h3>
      <span class="total">"{pieces.with_noun("piece", "pieces")} · {supplies_cost(entries)}"</span>
    </header>
    <ul>
      for at, entry in entries key at { <Listed entry={entry}/> }
      if entries.is_empty() {
        <li class="muted">
          if part == :core {
            "Nothing is shared. Pair some products under Contents."
          } else {
            "Nothing needs adding."
          }
        </li>
      }
    </ul>
    if part is :addition(side) {
      <ShelfOnly side={side}/>
      <Fetches side={side}/>
    }
  </section>
}

fn supplies_cost(entries: [Entry]) -> Text {
  exact = entries.sum(entry => entry.line.price * entry.quantity)
  dollars(Dollars.from_decimal(exact, :half_up) else panic("fewer decimals always fit"))
}

view Listed(entry: Entry) {
  <li>
    <span class="quantity">"{entry.quantity}×"</span>
    <span class="what">
      <b>{entry.line.title}</b>
      if replaced_by(entry.line) is some(name) { <small class="muted">"replaces {name}"</small> }
    </span>
    if entry.is_for_target { <TargetBadge/> }
    <EssentialBadge required={entry.required}/>
  </li>
}

view ShelfOnly(side: Side) {
  names = shelf_only(session.lines, side)

  if not names.is_empty() {
    <p class="shelf-only">"Not packed, so keep on the shelf: {names.join(", ")}."</p>
  }
}

view Fetches(side: Side) {
  fetches = expected_fetches(session.planned.hospitals.at(side).items)

  if not fetches.is_empty() {
    <div class="fetches">
      <p>"Expected to be fetched from the shelf, in pieces a year:"</p>
      <ol>
        for at, fetched in fetches key at {
          <li>"{fetched.pieces.with_commas()} {fetched.name}"</li>
        }
      </ol>
    </div>
  }
}
