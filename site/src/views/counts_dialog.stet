// Pasting usage counts. The planner sees how each column is understood before anything is kept.
import widgets/dialog { AlertDialog }
import widgets/toasts
import ../paste/cells { read_rows }
import ../paste/counts { Columns, Counts, match_columns, read_counts }
import ../rules/hospital { Hospital, OpenedPack, ProductId, max_opened_packs }
import ../rules/sides { Side }
import ../session
import ./parts { Problems }

// A match that's made by hand is for a heading in a position, so it lapses with another table.
data Heading { at: Int, text: Text }

// The name of the product that the planner gave each such column, or none to ignore it. An id could
// pass to another product (see rules/seen.stet), and `is_as_seen` would be too strict. Counts find
// their product by its name, so a match holds even if another tab changes the product's price.
type HandMatches = Map<Heading, Text?>

data Reading { headings: List<Text> = [], columns: Columns = [], counts: Counts = Counts {} }

fn read_paste(text: Str, hospital: Hospital, by_hand: HandMatches) -> Reading {
  rows = read_rows(text) catch problem { return Reading { counts: Counts { problems: [problem] } } }
  header = rows.first() else return Reading {}
  var columns = match_columns(header.cells, hospital)
  for at, heading in header.cells {
    chosen = by_hand.get(Heading { at, text: heading }) else continue
    columns[at] = if chosen is some(name) { hospital.find_named(name) } else { none }
  }

  Reading { headings: header.cells, counts: read_counts(header, rows[1..], columns), columns }
}

pub view CountsDialog(side: Side, on.close) {
  var text = ""
  var by_hand: HandMatches = Map()
  var is_too_many = false
  live hospital = session.study.hospitals.at(side)
  live reading = read_paste(@text, @hospital, @by_hand)
  live is_ready = @reading.counts.problems.is_empty() and not @reading.counts.packs.is_empty()

  fn match_by_hand(heading: Heading, product: ProductId?) {
    @by_hand[heading] = product.map(id => @hospital.products[id].name)
  }

  fn save(packs: List<OpenedPack>) {
    @is_too_many = packs.size > max_opened_packs
    if @is_too_many { return }
    session.change(study => study.hospitals.at(side).opened = packs)
    on.close()
  }

  <AlertDialog aria-label="Paste counts" class="wide-dialog" on.close={on.close()}>
    <form on.submit={save(@reading.counts.packs)}>
      <h2>"Paste the counts for {@hospital.name}"</h2>
      <label>
        "The product names in the first row, and then a row for each opened pack"
        <textarea
          autofocus
          class="pasted"
          aria-label="Counts"
          spellcheck="false"
          placeholder={example_for(@hospital)}
          value={edit @text}
          on.input={@is_too_many = false}
        ></textarea>
      </label>
      <div class="column-choices">
        for at, heading in @reading.headings key at {
          <ColumnChoice
            heading={if heading.is_empty() { "Column {at + 1}" } else { heading }}
            hospital={@hospital}
            chosen={@reading.columns[at]}
            on.choose={match_by_hand(Heading { at, text: heading }, value)}
          />
        }
      </div>
      <Problems problems={@reading.counts.problems}/>
      if @is_ready { <p role="status">{describe(@reading, @hospital)}</p> }
      if @is_too_many {
        <p class="alert danger" role="alert">
          "A hospital can have up to {max_opened_packs.with_commas()} opened packs."
        </p>
      }
      <footer>
        <button type="button" class="ghost apart" on.click={copy_headings(@hospital)}>
          "Copy headings"
        </button>
        <button type="button" on.click={on.close()}>"Cancel"</button>
        if not @hospital.opened.is_empty() {
          <button
            type="button"
            disabled={not @is_ready}
            on.click={save(@hospital.opened + @reading.counts.packs)}
          >
            "Add to the {@hospital.opened.size}"
          </button>
        }
        <button class="primary" disabled={not @is_ready}>
          if @hospital.opened.is_empty() { "Save counts" } else { "Replace counts" }
        </button>
      </footer>
    </form>
  </AlertDialog>
}

view ColumnChoice(heading: Str, hospital: Hospital, chosen: ProductId?, on.choose: ProductId?) {
  <label class.ignored={chosen is none}>
    <span>{heading}</span>
    <select aria-label="Product for {heading}" value={chosen} on.change={on.choose(value)}>
      <option value="">"Ignore this column"</option>
      for id, product in hospital.products key id { <option value="{id}">{product.name}</option> }
    </select>
  </label>
}

fn describe(reading: Reading, hospital: Hospital) -> Text {
  var words = "Found {reading.counts.packs.size.with_noun("opened pack", "opened packs")}."
  if reading.counts.blank_cells > 0 {
    words.add(" Read {reading.counts.blank_cells.with_noun("blank cell", "blank cells")} as 0.")
  }

  missing = hospital.products.keys().filter(id => not reading.columns.has(id))
  if not missing.is_empty() {
    names = missing.map(id => hospital.products[id].name).join(", ")
    words.add(" With no column, these are taken as all used: {names}.")
  }

  words
}

fn example_for(hospital: Hospital) -> Text {
  products = hospital.products.values()
  shown = products[..min(3, products.size)]
  names = shown.map(product => product.name).join(", ")
  counts = shown.map(product => "{product.packed}").join(", ")
  "{names}\n{counts}"
}

action copy_headings(hospital: Hospital) {
  skip if running

  headings = hospital.products.values().map(product => product.name).join("\t")
  if await Clipboard.write(headings) {
    toasts.show("Copied. Paste them as the first row of your spreadsheet.")
  } else {
    toasts.show("This browser wouldn’t copy them.", kind: :error)
  }
}
