// Pasting a whole pack's contents at once.
import fields
import extra/data_table
import widgets/dialog { AlertDialog }
import ../paste/contents { Listed, merge_into, read_contents }
import ../paste/whole_pack { Removal, essentials_left_out, removals, replace_pack }
import ../rules/sides { Side }
import ../session
import ./format { price_digits }
import ./parts { Caution, Problems, label_of }

data PreviewRow { name: Text, packed: Int, price: Text, required: Int?, change: Text }
PreviewRow is fields.Fields

fn preview_row(side: Side, listed: Listed) -> PreviewRow {
  hospital = session.study.hospitals.at(side)
  is_known = hospital.find_named(listed.name) is not none
  required = listed.required_at(hospital)
  PreviewRow {
    name: listed.name,
    packed: listed.packed,
    price: "${price_digits(listed.price)}",
    required: if listed.required is none and required == 0 { none } else { required },
    change: if is_known { "Update" } else { "New" },
  }
}

pub view ContentsDialog(side: Side, on.close) {
  var text = ""
  var is_whole_pack = false
  var is_outdated = false
  live contents = read_contents(@text)
  live is_ready = @contents.problems.is_empty() and not @contents.products.is_empty()
  live to_remove = removals(session.study, side, @contents.products)
  live columns = [
    data_table.column("name", "Product", sortable: false),
    data_table.column("packed", "Quantity", sortable: false),
    data_table.column("price", "Price", sortable: false, numeric: true),
    data_table.column("required", "Required", sortable: false),
    data_table.column("change", "Change", sortable: false),
  ]
  live rows = @contents.products.map(listed => preview_row(side, listed))
  live preview = data_table.table(@rows, row => row.name, @columns, is_paged: false)

  fn save() {
    if not @is_ready { return }
    if @is_whole_pack {
      // This is read first, since a change begins by catching up with any other tab.
      previewed = copy @to_remove
      session.change(
        study => replace_pack(edit study, side, @contents.products, previewed),
        is_always_a_step: true,
      ) catch _ {
        @is_outdated = true
        return
      }
    } else {
      session.change(study => merge_into(edit study.hospitals.at(side), @contents.products))
    }

    on.close()
  }

  <AlertDialog aria-label="Paste a pack list" class="wide-dialog" on.close={on.close()}>
    <form on.submit={save()} on.input={@is_outdated = false}>
      <h2>"Paste the pack list for {session.name_of(side)}"</h2>
      <label>
        "A row for each product: its name, quantity and price, and a required quantity if it’s essential"
        <textarea
          autofocus
          class="pasted"
          aria-label="Pack list"
          spellcheck="false"
          placeholder="Gauze swab, 10, 0.045\nSterile gloves, 2, 0.42, 1"
          value={edit @text}
        ></textarea>
      </label>
      <label><input type="checkbox" checked={edit @is_whole_pack}/>"This is the whole pack"</label>
      <Problems problems={@contents.problems}/>
      if @is_ready {
        if @is_whole_pack {
          <Removals side={side} to_remove={@to_remove}/>
          <EssentialsKept side={side} products={@contents.products}/>
        }
        <NotTaken side={side} products={@contents.products}/>
        <data_table.Table table={@preview} label="Preview" cards={false} style.max-height="14rem"/>
      }
      if @is_outdated {
        <p class="alert danger" role="alert">
          "Nothing was saved, because another tab has changed what this would remove. Check the preview, and save again."
        </p>
      }
      <footer>
        <button type="button" on.click={on.close()}>"Cancel"</button>
        <button class="primary" disabled={not @is_ready}>"Save products"</button>
      </footer>
    </form>
  </AlertDialog>
}

fn describe(side: Side, removal: Removal) -> Text {
  removed = "{removal.name} will be removed."
  partner = removal.partner else return removed
  "{removed} {label_of(partner, side.other())} will be left unpaired."
}

// This view and the two below are apart from the table, where a row may be scrolled out of sight.
view Removals(side: Side, to_remove: [Removal]) {
  <div class="removals" role="status">
    if to_remove.is_empty() {
      "Nothing will be removed."
    } else {
      <Caution points={to_remove.map(removal => describe(side, removal))}>
        "A removed product’s counts go with it. Undo brings them back."
      </Caution>
    }
  </div>
}

view EssentialsKept(side: Side, products: [Listed]) {
  kept = essentials_left_out(session.study.hospitals.at(side), products)
    .map(own => "{own.name} isn’t in this list, but stays at {own.required} required.")

  if not kept.is_empty() {
    <Caution class="essentials-kept" role="status" points={kept}>
      "Only its form can remove an essential product. The pencil beside the product opens it."
    </Caution>
  }
}

fn refusal_of(side: Side, listed: Listed) -> Text? {
  pasted = try listed.required
  required = listed.required_at(session.study.hospitals.at(side))
  if pasted == required { return none }
  "{listed.name} stays at {required} required. The {pasted} wasn’t taken."
}

view NotTaken(side: Side, products: [Listed]) {
  refusals = products.filter_map(listed => refusal_of(side, listed))

  if not refusals.is_empty() {
    <Caution role="status" points={refusals}>
      "Only a product’s form can lower its requirement. The pencil beside the product opens it."
    </Caution>
  }
}
