// The dialogs for entering a hospital and its products. Nothing changes until one is submitted.
import unicode
import widgets/dialog { AlertDialog }
import widgets/toasts
import ../paste/cells { read_price, readable_price }
import ../rules/hospital { Product, ProductId, YearlyPacks }
import ../rules/replay { Quantity }
import ../rules/seen { is_as_seen, product_in }
import ../rules/sides { Side }
import ../session
import ./format { price_digits }

// A form saves all of its fields, so each checks that what it was filled from still stands.
const overwrite_warning: Str =
  "This has been changed in another tab. Cancel to keep that change, or save again to replace it."

// Another tab may have opened a study in which the form's id is some other product's.
fn warning_for(was: Product?, now: Product?) -> Text {
  if now is some(other) and was?.name != other.name {
    "In another tab, this has become {other.name}. Cancel to keep that change, or save again to replace it."
  } else {
    overwrite_warning
  }
}

fn details_of(side: Side) -> (Text, YearlyPacks) {
  (session.name_of(side), session.study.hospitals.at(side).yearly_packs)
}

pub view HospitalDialog(side: Side, on.close) {
  var may_overwrite = details_of(side)
  var name = session.name_of(side)
  var yearly_packs: YearlyPacks? = session.study.hospitals.at(side).yearly_packs
  var problem: Text? = none

  fn save() {
    trimmed = Text(unicode.trim(@name))
    if trimmed.is_empty() {
      @problem = "Give the hospital a name."
    } else if unicode.name_key(trimmed) == unicode.name_key(session.name_of(side.other())) {
      @problem = "The other hospital has that name."
    } else if @may_overwrite != details_of(side) {
      @may_overwrite = details_of(side)
      @problem = overwrite_warning
    } else if @yearly_packs is some(packs) {
      session.change(study => {
        study.hospitals.at(side).name = trimmed
        study.hospitals.at(side).yearly_packs = packs
      })

      on.close()
    } else {
      @problem = "Say how many packs it opens in a year."
    }
  }

  <AlertDialog aria-label="Edit hospital" on.close={on.close()}>
    <form on.submit={save()}>
      <h2>"Edit hospital"</h2>
      <label>"Name" <input autofocus maxlength="60" value={edit @name}/></label>
      <label>"Packs opened a year" <input inputmode="numeric" value={edit @yearly_packs}/></label>
      if @problem is some(message) { <p class="alert danger" role="alert">{message}</p> }
      <footer>
        <button type="button" on.click={on.close()}>"Cancel"</button>
        <button class="primary">"Save"</button>
      </footer>
    </form>
  </AlertDialog>
}

// A product as it's being typed.
data Draft {
  name: Text = "",
  price: Text = "",
  packed: Quantity? = 1,
  is_essential: Bool = false,
  required: Quantity? = 1,
}

// Something that was typed wrongly, or left out.
data Mistake { message: Text }

// Another tab has changed the product since its form opened.
data ChangedElsewhere {}

fn saved_product(side: Side, id: ProductId?) -> Product? { product_in(session.study, side, try id) }

fn draft_of(side: Side, id: ProductId?) -> Draft {
  product = saved_product(side, id) else return Draft {}
  Draft {
    name: product.name,
    price: price_digits(product.price),
    packed: product.packed,
    is_essential: product.is_essential(),
    required: max(product.required, 1),
  }
}

fn Draft.product(self) -> Product fails Mistake {
  claim if succeeds {
    if @is_essential {
      @required == result.required and result.required > 0
    } else {
      result.required == 0
    }
  }

  name = unicode.trim(@name)
  if name.is_empty() { fail Mistake { message: "Give the product a name." } }
  packed = @packed else fail Mistake { message: "Say how many today’s pack holds." }
  price = read_price(@price) else fail Mistake { message: "Enter {readable_price}." }
  required: Quantity = if @is_essential { @required else 0 } else { 0 }
  if @is_essential and required == 0 {
    fail Mistake { message: "An essential product needs a required quantity of at least 1." }
  }

  Product { name, price, packed, required }
}

// Adds a product if `id` is none.
pub view ProductDialog(side: Side, id: ProductId?, on.close) {
  // Remove goes by the product that the form opened with, which is the one that it still shows.
  var opened_with = saved_product(side, id)

  // Save goes by the last one that she was shown or warned of, so that saving again replaces it.
  var may_overwrite = saved_product(side, id)
  var draft = draft_of(side, id)
  var problem: Text? = none

  fn save() {
    product = @draft.product() catch mistake {
      @problem = mistake.message
      return
    }

    // Pasted counts find their product by its name, so no two may share one.
    if session.study.hospitals.at(side).find_named(product.name) is some(other) and id != other {
      @problem = "{session.name_of(side)} already has a product with that name."
      return
    }

    if id is some(known) and not is_as_seen(session.study, side, known, @may_overwrite) {
      @may_overwrite = saved_product(side, id)
      @problem = warning_for(@opened_with, @may_overwrite)
      return
    }

    on.close()
    session.change(study => {
      edit hospital = study.hospitals.at(side)
      if id is some(known) {
        hospital.update_product(known, product)
      } else {
        hospital.add_product(product)
      }
    })
  }

  fn remove(known: ProductId) {
    session.change(study => {
      if not is_as_seen(study, side, known, @opened_with) { fail ChangedElsewhere {} }
      study.remove_product(side, known)
    }) catch ChangedElsewhere(_) {
      @problem =
        "This has been changed in another tab, so nothing was removed. Cancel to see the change."
      return
    }

    on.close()
    toasts.show("Removed the product and its counts. Undo brings them back.")
  }

  title = if id is none { "Add a product at {session.name_of(side)}" } else { "Edit product" }

  <AlertDialog aria-label={title} on.close={on.close()}>
    <form on.submit={save()}>
      <h2>{title}</h2>
      <DraftFields draft={edit @draft}/>
      if @problem is some(message) { <p class="alert danger" role="alert">{message}</p> }
      <footer>
        if id is some(known) {
          <button type="button" class="ghost danger apart" on.click={remove(known)}>
            "Remove"
          </button>
        }
        <button type="button" on.click={on.close()}>"Cancel"</button>
        <button class="primary">"Save"</button>
      </footer>
    </form>
  </AlertDialog>
}

view DraftFields(edit draft: Draft) {
  <label>"Name" <input autofocus maxlength="80" value={edit @draft.name}/></label>
  <div class="field-pair">
    <label>"In today’s pack" <input inputmode="numeric" value={edit @draft.packed}/></label>
    <label>"Price each, in $" <input inputmode="decimal" value={edit @draft.price}/></label>
  </div>
  <label><input type="checkbox" checked={edit @draft.is_essential}/>"Essential"</label>
  if @draft.is_essential {
    <label>
      "Required quantity"
      <input aria-label="Required quantity" inputmode="numeric" value={edit @draft.required}/>
      <small>
        "The new pack never holds fewer. If this is paired, that goes for both hospitals."
      </small>
    </label>
  }
}
