// The first step: the two packs side by side, where the planner says which products are equivalent.
import icons { Icon }
import ../choice
import ../rules/names { look_alike }
import ../rules/pairs { Pair }
import ../rules/seen { SeenProduct, seen_in, seen_unpaired_in }
import ../rules/sides { Side, both }
import ../session
import ./contents_dialog { ContentsDialog }
import ./editors { HospitalDialog, ProductDialog }
import ./format { price_digits }
import ./parts { EssentialBadge, HospitalName, StepHeader, label_of }

fn unpaired_at(side: Side) -> List<SeenProduct> {
  ids = session.study.hospitals.at(side).products.keys()
  ids.filter_map(id => seen_unpaired_in(session.study, side, id))
}

pub view PairingStep() {
  <StepHeader
    title="Set the packs side by side"
    detail="Pair the products that can stand in for each other, one for one. Nothing is treated as equivalent until you say so, even if the names match."
  />
  <div class="board">
    <div class="sides">
      for side in Side.all { <PackHeading side={side}/> }
    </div>
    <Unpaired/>
    if not session.study.pairs.all.is_empty() {
      <h4>"Paired " <small>"Both hospitals get the one that’s marked as the standard."</small></h4>
      <ul class="pairs">
        for pair in session.study.pairs.all key pair.products.first { <PairRow pair={pair}/> }
      </ul>
    }
  </div>
}

type Editor = hospital | product | contents

view PackHeading(side: Side) {
  var editor: Editor? = none

  hospital = session.study.hospitals.at(side)
  pieces = hospital.products.values().sum(product => Int(product.packed))

  <div class="pack-heading side-{side.name}">
    <hgroup>
      <h3><HospitalName side={side}/></h3>
      <p>
        "{pieces.with_noun("piece", "pieces")} a pack · {hospital.yearly_packs.with_commas()} a year"
      </p>
    </hgroup>
    <div class="row">
      <button class="small" aria-label="Edit {hospital.name}" on.click={@editor = :hospital}>
        <Icon name={icons.pencil}/>"Edit"
      </button>
      <button
        class="small"
        aria-label="Paste list for {hospital.name}"
        on.click={@editor = :contents}
      >
        <Icon name={icons.clipboard_paste}/>"Paste list"
      </button>
      <button
        class="small"
        aria-label="Add product at {hospital.name}"
        on.click={@editor = :product}
      >
        <Icon name={icons.plus}/>"Add product"
      </button>
    </div>
  </div>
  match @editor {
    some(:hospital) => <HospitalDialog side={side} on.close={@editor = none}/>
    some(:product) => <ProductDialog side={side} id={none} on.close={@editor = none}/>
    some(:contents) => <ContentsDialog side={side} on.close={@editor = none}/>
    none => {}
  }
}

// The planner has pressed Pair on each of these. app.stet claims that nothing else pairs products.
fn pair_chosen(one: SeenProduct, other: SeenProduct) {
  session.pair(both(side => if side == one.side { one } else { other }))
}

view Unpaired() {
  live lists = both(side => unpaired_at(side))

  fn choose(seen: SeenProduct) {
    if choice.chosen is some(other) and other.side != seen.side {
      pair_chosen(seen, other)
    } else {
      choice.choose(if choice.chosen == seen { none } else { seen })
    }
  }

  <h4>
    "Not paired "
    <small role="status">
      if choice.chosen is some(seen) {
        "Now choose what {seen.product.name} is equivalent to at {session.name_of(seen.side.other())}."
      } else {
        "Each stays at its own hospital. To pair two, choose one on each side."
      }
    </small>
  </h4>
  <div class="sides" on.keydown.escape={choice.choose(none)}>
    for side in Side.all {
      <ul class="loose" aria-label="Not paired at {session.name_of(side)}" tabindex="-1">
        for seen in @lists.at(side) {
          <LooseProduct seen={seen} held={choice.chosen} on.choose={choose(seen)}/>
        }
        if @lists.at(side).is_empty() {
          is_blank = session.study.hospitals.at(side).products.is_empty()
          <li class="nothing">
            if is_blank {
              "No products yet. Paste a list, or add them one by one."
            } else {
              "Every product here is paired."
            }
          </li>
        }
      </ul>
    }
  </div>
}

view LooseProduct(seen: SeenProduct, held: SeenProduct?, on.choose) {
  is_held = held == seen
  is_offered = held is some(other) and other.side != seen.side
  is_similar =
    is_offered and held is some(other) and look_alike(other.product.name, seen.product.name)

  <li>
    <ProductCard seen={seen} class.held={is_held} class.offered={is_offered}>
      if is_similar { <span class="badge">"Similar name"</span> }
      <button
        class="small"
        class.primary={is_similar}
        aria-pressed={is_held}
        aria-label="Pair {label_of(seen.product.name, seen.side)}"
        on.click={on.choose()}
      >
        <Icon name={icons.link}/>
        if is_held { "Cancel" } else if is_offered { "Pair with this" } else { "Pair" }
      </button>
    </ProductCard>
  </li>
}

view PairRow(pair: Pair) {
  first = seen_in(session.study, :first, pair.products.first) else return
  second = seen_in(session.study, :second, pair.products.second) else return

  <li class="pair">
    <PairedProduct seen={first} pair={pair}/>
    <button
      class="icon knot"
      aria-label="Unpair {first.product.name}"
      data-tip="Unpair"
      on.click={session.change(study => study.unpair(:first, first.id))}
    >
      <Icon name={icons.link}/>
    </button>
    <PairedProduct seen={second} pair={pair}/>
  </li>
}

view PairedProduct(seen: SeenProduct, pair: Pair) {
  is_standard = pair.standard == seen.side

  <ProductCard seen={seen} class.replaced={not is_standard}>
    <label class="standard">
      <input
        type="radio"
        name="standard-{pair.products.first}"
        aria-label="Make {label_of(seen.product.name, seen.side)} the standard"
        checked={is_standard}
        on.change={session.change(study => study.pairs.choose_standard(pair.products, seen.side))}
      />
      "Standard"
    </label>
  </ProductCard>
}

view ProductCard(seen: SeenProduct, children: view(), ...div) {
  var is_editing = false

  <div class="product side-{seen.side.name}" ...>
    <span class="packed">"{seen.product.packed}×"</span>
    <span class="about">
      <b>{seen.product.name}</b>
      <span class="muted">"${price_digits(seen.product.price)}"</span>
      <EssentialBadge required={seen.product.required}/>
    </span>
    children()
    <button
      class="ghost icon small"
      aria-label="Edit {label_of(seen.product.name, seen.side)}"
      data-tip="Edit"
      on.click={@is_editing = true}
    >
      <Icon name={icons.pencil}/>
    </button>
    if @is_editing {
      <ProductDialog side={seen.side} id={seen.id} on.close={@is_editing = false}/>
    }
  </div>
}
