// The second step: each hospital's counts, and how they sit against today's pack.
import fields
import icons { Icon }
import extra/data_table
import ../rules/hospital { Hospital, ProductId }
import ../rules/replay { Quantity, tally }
import ../rules/sides { Side }
import ../session
import ./counts_dialog { CountsDialog }
import ./histogram { Histogram, HistogramKey }
import ./parts { HospitalName, StepHeader }
import ./whole_table { WholeTable }

pub view UsageStep() {
  <StepHeader
    title="Paste what was used"
    detail="A row for each opened pack, with how many of each product were used, including any that were fetched. Only the counts are kept, and they never leave this browser."
  />
  <div class="halves">
    for side in Side.all { <HospitalUsage side={side}/> }
  </div>
  <HistogramKey/>
}

view HospitalUsage(side: Side) {
  var is_pasting = false

  hospital = session.study.hospitals.at(side)

  <section class="panel side-{side.name}">
    <header>
      <hgroup>
        <h3><HospitalName side={side}/></h3>
        <p>"{hospital.opened.size.with_noun("opened pack", "opened packs")} counted"</p>
      </hgroup>
      <div class="row">
        <button
          class="ghost small"
          aria-label="Clear counts for {hospital.name}"
          disabled={hospital.opened.is_empty()}
          on.click={session.change(study => study.hospitals.at(side).opened = [])}
        >
          "Clear"
        </button>
        <button
          class="small"
          aria-label="Paste counts for {hospital.name}"
          disabled={hospital.products.is_empty()}
          on.click={@is_pasting = true}
        >
          <Icon name={icons.clipboard_paste}/>"Paste counts"
        </button>
      </div>
    </header>
    if hospital.products.is_empty() {
      <p class="empty">"Enter this hospital’s products first, under Contents."</p>
    } else if hospital.opened.is_empty() {
      <p class="empty">"No counts yet. Copy them from a spreadsheet, and paste them here."</p>
    } else {
      <UsageTable hospital={hospital}/>
    }
    if @is_pasting {
      <CountsDialog side={side} on.close={@is_pasting = false}/>
    }
  </section>
}

type Average = Decimal(1)

data UsageRow { id: ProductId, name: Text, packed: Quantity, average: Average, ran_out: Int }
UsageRow is fields.Fields

fn usage_rows(hospital: Hospital) -> List<UsageRow> {
  if hospital.opened.is_empty() { return [] }
  hospital.products.map((id, product) => {
    replayed = tally(product.packed, hospital.counts(id))
    average = Average.units(10 * replayed.used).div(hospital.opened.size, :half_up)
    UsageRow { id, name: product.name, packed: product.packed, average, ran_out: replayed.trips }
  })
}

view UsageTable(hospital: Hospital) {
  live rows = usage_rows(hospital)
  live columns = [
    data_table.column("name", "Product", cell_class: "wrap"),
    data_table.column("packed", "Packed"),
    data_table.column("average", "Avg. used"),
    data_table.column("ran_out", "Ran out"),
    data_table.column("spread", "Use per pack", has_data: false),
  ]

  <WholeTable
    rows={@rows}
    id={row => "{row.id}"}
    columns={@columns}
    label="Usage at {hospital.name}"
  >
    view cell(row, field) {
      match field {
        "name" => {
          uncounted = hospital.uncounted_packs(row.id)
          <b>{row.name}</b>
          if uncounted > 0 {
            <small class="note warning">
              "Not counted in {uncounted.with_noun("pack", "packs")}, so taken as all used"
            </small>
          }
        }
        "packed" => "{row.packed}"
        "average" => "{row.average}"
        "ran_out" => "{row.ran_out}"
        else => <Histogram counts={hospital.counts(row.id)} packed={row.packed}/>
      }
    }
  </WholeTable>
}
