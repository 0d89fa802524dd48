// Where every piece of one opened pack came from, and where it went.
import fields
import extra/data_table
import ../rules/forecast { Item, replay_pack }
import ./whole_table { WholeTable }

data LedgerRow { at: Int, name: Text, packed: Int, fetched: Int, used: Int, discarded: Int }
LedgerRow is fields.Fields

fn ledger_rows(items: [Item], pack: Size) -> List<LedgerRow> {
  uses = replay_pack(items, pack).uses
  List.filled_by(items.size, at => {
    use = uses[at]
    LedgerRow {
      at,
      name: items[at].name,
      packed: use.packed,
      fetched: use.fetched,
      used: use.used,
      discarded: use.discarded,
    }
  })
}

pub view Ledger(items: [Item], at: Size, label: Str) {
  live rows = ledger_rows(items, at)
  live pack = replay_pack(items, at)
  live columns = [
    data_table.column("name", "Product", sortable: false, cell_class: "wrap"),
    data_table.column("pieces", "Pieces", has_data: false),
    data_table.column("packed", "Packed", sortable: false),
    data_table.column("fetched", "+ Fetched", sortable: false),
    data_table.column("used", "= Used", sortable: false),
    data_table.column("discarded", "+ Discarded", sortable: false),
  ]

  <div class="ledger">
    <p class="verdict" class.short={not @pack.is_sufficient()}>
      <b>
        if @pack.is_sufficient() {
          "Pack {at + 1} was sufficient"
        } else {
          "Pack {at + 1} took {@pack.trips().with_noun("trip", "trips")}"
        }
      </b>
      <span>
        "{@rows.sum(row => row.packed)} packed + {@rows.sum(row => row.fetched)} fetched = "
        "{@rows.sum(row => row.used)} used + {@rows.sum(row => row.discarded)} discarded"
      </span>
    </p>
    <WholeTable rows={@rows} id={row => "{row.at}"} columns={@columns} label={label} cards={false}>
      view cell(row, field) {
        match field {
          "name" => "{row.name}"
          "pieces" => <Pieces row={row}/>
          "packed" => <Count amount={row.packed}/>
          "fetched" => <Count amount={row.fetched}/>
          "used" => <Count amount={row.used}/>
          else => <Count amount={row.discarded}/>
        }
      }
    </WholeTable>
  </div>
}

view Count(amount: Int) { <span class.zero={amount == 0}>"{amount}"</span> }

view Pieces(row: LedgerRow) {
  <span class="pieces" aria-hidden="true">
    for _ in 0..row.used - row.fetched { <i class="used"></i> }
    for _ in 0..row.fetched { <i class="fetched"></i> }
    for _ in 0..row.discarded { <i class="discarded"></i> }
  </span>
}
