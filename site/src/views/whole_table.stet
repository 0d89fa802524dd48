// A data table that draws all of its rows, since a pack has few and they're read as a whole.
import fields { Fields }
import extra/data_table { Column }
import ./parts { all_rows_query }

pub view WholeTable<T: Fields + Owned + Copy>(
  rows: List<T>,
  id: fn(T) -> Text,
  columns: [Column],
  label: Str,
  cell: view(T, Text),
  cards: Bool = true,
) {
  var query = all_rows_query()
  live table = data_table.table(rows, id, columns, @query, on.query: @query = value)

  <data_table.Table table={@table} label={label} cards={cards} cell={cell}/>
}
