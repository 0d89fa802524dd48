// A data table that draws all of its rows, since a pack has few and they're read as a whole.
import fields { Fields }
import extra/data_table { Column, Query }

// A table that isn't paged would draw only the rows in view, and in columns of a fixed width. So
// this has one page that's large enough for any pack.
pub const page_size = 10_000

pub view WholeTable<T: Fields + Owned + Copy>(
  rows: List<T>,
  id: fn(T) -> Text,
  columns: [Column],
  label: Str,
  cell: view(T, Text),
  cards: Bool = true,
) {
  var query = Query { page_size }
  live table = data_table.table(rows, id, columns, @query, on.query: @query = value)

  <data_table.Table table={@table} label={label} cards={cards} cell={cell}/>
}
