// A table with no Search box, which only shows its controls for pages once they're of some use.
import fields
import extra/data_table

// The footer's shortest page has this many rows, so up to here it could never turn a page.
const shortest_page = 10

pub view PagedTable<T: fields.Fields + Owned + Copy>(
  table: data_table.table<T>,
  label: Str,
  empty: Str = "",
  cell: view(T, Text),
) {
  <data_table.Table table={table} label={label} empty={empty} cell={cell}/>
  if table.records.size > shortest_page { <data_table.Footer table={table}/> }
}
