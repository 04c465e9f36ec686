// Draws one of the report's tables.
import extra/data_table
import ../rules/tables { Table }

// A table with no pages draws only the rows in view, in columns of a fixed width. One that has a
// single page draws them all, and fits its columns to the space.
pub fn one_page(rows: Int) -> data_table.Query { data_table.Query { page_size: rows } }

pub view Figures(table: Table) {
  // A column of figures is named by its position. Sorting is off, so that the total stays last.
  live columns = [data_table.column("label", table.corner, sortable: false, cell_class: "wrap")]
    + List.filled_by(
      table.headings.size,
      at => data_table.column("{at}", table.headings[at], numeric: true, has_data: false),
    )
  live shown = data_table.table(
    table.rows_and_total(),
    row => "{row.is_total} {row.label}",
    @columns,
    query: one_page(table.rows.size + 1),
  )

  <data_table.Table table={@shown} label={table.title} cards={false} class="figures">
    view cell(row, field) {
      <span class.sum={row.is_total}>
        if field.to_int() is some(at) { {row.figures[at].with_commas()} } else { {row.label} }
      </span>
    }
  </data_table.Table>
}
