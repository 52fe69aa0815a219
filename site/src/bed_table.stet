// The table of beds, which has a row for each tie of one cross section.
import fields
import extra/data_table
import ../../share/ties { Tie, Ties }
import ../../share/wells { max_layers, Wells }
import ./beds

data Row {
  tie: Text,
  left_top: Text,
  right_top: Text,
  offset: Text,
  dip: Text,
  left_thickness: Text,
  right_thickness: Text,
  change: Text,
}

Row is fields.Fields

const one_page = data_table.Query { page_size: max_layers }

pub view BedTable(title: Str, wells: Wells, ties: Ties) {
  live rows = ties.map(tie => row_for(wells, tie))
  live table = data_table.table(@rows, row => row.tie, columns_for(wells), one_page)

  <section class="beds">
    <hgroup>
      <h2>{title}</h2>
      <p>"In meters. The change is from {wells.name_of(:left)} to {wells.name_of(:right)}."</p>
    </hgroup>
    <data_table.Table table={@table} label={title} empty="No layers are tied.">
      view cell(row, field) {
        if field == "tie" { <strong>{row.tie}</strong> } else { "{@table.cell_text(row, field)}" }
      }
    </data_table.Table>
  </section>
}

// The rows stay in the order of the beds, so no column sorts.
fn columns_for(wells: Wells) -> List<data_table.Column> {
  (left, right) = (wells.name_of(:left), wells.name_of(:right))
  var columns: List<data_table.Column> = [data_table.column("tie", "Tie", sortable: false)]
  if wells.has_survey() {
    columns.extend([
      data_table.column("left_top", "Top in {left}", sortable: false, numeric: true),
      data_table.column("right_top", "Top in {right}", sortable: false, numeric: true),
      data_table.column("offset", "Offset", sortable: false, cell_class: "wrap"),
      data_table.column("dip", "Dip", sortable: false, cell_class: "wrap"),
    ])
  }

  columns + [
    data_table.column("left_thickness", "Thickness in {left}", sortable: false, numeric: true),
    data_table.column("right_thickness", "Thickness in {right}", sortable: false, numeric: true),
    data_table.column("change", "Change", sortable: false),
  ]
}

fn row_for(wells: Wells, tie: Tie) -> Row {
  bed = beds.measure(wells, tie)
  Row {
    tie: tie.code(),
    left_top: bed.left.top_text(),
    right_top: bed.right.top_text(),
    offset: bed.offset_text(wells),
    dip: bed.dip_text(wells),
    left_thickness: bed.left.thickness_text(),
    right_thickness: bed.right.thickness_text(),
    change: bed.change_text(),
  }
}
