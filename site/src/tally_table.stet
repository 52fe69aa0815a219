// Lists each tie, with the juniors who made it.
import fields
import extra/data_table
import ../../share/wells { Side, Wells }
import ../../src/results { Results }
import ./beds
import ./comparing { Tally }

data Row {
  tie: Text,
  left: Text,
  right: Text,
  dip: Text,
  juniors: Int,
  by_senior: Bool,
  names: Text,
}

Row is fields.Fields

pub view TallyTable(results: Results, tallies: List<Tally>) {
  live wells = results.exercise.setup.wells
  live total = results.answers.size
  live columns = [
    data_table.column("tie", "Tie", sortable: false),
    data_table.column("left", "In {@wells.left.name}", sortable: false),
    data_table.column("right", "In {@wells.right.name}", sortable: false),
    data_table.column("dip", "Dip", sortable: false, hidden: not @wells.has_survey()),
    data_table.column("juniors", "Juniors"),
    data_table.column("by_senior", "Senior"),
    data_table.column("names", "Made by", sortable: false),
  ]

  live table =
    data_table.table(tallies.map(tally => row_for(results, tally)), row => row.tie, @columns)

  <data_table.Table table={@table} label="Ties" empty="Nobody has made a tie.">
    view cell(row, field) {
      match field {
        "tie" => <strong>{row.tie}</strong>
        "juniors" => <span class="tally">
          <progress aria-hidden="true" value={row.juniors} max={max(@total, 1)}></progress>
          "{row.juniors} of {@total}"
        </span>
        "by_senior" if row.by_senior => <span class="badge agreed">"Tied"</span>
        "by_senior" => <span class="badge departs">"Not tied"</span>
        else => "{@table.cell_text(row, field)}"
      }
    }
  </data_table.Table>
  if @table.page_count > 1 { <data_table.Footer table={@table}/> }
}

fn row_for(results: Results, tally: Tally) -> Row {
  (wells, tie) = (results.exercise.setup.wells, tally.tie)
  makers = results.answers.filter(answer => answer.ties.has(tie))
  names = makers.map(answer => if answer.is_mine { "{answer.name} (you)" } else { answer.name })
  Row {
    tie: tie.code(),
    left: layer_text(wells, :left, tie.left),
    right: layer_text(wells, :right, tie.right),
    dip: beds.measure(wells, tie).dip_text(wells),
    juniors: tally.juniors,
    by_senior: results.reading.ties.has(tie),
    names: if names.is_empty() { "No junior" } else { names.join(", ") },
  }
}

fn layer_text(wells: Wells, side: Side, position: Int) -> Text {
  "{wells.on(side).layers[position].rock.label}, {wells.on(side).interval(position)}"
}
