// Reads a well's layers from cells that were copied out of a spreadsheet. The columns are from, to,
// rock and description.
import unicode
import extra/data_table/clipboard_text
import ../../share/rocks { Rock }
import ../../share/wells { Depth, Description, Layer, max_layers, Meters, number_text }

pub data PastedLog { top: Depth, layers: List<Layer> }
pub data Unreadable { message: Text }

// Each layer's id is the index of its row.
pub fn read(text: Str) -> PastedLog {
  var log = PastedLog { top: 0, layers: [] }
  for index, cells in rows_in(text) {
    if cells.all(cell => cell.is_blank()) { continue }
    if log.layers.is_empty() and is_heading(cells) {
      if cells.first_where(cell => may_name_other_units(cell)) is some(cell) {
        fail Unreadable {
          message: "The heading says “{on_one_line(cell)}”. Depths have to be in meters. If they are, paste them without the heading.",
        }
      }

      continue
    }

    (top, layer) = read_row(cells, index) catch problem {
      fail Unreadable { message: "Row {index + 1} {problem.message}" }
    }

    if log.layers.is_empty() { log.top = top }
    above = log.layers.last()?.base else top
    if top != above {
      fail Unreadable {
        message: "Row {index + 1} starts at {number_text(top)} m, but the one above it ends at {number_text(above)} m. If there were no samples there, add a row of “No returns”.",
      }
    }

    log.layers.push(layer)
  }

  if not (1 <= log.layers.size <= max_layers) {
    fail Unreadable { message: "Paste from 1 to {max_layers} layers." }
  }

  log
}

// A spreadsheet doesn't escape a ditto mark, so two of them look like one quoted cell that has the
// row between them inside it. Reading from one tab to the next keeps a quotation from running on.
fn rows_in(text: Str) -> List<List<Text>> {
  var rows = List<List<Text>>(), row = List<Text>()
  for between_tabs in text.split('\t') {
    for at, cells in clipboard_text.read("{between_tabs}\n") {
      if at > 0 { rows.push(replace(edit row, [])) }
      row.extend(cells)
    }
  }

  rows.push(row)
  rows
}

// A row that has a figure for a depth, or that names a rock, is a layer even if it can't be read.
fn is_heading(cells: [Text]) -> Bool {
  has_figure = cells[..min(2, cells.size)].any(cell => cell.bytes.any(byte => byte.is_digit()))
  not has_figure and rock_named(cells.get(2) else "") is none
}

// A unit can be part of a word, as in "MDft", so this is true of "Shaft top" too.
fn may_name_other_units(heading: Str) -> Bool {
  ["ft", "feet", "foot", "km"].any(unit => heading.lower_ascii().contains(unit))
}

fn rock_named(cell: Str) -> Rock? {
  Rock.all.first_where(known => known.label.equals_no_case_ascii(unicode.trim(cell)))
}

// A description's field has only one line.
fn on_one_line(cell: Str) -> Text { unicode.trim(cell).lines().join(" ") }

const digits = ascii_set("0123456789")

// A point with three figures after it may mark thousands, as in "1.200".
fn depth_in(cell: Str) -> Depth? {
  if cell.cut('.').1 is some(fraction) and fraction.bytes.skip(0, digits) == 3 { return none }
  Depth.of(try Meters.read(unicode.trim(cell)))
}

// Returns the layer and its top. A failure's message is the rest of a sentence about the row.
fn read_row(cells: [Text], id: Int) -> (Depth, Layer) {
  [from, to, rock_name, ..] = cells
    else fail Unreadable { message: "needs columns for from, to and rock." }
  (some(top), some(base)) = (depth_in(from), depth_in(to))
    else fail Unreadable { message: "needs two depths in meters, such as 120 and 1182.5." }
  if base <= top {
    fail Unreadable { message: "has to end deeper than it begins." }
  }

  rock = rock_named(rock_name)

  // The name of a rock that isn't on the list goes in the description, so that it isn't lost.
  var notes = cells[3..].map(cell => on_one_line(cell))
  if rock is none { notes.insert(0, on_one_line(rock_name)) }
  description = Description.of(notes.filter(note => not note.is_empty()).join(". "))
    else fail Unreadable { message: "has a description of over 240 characters." }
  (top, Layer { id, base, rock: rock else :other, description })
}
