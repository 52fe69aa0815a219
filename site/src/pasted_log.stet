// Reads a well's layers from cells that were copied out of a spreadsheet. The columns are from, to,
// rock and description.
import unicode
import extra/data_table/clipboard_text
import ../../share/rocks { Rock }
import ../../share/wells { Depth, Description, Layer, max_layers, Meters, number_text }

pub data PastedLog { top: Depth, layers: List<Layer> }
pub data Unreadable { message: Text }

// Each layer's id is the index of its row.
pub fn read(text: Str) -> PastedLog {
  var log = PastedLog { top: 0, layers: [] }
  for index, cells in clipboard_text.read(text) {
    if cells.all(cell => cell.is_blank()) or (index == 0 and is_heading(cells)) { continue }
    (top, layer) = read_row(cells, index) catch problem {
      fail Unreadable { message: "Row {index + 1} {problem.message}" }
    }

    if log.layers.is_empty() { log.top = top }
    above = log.layers.last()?.base else top
    if top != above {
      fail Unreadable {
        message: "Row {index + 1} starts at {number_text(top)} m, but the one above it ends at {number_text(above)} m. If there were no samples there, add a row of “No returns”.",
      }
    }

    log.layers.push(layer)
  }

  if not (1 <= log.layers.size <= max_layers) {
    fail Unreadable { message: "Paste from 1 to {max_layers} layers." }
  }

  log
}

fn is_heading(cells: [Text]) -> Bool { cells.all(cell => depth_in(cell) is none) }

fn depth_in(cell: Str) -> Depth? { Depth.of(try Meters.read(unicode.trim(cell))) }

// Returns the layer and its top. A failure's message is the rest of a sentence about the row.
fn read_row(cells: [Text], id: Int) -> (Depth, Layer) {
  [from, to, rock_name, ..] = cells
    else fail Unreadable { message: "needs columns for from, to and rock." }
  (some(top), some(base)) = (depth_in(from), depth_in(to))
    else fail Unreadable { message: "needs two depths in meters, such as 120 and 1182.5." }
  if base <= top {
    fail Unreadable { message: "has to end deeper than it begins." }
  }

  name = unicode.trim(rock_name)
  rock = Rock.all.first_where(known => known.label.equals_no_case_ascii(name))

  // The name of a rock that isn't on the list goes in the description, so that it isn't lost.
  var notes = cells[3..].map(cell => Text(unicode.trim(cell)))
  if rock is none { notes.insert(0, name) }
  description = Description.of(notes.filter(note => not note.is_empty()).join(". "))
    else fail Unreadable { message: "has a description of over 240 characters." }
  (top, Layer { id, base, rock: rock else :other, description })
}
