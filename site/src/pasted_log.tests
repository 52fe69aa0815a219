fn problem(text: Str) -> Text {
  _ = read(text) catch unreadable { return unreadable.message }
  ""
}

test "a heading and blank rows are skipped, and an unknown rock keeps its name" {
  log = read("From\tTo\tRock\tNotes\r\n12\t80.5\tBASALT\tFresh\r\n\r\n80.5\t90\tSinter\tWhite\r\n")
  expect log.top == 12
  expect log.layers == [
    Layer { id: 1, base: 80.5, rock: :basalt, description: "Fresh" },
    Layer { id: 3, base: 90, rock: :other, description: "Sinter. White" },
  ]
}

test "a mistake in a paste is reported with its row" {
  expect problem("0\t10\tTuff\n12\t20\tTuff")
    .starts_with("Row 2 starts at 12 m, but the one above it ends at 10 m.")
  expect problem("0\t10\tTuff\n10\t10\tTuff") == "Row 2 has to end deeper than it begins."
  expect problem("0\tten\tTuff").starts_with("Row 1 needs two depths")
  expect problem("0\t15000.1\tTuff").starts_with("Row 1 needs two depths")
  expect problem("0\t10") == "Row 1 needs columns for from, to and rock."
  expect problem("0\t10\tTuff\t{"x".repeat(241)}").contains("over 240 characters")
  expect problem("") == "Paste from 1 to 40 layers."
}

test "forty layers can be pasted, and no more" {
  var text = ""
  for top in 0..40 { text.add("{top}\t{top + 1}\tTuff\n") }
  expect problem(text) == "" and problem("{text}40\t41\tTuff") == "Paste from 1 to 40 layers."
}

test "any pasted text is either read or refused" (text: Text) { _ = problem(text) }

test "a first layer whose depths can't be read isn't taken for a heading" {
  first = each("0 m\t45 m\tAlluvium", "0.25\t44.95\tSinter", "Surface\t?\tAlluvium")
  expect problem("{first}\n45\t90\tBasalt").starts_with("Row 1 needs two depths")
}

// A spreadsheet copies a cell that has just a quotation mark as it is.
test "ditto marks in two rows don't swallow the second" {
  log = read("0\t45\tTuff\tRed\n45\t90\tTuff\t\"\n90\t100\tTuff\t\"\n")
  expect log.layers.map(layer => layer.base) == [45, 90, 100]
  expect log.layers.map(layer => layer.description) == ["Red", "\"", "\""]
}

fn refusal_of(cell: Str) -> Text {
  "The heading says “{cell}”. Depths have to be in meters. If they are, paste them without the heading."
}

const two_layers = "0\t450\tTuff\n450\t3000\tBasalt"

test "a heading that may give other units is refused, and its first such cell is quoted" {
  (heading, quoted) = each(
    ("FromFt\tToFt\tRock", "FromFt"),
    ("TopFeet\tBaseFeet\tRock", "TopFeet"),
    ("Top (MDft)\tBase (MDft)\tRock", "Top (MDft)"),
    ("From (foot)\tTo (foot)\tRock", "From (foot)"),
    ("From (ft)\tTo (ft)\tRock", "From (ft)"),
    ("Top, feet\tBase\tRock", "Top, feet"),
    ("top_ftMD\tbase_ftMD\tRock", "top_ftMD"),
    ("From (KM)\tTo (KM)\tRock", "From (KM)"),
    ("Shaft top (m)\tShaft base (m)\tRock", "Shaft top (m)"),
    ("From\tTo\tRock\tNotes (depths in feet)", "Notes (depths in feet)"),
  )
  expect problem("{heading}\n{two_layers}") == refusal_of(quoted)
}

test "under a heading in meters, or none, the depths are meters" {
  log = read(each("From (m)\tTo (m)\tRock\n", "") + two_layers)
  expect log.top == 0 and log.layers.map(layer => layer.base) == [450, 3000]
}

test "a point that may mark thousands is refused, and a description may say “foot”" {
  expect problem("0\t1.200\tTuff") == "Row 1 needs two depths in meters, such as 120 and 1182.5."
  description = "Soft, at the foot of the dome"
  expect read("0.00\t45.70\tTuff\t{description}")
    == PastedLog { top: 0, layers: [Layer { id: 0, base: 45.7, rock: :tuff, description }] }
}

// The form's field would drop the line break, and show "Redand fine".
test "the lines of a cell don't run together" {
  expect read("0\t45\tTuff\t\"Red\nand fine\"\n").layers[0].description == "Red and fine"
}

// Cells that people write, as a spreadsheet copies them and as the layer should have them.
table Note       | copied: Str         | wanted: Str {
  blank          | ""                  | ""
  plain          | "Red"               | "Red"
  ditto          | "\""                | "\""
  open_quote     | "\"Blue clay"       | "\"Blue clay"
  inches         | "Shoe, 9 5/8\""     | "Shoe, 9 5/8\""
  two_lines      | "\"Red\nand fine\"" | "Red and fine"
  trailing_break | "\"Red\r\n\""       | "Red"
}

table Heading | copied: Str {
  absent      | ""
  plain       | "From\tTo\tRock\tNotes\n"
  meters      | "\nTop (m)\tBase (m)\tLithology\n"
  feet        | "Top (ft)\tBase (ft)\tLithology\n"
}

// Only bare numbers are depths.
table Figures | before: Str | after: Str {
  bare        | ""          | ""
  with_unit   | ""          | " m"
  rough       | "c. "       | ""
  too_fine    | ""          | ".25"
}

data Sheet { heading: Heading, rows: List<(Rock, Note)>, odd_row: Int, figures: Figures }
  where 1 <= rows.size <= max_layers and 0 <= odd_row <= 3

test "a sheet is read whole and in meters, or else it's refused at the row that's wrong" (
  sheet: Sheet,
) {
  var text = Text(sheet.heading.copied)
  for at, (rock, note) in sheet.rows {
    figures = if at == sheet.odd_row { sheet.figures } else { Figures.bare }
    for depth in [10 * at, 10 * at + 10] { text.add("{figures.before}{depth}{figures.after}\t") }
    text.add("{rock.label}\t{note.copied}\r\n")
  }

  if sheet.heading is :feet {
    expect problem(text) == refusal_of("Top (ft)")
  } else if sheet.figures is not :bare and sheet.odd_row < sheet.rows.size {
    row = sheet.heading.copied.lines().size + sheet.odd_row + 1
    expect problem(text).starts_with("Row {row} needs two depths")
  } else {
    log = read(text)
    expect log.top == 0 and log.layers.size == sheet.rows.size
    for at, (rock, note) in sheet.rows {
      layer = log.layers[at]
      expect layer.base.units == 100 * (at + 1) and layer.rock == rock
      expect layer.description == note.wanted
    }
  }
}

// ## Any heading, and any way of writing a depth

// Headings are made of these. No two of the harmless ones spell a unit when they're run together.
table Scrap | text: Str  | is_unit: Bool {
  top       | "Top"      | false
  measured  | "MD"       | false
  meters    | " (m)"     | false
  notes     | ", notes_" | false
  degrees   | "°é"       | false
  ft        | "ft"       | true
  feet      | "feet"     | true
  foot      | "foot"     | true
  km        | "km"       | true
}

// Each bit of `capitals` stands for a letter.
fn in_mixed_case(word: Str, capitals: u8) -> Text {
  var written = ""
  for at in 0..word.size {
    letter = word[at..at + 1]
    written.add(if (capitals >> at) & 1 == 1 { letter.upper_ascii() } else { Text(letter) })
  }

  written
}

test "a unit is noticed in any cell of any heading row, however it's written" (
  heading: List<List<List<Scrap>>>,
  capitals: u8,
) {
  var text = "", first: Text? = none
  for row in heading {
    for scraps in row {
      cell = scraps
        .map(it => if it.is_unit { in_mixed_case(it.text, capitals) } else { Text(it.text) })
        .join("")
      if first is none and scraps.any(it => it.is_unit) { first = Text(cell.trim()) }
      text.add("{cell}\t")
    }

    text.add("\r\n")
  }

  if first is some(cell) {
    expect problem(text + two_layers) == refusal_of(cell)
  } else {
    expect read(text + two_layers).layers.map(layer => layer.base) == [450, 3000]
  }
}

test "no depth is saved a thousand times too small, and a plain one is read as it's meant" {
  for meters in 1000..=15_000 {
    for mark in [".", ",", " ", "'"] {
      grouped = "{meters / 1000}{mark}{(meters % 1000).zero_pad(3)}"
      for row in ["0\t{grouped}\tTuff", " {grouped} \t15000\tTuff"] {
        expect problem(row).starts_with("Row 1 needs two depths")
      }
    }

    for places in ["", ".0", ".00", ".0000"] {
      expect read("0\t{meters}{places}\tTuff").layers[0].base.units == 10 * meters
    }
  }
}
