// What a senior enters for an exercise, and how far it has got.
import ./wells { Wells }

pub type Title = Text
  where not it.is_blank() and it.char_count() <= 100, "Enter a title of up to 100 characters."

pub type Brief = Text where it.char_count() <= 2_000, "Keep the brief to 2,000 characters."

pub data Setup { title: Title, brief: Brief = "", wells: Wells }

pub table Stage | label: Str {
  draft         | "Draft"
  open          | "Open"
  closed        | "Closed"
}
