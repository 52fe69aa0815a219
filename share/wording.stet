// The server refuses with this, and the page says it in place of a link to the results.
pub const results_withheld = "Only those who answered this exercise can see its results."

// Joins words as a sentence would, as in "Ann, Bo and Cy".
pub fn listed(words: [Text]) -> Text {
  claim every word in words { result.contains(word) }

  if words.size <= 1 { return words.join("") }
  "{words[..words.size - 1].join(", ")} and {words[words.size - 1]}"
}

expect listed([]) == "" and listed(["Ann"]) == "Ann"
expect listed(["Ann", "Bo", "Cy"]) == "Ann, Bo and Cy"
