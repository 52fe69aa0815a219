// The senior's reading or the team's picture, which answers are shown beside and compared with.
import ../../share/ties { Ties }
import ../../share/wells { Place }
import ../../src/results { Results }
import ./comparing

// A comparison's address has these names, as in `?against=team`.
pub table Whose | label: Str             | subject: Str {
  senior        | "The senior's reading" | "The senior"
  team          | "The team's picture"   | "The team's picture"
}

// Other files can only make one from the results, so its parts always agree. `split` has the layers
// that lack a tie only because the team is split on them.
pub type Picture {
  pub readonly whose: Whose,
  pub readonly ties: Ties,
  pub readonly split: List<Place>,
}

pub fn Picture.new(results: Results, whose: Whose) -> Picture {
  match whose {
    :senior => Picture { whose, ties: results.reading.ties, split: [] }
    :team => {
      answers = results.answers.map(answer => answer.ties)
      Picture {
        whose,
        ties: comparing.team_picture(answers),
        split: comparing.split_layers(answers),
      }
    }
  }
}

// As in "Beds in the team's picture".
pub fn Picture.in_a_sentence(self) -> Text { @whose.label.lower_ascii() }
