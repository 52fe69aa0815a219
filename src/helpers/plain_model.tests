// A plain model of one person's answer, written from README.md and NOTES.md. Tests compare the
// program with it, so it takes only the record `Tie` from the program, and never calls its code.
import ../../share/ties { Tie }

pub data Work { ties: List<Tie> = [], reasoning: Text = "", is_handed_in: Bool = false }

// Two ties can stand together if they're the same, or one is deeper in both wells.
pub fn Work.blocking(self, wanted: Tie) -> List<Tie> {
  @ties.filter(tie => tie != wanted and (tie.left - wanted.left) * (tie.right - wanted.right) <= 0)
}

// Makes a tie, in place of any that block it.
pub fn Work.force_in(edit self, wanted: Tie) {
  blockers = @blocking(wanted)
  @set_ties(@ties.filter(tie => tie != wanted and not blockers.has(tie)) + [wanted])
}

pub fn Work.untie(edit self, named: [Tie]) { @set_ties(@ties.filter(tie => not named.has(tie))) }

// A change to the ties takes back the hand-in.
fn Work.set_ties(edit self, ties: [Tie]) {
  sorted = ties.sorted_by(tie => tie.left)
  if sorted != @ties { (@ties, @is_handed_in) = (sorted, false) }
}
