// Goes with the team's picture, which draws a split layer just like one that dies out.
import ../../share/wells { Place }
import ../../share/wording

pub view SplitNote(split: List<Place>) {
  if not split.is_empty() {
    <p class="alert">
      "The team is split on {wording.listed(split.map(place => place.code()))}. A split layer is drawn untied, but may not die out."
    </p>
  }
}
