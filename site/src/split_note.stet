// Goes with the team's picture, which draws a split layer just like one that dies out.
import ../../share/wording
import ./picture { Picture }

pub view SplitNote(picture: Picture) {
  if not picture.split.is_empty() {
    <p class="alert">
      "The team is split on {wording.listed(picture.split.map(place => place.code()))}. A split layer is drawn untied, but may not die out."
    </p>
  }
}
