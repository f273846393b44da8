// The button that offers the road home, on the title screen and after the performance.
import ./house
import ./saved
import ./tale { outward_scenes }

pub view Offer() {
  chapter = saved.on_offer else return

  <button class="offer" on.click={house.go_backstage(chapter)}>
    if Int(chapter) == outward_scenes {
      "Take the road home"
    } else {
      "Go on to scene {Int(chapter) + 1}"
    }
  </button>
}
