// The button that offers the road home, on the title screen and after the performance.
import ./house
import ./saved
import ./tale { Chapter }

// What a button says when it leads to the first scene that hasn't been finished.
pub table label_for(next: Chapter) -> Text {
  :palace => "Begin"
  :river  => "Take the road home"
  else    => "Go on to scene {next.number()}"
}

pub view Offer() {
  :on_the_road_home(next) = saved.progress else return

  <button class="offer" on.click={house.go_backstage(next)}>{label_for(next)}</button>
}
