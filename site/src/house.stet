// Which part of the playhouse the visitor is in.
import ./controls
import ./journey
import ./tale { Chapter }

pub type Room = foyer | backstage

pub var room = Room.foyer

fn enter(next: Room) {
  journey.finish.stop()
  controls.release_all()
  @room = next

  // A button that kept the focus would take the Space key for itself.
  Window.focus("house")
}

pub fn go_to_foyer() { enter(:foyer) }

pub fn go_backstage(chapter: Chapter) {
  enter(:backstage)
  journey.open(chapter)
}
