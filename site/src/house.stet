// Which part of the playhouse the visitor is in.
import router
import ./controls
import ./invitation
import ./journey
import ./reel { Reel }
import ./saved
import ./show
import ./sound
import ./tale { Chapter }

pub type Room = foyer | backstage | audience

pub var room = Room.foyer

pub live invited = invitation.read(router.fragment())

// A link that's opened in this same tab doesn't load the page again.
task answer_invitation {
  restart on router.fragment()

  if @room != :foyer and @invited is not :absent { go_to_foyer() }
}

fn enter(next: Room) {
  journey.finish.stop()
  controls.release_all()
  sound.wake()
  @room = next
  free_the_keys()
}

// A button that kept the focus would take the Space key for itself.
pub fn free_the_keys() { Window.focus("house") }

// Someone who's on the way out goes on from there, and anyone else starts it again.
pub fn go_on() {
  go_backstage(if saved.progress is :on_the_way_out(next) { next } else { :palace })
}

pub fn go_to_foyer() { enter(:foyer) }

pub fn go_backstage(chapter: Chapter) {
  enter(:backstage)
  journey.open(chapter)
}

// Another tab may have changed what's saved, so that there's no whole performance to watch.
pub fn take_a_seat() {
  reel = Reel.of(saved.acts) else return go_to_foyer()
  watch(reel)
}

pub fn watch(take reel: Reel) {
  enter(:audience)
  show.start(reel)
}
