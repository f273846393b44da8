import icons { Icon }
import widgets/tooltips { Tooltips }
import ./audience { Audience }
import ./booth { Booth }
import ./controls
import ./foyer { Foyer }
import ./house
import ./journey
import ./saved
import ./show
import ./sound
import ./tale { Chapter }

view Page() {
  <main
    id="house"
    class="dark"
    tabindex="-1"
    on.keydown={if house.room == :backstage { controls.press_key(event) }}
    on.keyup={controls.release(event.code)}
  >
    <Header/>
    match house.room {
      :foyer => <Foyer/>
      :backstage => <Booth/>
      :audience => if show.reel is some(reel) { <Audience reel={reel}/> }
    }
    <Tooltips/>
  </main>
}

// Space presses a button that has been tabbed to, and doesn't also reach the prince.
view Header() {
  <header on.keydown={if event.code == "Space" { event.stop_propagation() }}>
    if house.room != :foyer {
      <Tool label="Back to the title" on.click={house.go_to_foyer()}>
        <Icon name={icons.house}/>
      </Tool>
    }
    if house.room == :audience { <h1>"From the audience’s side"</h1> }
    if house.room == :backstage {
      <h1>{journey.chapter.title}</h1>
      <Scenes/>
      <Tool label="Start this scene again" on.click={house.go_backstage(journey.chapter)}>
        <Icon name={icons.rotate_ccw}/>
      </Tool>
      if saved.is_way_out_finished {
        <Tool label="Watch your play" on.click={house.take_a_seat()}><Icon name={icons.eye}/></Tool>
      }
    }
    <Tool
      label={if saved.is_muted { "Turn the sound on" } else { "Turn the sound off" }}
      on.click={toggle_sound()}
    >
      <Icon name={if saved.is_muted { icons.volume_x } else { icons.volume_2 }}/>
    </Tool>
  </header>
}

fn toggle_sound() {
  saved.toggle_sound()
  sound.wake()
  if house.room == :backstage { house.free_the_keys() }
}

view Tool(label: Str, children: view(), ...button) {
  <button class="ghost icon" aria-label={label} data-tip={label} ...>children()</button>
}

view Scenes() {
  <nav aria-label="Scenes" class.with-road-home={saved.is_way_out_finished}>
    for chapter in Chapter.all {
      if chapter.is_homeward() and not saved.is_way_out_finished { continue }
      is_reached = Int(chapter) <= saved.acts.size

      <button
        class="plain"
        aria-label="Scene {chapter.number()}"
        aria-current={if chapter == journey.chapter { "step" }}
        data-tip={if is_reached { chapter.title }}
        disabled={not is_reached}
        on.click={house.go_backstage(chapter)}
      >
        {chapter.number()}
      </button>
    }
  </nav>
}
