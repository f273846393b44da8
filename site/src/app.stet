import icons { Icon }
import ./booth { Booth }
import ./controls
import ./foyer { Foyer }
import ./house
import ./journey
import ./saved
import ./tale { Chapter }

view Page() {
  <main
    id="house"
    class="dark"
    tabindex="-1"
    on.keydown={if house.room == :backstage { controls.press_key(event) }}
    on.keyup={controls.release(event.code)}
  >
    <Header/>
    match house.room {
      :foyer => <Foyer/>
      :backstage => <Booth/>
    }
  </main>
}

// Space presses a button that has been tabbed to, and doesn't also reach the prince.
view Header() {
  <header on.keydown.space={event.stop_propagation()}>
    if house.room == :backstage {
      <button
        class="ghost icon"
        aria-label="Back to the title"
        title="Back to the title"
        on.click={house.go_to_foyer()}
      >
        <Icon name={icons.flame}/>
      </button>
      <h1>{journey.chapter.title}</h1>
      <Scenes/>
      <button
        class="ghost icon"
        aria-label="Start this scene again"
        title="Start this scene again"
        on.click={house.go_backstage(journey.chapter)}
      >
        <Icon name={icons.rotate_ccw}/>
      </button>
    }
  </header>
}

view Scenes() {
  <nav aria-label="Scenes">
    for chapter in Chapter.all {
      <button
        class="plain"
        aria-label="Scene {Int(chapter) + 1}"
        aria-current={if chapter == journey.chapter { "step" }}
        title={chapter.title}
        disabled={Int(chapter) > saved.acts.size}
        on.click={house.go_backstage(chapter)}
      >
        {Int(chapter) + 1}
      </button>
    }
  </nav>
}
