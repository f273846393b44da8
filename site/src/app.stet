import ./backstage { Backstage }
import ./cloth { Cloth }
import ./controls
import ./desk { Desk }
import ./journey

view Page() {
  <main on.keydown={controls.press_key(event)} on.keyup={controls.release(event.code)}>
    <p class="line" aria-live="polite">{journey.passage?.line else ""}</p>
    <div class="stage">
      <Cloth chapter={journey.chapter} play={journey.play}/>
      <Backstage play={journey.play}/>
    </div>
    <Desk/>
  </main>
}
