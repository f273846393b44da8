import ./backstage { Backstage }
import ./cloth { Cloth }
import ./controls
import ./journey

view Page() {
  <main on.keydown={controls.press_key(event)} on.keyup={controls.release(event.code)}>
    <div class="stage">
      <Cloth chapter={journey.chapter} play={journey.play}/>
      <Backstage play={journey.play}/>
    </div>
  </main>
}
