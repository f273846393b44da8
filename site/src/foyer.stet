// The first screen, where the prince is shown growing and shrinking behind the title.
import ./backstage { Backstage }
import ./cloth { Cloth }
import ./house
import ./invitation { Invitation }
import ./metronome { every_tick }
import ./offer { Offer, label_for }
import ./rules/cue { Cue }
import ./rules/play { Play }
import ./saved
import ./stage { Line, Stage }
import ./tale { Chapter }

table demonstration(tick: Int) -> Cue {
  60..=105  => Cue { pull: :toward_lamp }
  190..=280 => Cue { pull: :toward_cloth }
  360..=404 => Cue { pull: :toward_lamp }
  else      => Cue {}
}

table greeting(visitor: Invitation, is_way_out_finished: Bool) -> Str {
  :absent   | false => "A shadow play in seven scenes, and you are the puppeteer."
  :absent   | true  => "A shadow play in seven scenes, and three more on the road home."
  :damaged  | _     => "The performance in this link is damaged, or was cut short. You can still put on your own."
  :whole(_) | _     => "Someone has put on this shadow play for you."
}

pub view Foyer() {
  var play = Play(Chapter.palace.script().scene)
  var ticks = 0
  var is_still = Window.matches_media("(prefers-reduced-motion: reduce)")

  fn tick() {
    @ticks = (@ticks + 1) % 420
    _ = @play.step(demonstration(@ticks))
  }

  task demonstrate {
    run while not @is_still

    await every_tick(() => tick())
  }

  <Line words={greeting(house.invited, saved.is_way_out_finished)}/>
  <Stage focus={@play.shadow().feet.x}>
    <Cloth chapter={:palace} play={@play}/>
    <Backstage play={@play}/>
  </Stage>
  <div class="bill">
    <h1>"The Prince " <span>"and the"</span> " Lamp"</h1>
    <div class="choices"><Choices/></div>
  </div>
  <div class="notes">
    <p>
      "You hold a leather prince between a flame and a cloth. Only his shadow touches the scenery."
    </p>
    <p>
      "Draw him toward the lamp, and it grows larger, faster and softer. Use the arrow keys, or "
      "drag him."
    </p>
  </div>
}

view Choices() {
  if house.invited is :whole(reel) {
    <button class="primary" autofocus on.click={house.watch(reel)}>"Watch their play"</button>
  } else if saved.is_way_out_finished {
    <button class="primary" autofocus on.click={house.take_a_seat()}>"Watch your play"</button>
  }

  <Offer/>

  is_only_choice = house.invited is not :whole(_) and not saved.is_way_out_finished

  <button class.primary={is_only_choice} autofocus={is_only_choice} on.click={house.go_on()}>
    if saved.progress is :on_the_way_out(next) { {label_for(next)} } else { "Perform again" }
  </button>
}
