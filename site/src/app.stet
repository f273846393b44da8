import ./cloth { Cloth }
import ./rules/play { Play }
import ./tale { Chapter }

var play = Play(Chapter.palace.script().scene)

view Page() {
  <main>
    <div class="stage"><Cloth play={@play}/></div>
  </main>
}
