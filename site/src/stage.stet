// The frame that every room shares: the storyteller's line, and the stage below it.
import ./rules/geometry { cloth_width }

pub const stage_height = 900

pub view Line(words: Str) { <p class="line" aria-live="polite">{words}</p> }

// A narrow screen shows only the part of the stage that's around `focus`.
pub view Stage(focus: Int, children: view(), ...div) {
  <div class="proscenium">
    <div class="stage" style.--focus="{F64(focus) / F64(cloth_width)}" ...>children()</div>
  </div>
}
