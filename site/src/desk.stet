// The tune that's open in the editor.
import ./game
import ./plan
import ./rules/draft { Draft }
import ./rules/flutes { Flute }
import ./rules/tunes { WrittenEvening, most_notes }
import ./shelf
import ./speaker

pub var draft = Draft(:breeze)

// A draft's problems are only told once there's been a try at saving it.
var was_tried = false
var refusal: Text? = none

pub live complaints: List<Text> = if @refusal is some(reason) {
  [reason]
} else if @was_tried {
  @draft.problems()
} else {
  []
}

pub fn open() {
  @draft = Draft(WrittenEvening.of(plan.choice.sky()) else :breeze)
  @was_tried = false
  @refusal = none
  game.show_editor()
}

pub fn change(step: fn(edit Draft)) {
  step(edit @draft)
  @refusal = none
}

pub fn pick(flute: Flute) {
  if @draft.pick(flute) {
    @refusal = none
    speaker.sample(flute)
  } else {
    @refusal = "A tune has {most_notes} notes at most."
  }
}

pub fn save() {
  @was_tried = true
  @refusal = none
  tune = @draft.tune() else return
  shelf.save(tune) catch reason {
    @refusal = reason.sentence()
    return
  }

  plan.choose(:tune(tune))
  game.go_home()
}
