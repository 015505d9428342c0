// The tune that's open in the editor.
import router
import widgets/dialog
import ./game
import ./plan
import ./rules/draft { Draft }
import ./rules/evenings { WrittenEvening }
import ./rules/flutes { Flute }
import ./rules/tunes { Tune, most_notes }
import ./shelf
import ./speaker

pub var draft = Draft(:breeze)

// The tune in the songbook that the draft will replace, if it isn't a new one.
pub var edited: Tune? = none
var as_opened = Draft(:breeze)
live has_changes = game.screen == :editor and @draft.writing() != @as_opened.writing()

// A draft's problems are only told once there's been a try at saving it.
var was_tried = false
var refusal: Text? = none

pub live complaints: List<Text> = if @refusal is some(reason) {
  [reason]
} else if @was_tried {
  @draft.problems()
} else {
  []
}

pub fn open(tune: Tune?) {
  @draft = tune.map(Draft.of) else Draft(WrittenEvening.of(plan.choice.flown_under()) else :breeze)
  @edited = tune
  @as_opened = @draft
  @was_tried = false
  @refusal = none
  game.show_editor()
}

pub fn change(step: fn(edit Draft)) {
  step(edit @draft)
  @refusal = none
}

pub fn pick(flute: Flute) {
  if @draft.pick(flute) {
    @refusal = none
    speaker.sample(flute)
  } else {
    @refusal = "A tune has {most_notes} notes at most."
  }
}

pub fn save() {
  @was_tried = true
  @refusal = none
  tune = @draft.tune() else return
  shelf.save(tune, edited: @edited) catch reason {
    @refusal = reason.sentence()
    return
  }

  plan.choose(:tune(tune))
  game.go_home()
}

const question = "Leave without saving?"

pub action leave() {
  skip if running

  if @has_changes {
    is_sure =
      await dialog.confirm(question, accept: "Leave", decline: "Keep writing", is_destructive: true)
    if not is_sure { return }
  }

  game.go_home()
}

task ask_at_a_reload {
  run while @has_changes

  await router.ask_before_leaving(question)
}
