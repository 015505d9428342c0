// The screen on which a tune is written, beside the sky that it's written for.
import icons { Icon }
import widgets/shortcuts { Command }
import ../desk
import ../picture/scene { Scene }
import ../rules/evenings { Evening, WrittenEvening, written_setting }
import ../rules/flight { Flight }
import ../rules/flutes { Flute, in_meters_a_second, rack }
import ../rules/melody { Melody }
import ../rules/tunes { most_notes, setting_for }
import ../speaker
import ./hear { HearButton }
import ./mute { MuteButton }

live notes = desk.draft.notes()
live setting = setting_for(desk.draft.evening, @notes)

type Order = pick(Flute) | left | right | insert | toggle_end | remove

const commands = List.filled_by(rack.size, place => {
  Command {
    id: Order.pick(rack[place]),
    label: rack[place].label,
    keys: shortcuts.Keys("{place + 1}"),
  }
})
  + [
    Command { id: Order.left, label: "Previous note", keys: "left" },
    Command { id: Order.right, label: "Next note", keys: "right" },
    Command { id: Order.insert, label: "Insert before", keys: "i" },
    Command { id: Order.toggle_end, label: "End of phrase", keys: "e" },
    Command { id: Order.remove, label: "Remove", keys: "backspace" },
  ]

// The focus follows the cursor, which is the only place among the notes that Tab stops at.
live cursor_cell = min(desk.draft.place, most_notes - 1)

fn obey(order: Order) {
  match order {
    :pick(flute) => desk.pick(flute)
    :left => desk.change(draft => draft.go_left())
    :right => desk.change(draft => draft.go_right())
    :insert => desk.change(draft => draft.open_gap())
    :toggle_end => desk.change(draft => draft.toggle_end())
    :remove => desk.change(draft => draft.remove())
  }

  Window.focus("cell-{@cursor_cell}")
}

pub view Editor() {
  var listener = shortcuts.Listener()
  live open_sky = Flight(Melody.empty(@setting.kit, @setting.sky.wind), @setting.sky)

  <div class="stage"><Scene flown={@open_sky} clock_ms={0} frame={@open_sky.now()}/></div>
  <form
    class="panel editor"
    tabindex="-1"
    aria-labelledby="editor-heading"
    on.submit={desk.save()}
    on.keydown={if @listener.press(event, commands) is some(order) { obey(order) }}
  >
    <h1 id="editor-heading" tabindex="-1" autofocus>
      if desk.edited is none { "Write a tune" } else { "Edit a tune" }
    </h1>
    <label>
      <span class="part">"Title"</span>
      <input
        dir="auto"
        autocomplete="off"
        value={desk.draft.title}
        on.input={desk.change(draft => draft.title = copy value)}
      />
    </label>
    <Skies/>
    <Notes/>
    <Keys/>
    <footer>
      <div role="alert">
        for complaint in desk.complaints { <p>{complaint}</p> }
      </div>
      <button class="primary">"Save"</button>
      <button type="button" on.click={desk.leave()}>"Cancel"</button>
    </footer>
  </form>
  <div class="corner"><MuteButton/></div>
}

view Skies() {
  <section aria-label="Sky">
    <h2 class="part">"Sky"</h2>
    <div class="skies">
      for offered in Evening.all key offered.name {
        evening = WrittenEvening.of(offered) else continue
        <button
          type="button"
          class="plain tile evening-{evening.name}"
          aria-label={evening.title}
          aria-pressed={evening == desk.draft.evening}
          on.click={desk.change(draft => draft.evening = evening)}
        >
          {evening.title}
          <small class="wind">
            <Icon name={icons.wind}/>"{in_meters_a_second(written_setting(evening).sky.wind)} m/s"
          </small>
        </button>
      }
    </div>
  </section>
}

view Notes() {
  live moves = desk.draft.moves()
  live hearing = hear.player(@notes)

  task stop_at_a_change {
    restart on desk.draft.writing()

    @hearing.stop()
  }

  <section aria-label="Notes">
    <div class="heading">
      <h2 class="part">"Notes " <small>"{@notes.size} of {most_notes}"</small></h2>
      <HearButton hearing={@hearing}/>
    </div>
    <div class="notes">
      for place in 0..min(@notes.size + 1, most_notes) {
        <Cell
          place={place}
          moved_to={@moves.get(place) else none}
          is_sounding={place == @hearing.sounding}
        />
      }
    </div>
    <p class="own-flutes">
      "Its own flutes are {@setting.kit.fitted.map(flute => flute.label).join(", ")}."
      if @moves.any(flute => flute is not none) { " They’ll move each note that has an arrow." }
    </p>
  </section>
}

// A note, or the empty place after the last one.
view Cell(place: Int, moved_to: Flute?, is_sounding: Bool) {
  live note = @notes.get(place)
  live has_cursor = place == desk.draft.place

  fn choose() {
    desk.change(draft => draft.go_to(place))
    if @note is some(note) { speaker.sample(note.flute) }
  }

  fn name() -> Text {
    written = @note else return "Add at the end"
    "Note {place + 1}, {written.flute.label}"
      + (if written.ends_phrase { ", ends a phrase" } else { "" })
      + (moved_to.map(flute => ", flown as {flute.label}") else "")
  }

  <button
    type="button"
    id="cell-{place}"
    tabindex={if place == @cursor_cell { 0 } else { -1 }}
    class="plain cell"
    class.note={@note is not none}
    class.ends={@note?.ends_phrase else false}
    class.sounding={is_sounding}
    class.after-gap={@has_cursor and @note is not none and not desk.draft.is_on_note}
    aria-label={name()}
    aria-pressed={@has_cursor and (@note is none or desk.draft.is_on_note)}
    on.click={choose()}
  >
    if @note is some(note) {
      <b class="flute-{note.flute.name}">{note.flute.label}</b>
      if moved_to is some(flute) { <small class="moved">"→{flute.label}"</small> }
    } else {
      <Icon name={icons.plus}/>
    }
  </button>
}

// A disabled button would lose the focus, so these do nothing when there's nothing to do.
view Keys() {
  live number = desk.draft.place + 1

  <section class="keys" aria-labelledby="picking">
    <p id="picking">
      if desk.draft.is_on_note {
        "Change note {@number} to"
      } else if desk.draft.place < @notes.size {
        "Insert before note {@number}"
      } else {
        "Add a note"
      }
    </p>
    <div class="flutes">
      for flute in rack key flute.name {
        <button
          type="button"
          class="plain pick flute-{flute.name}"
          aria-label={flute.label}
          on.click={desk.pick(flute)}
        >
          <b>{flute.label}</b>
          <small>{flute.pitch}</small>
        </button>
      }
    </div>
    <div class="tools">
      <button
        type="button"
        aria-disabled={not desk.draft.is_on_note}
        on.click={desk.change(draft => draft.open_gap())}
      >
        "Insert before"
      </button>
      <button
        type="button"
        aria-disabled={desk.draft.current() is none}
        aria-pressed={desk.draft.is_end_marked()}
        on.click={desk.change(draft => draft.toggle_end())}
      >
        "End of phrase"
      </button>
      <button
        type="button"
        aria-disabled={desk.draft.current() is none}
        on.click={desk.change(draft => draft.remove())}
      >
        "Remove"
      </button>
    </div>
    <p class="how">
      "Keys: 1 to 7 pick, ← → move, I inserts, E ends a phrase and Backspace removes."
    </p>
  </section>
}
