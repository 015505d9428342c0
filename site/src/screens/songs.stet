// The songbook, on the first screen.
import icons { Icon }
import widgets/dialog
import widgets/toasts
import ../desk
import ../plan
import ../rules/link { code_of }
import ../rules/songbook { most_tunes }
import ../rules/tunes { Tune }
import ../shelf
import ./lantern { Won }

pub view Songs() {
  task show_the_chosen {
    restart on plan.choice

    Window.scroll_into_view("chosen-song")
  }

  <section aria-label="Songbook">
    <div class="heading">
      <h2>"Your songbook " <small>"{shelf.tunes.size} of {most_tunes}"</small></h2>
      <button id="write" class="small" on.click={desk.open(none)}>
        <Icon name={icons.pencil}/>"Write a tune"
      </button>
    </div>
    if not shelf.tunes.is_empty() {
      <ul class="songs">
        for place, tune in shelf.tunes key code_of(tune) {
          is_chosen = plan.choice == :tune(tune)
          <li id={if is_chosen { "chosen-song" }}>
            <Song tune={tune} place={place}/>
            if is_chosen { <Actions tune={tune}/> }
          </li>
        }
      </ul>
    }
  </section>
}

// Tunes may share a title, so each also shows its sky and its length.
view Song(tune: Tune, place: Int) {
  <button
    class="plain song evening-{tune.music.sky.name}"
    aria-label={tune.title}
    aria-describedby="about-song-{place} won-song-{place}"
    aria-pressed={plan.choice == :tune(tune)}
    on.click={plan.choose(:tune(tune))}
  >
    <bdi class="title">{tune.title}</bdi>
    <small id="about-song-{place}">"{tune.music.sky.title}, {tune.music.notes.size} notes"</small>
    <Won choice={:tune(tune)} id="won-song-{place}"/>
  </button>
}

view Actions(tune: Tune) {
  <div class="actions">
    <button class="small" on.click={desk.open(copy tune)}><Icon name={icons.pencil}/>"Edit"</button>
    <button class="small" on.click={delete(tune)}><Icon name={icons.trash_2}/>"Delete"</button>
  </div>
}

action delete(tune: Tune) {
  skip if running

  question = "Delete “{tune.title}”?"
  if not await dialog.confirm(question, accept: "Delete it", is_destructive: true) { return }
  shelf.delete(tune) catch _ {
    return toasts.show("This browser wouldn’t change the songbook.", kind: :error)
  }

  plan.choose(:evening(:breeze))
  Window.focus("write")
}
