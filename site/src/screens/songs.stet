// The songbook, on the first screen.
import icons { Icon }
import ../desk
import ../plan
import ../rules/link { code_of }
import ../rules/songbook { most_tunes }
import ../rules/tunes { Tune }
import ../shelf
import ./lantern { Won }

pub view Songs() {
  <section aria-label="Songbook">
    <div class="heading">
      <h2>"Your songbook " <small>"{shelf.tunes.size} of {most_tunes}"</small></h2>
      <button id="write" class="small" on.click={desk.open()}><Icon name={icons.pencil}/>"Write a tune"</button>
    </div>
    if not shelf.tunes.is_empty() {
      <ul class="songs">
        for place, tune in shelf.tunes key code_of(tune) {
          <li><Song tune={tune} place={place}/></li>
        }
      </ul>
    }
  </section>
}

// Tunes may share a title, so each also shows its sky and its length.
view Song(tune: Tune, place: Int) {
  <button
    class="plain song evening-{tune.music.sky.name}"
    aria-label={tune.title}
    aria-describedby="about-song-{place} won-song-{place}"
    aria-pressed={plan.choice == :tune(tune)}
    on.click={plan.choose(:tune(tune))}
  >
    <bdi class="title">{tune.title}</bdi>
    <small id="about-song-{place}">"{tune.music.sky.title}, {tune.music.notes.size} notes"</small>
    <Won choice={:tune(tune)} id="won-song-{place}"/>
  </button>
}
