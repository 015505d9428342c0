// The songbook on the first screen, and above it any tune that came by a link.
import icons { Icon }
import widgets/dialog
import widgets/toasts
import ../desk
import ../plan
import ../post
import ../rules/link { code_of }
import ../rules/songbook { most_tunes }
import ../rules/tunes { Tune }
import ../shelf
import ./lantern { Won }
import ./tune_title { TuneTitle }

fn is_chosen(tune: Tune) -> Bool { plan.choice is :tune(chosen) and chosen == tune }

pub view Songs() {
  // The question outlasts the tune's row, which another tab may take away.
  var to_delete: Tune? = none

  task show_the_chosen {
    restart on plan.choice

    is_offered = post.offered is some(tune) and is_chosen(tune)
    Window.scroll_into_view(if is_offered { "offer" } else { "chosen-song" })
  }

  if post.offered is some(tune) { <Offer tune={tune}/> }
  <section aria-label="Songbook">
    <div class="heading">
      <h2>"Your songbook " <small>"{shelf.tunes.size} of {most_tunes}"</small></h2>
      <button id="write" class="small" on.click={desk.open(none)}>
        <Icon name={icons.pencil}/>"Write a tune"
      </button>
    </div>
    if not shelf.tunes.is_empty() {
      <ul class="songs">
        for place, tune in shelf.tunes key code_of(tune) {
          <li id={if is_chosen(tune) { "chosen-song" }}>
            <Song tune={tune} name="song-{place}"/>
            if is_chosen(tune) { <Actions tune={tune} on.delete={@to_delete = tune}/> }
          </li>
        }
      </ul>
    }
  </section>
  if @to_delete is some(tune) {
    <DeleteQuestion tune={tune} on.close={@to_delete = none}/>
  }
}

view Offer(tune: Tune) {
  fn keep() {
    post.keep(tune) catch reason { return toasts.show(reason.sentence(), kind: :error) }
    Window.focus("fly")
  }

  <section id="offer" aria-label="Sent to you">
    <h2>"Sent to you"</h2>
    <Song tune={tune} name="offer"/>
    <div class="actions">
      <button class="small" on.click={keep()}><Icon name={icons.book_plus}/>"Keep it"</button>
      if not shelf.tunes.has(tune) { <CopyLink tune={tune}/> }
    </div>
  </section>
}

// Tunes may share a title, so each also shows its sky and its length.
view Song(tune: Tune, name: HtmlName) {
  <button
    class="plain tile song evening-{tune.music.evening.name}"
    aria-label={tune.title}
    aria-describedby="about-{name} won-{name}"
    aria-pressed={is_chosen(tune)}
    on.click={plan.choose(:tune(tune))}
  >
    <TuneTitle tune={tune} class="title"/>
    <small id="about-{name}">"{tune.music.evening.title}, {tune.music.notes.size} notes"</small>
    <Won choice={:tune(tune)} id="won-{name}"/>
  </button>
}

view Actions(tune: Tune, on.delete) {
  <div class="actions">
    <button class="small" on.click={desk.open(copy tune)}><Icon name={icons.pencil}/>"Edit"</button>
    <CopyLink tune={tune}/>
    <button class="small" on.click={on.delete()}><Icon name={icons.trash_2}/>"Delete"</button>
  </div>
}

view CopyLink(tune: Tune) {
  var uncopied: Text? = none

  action copy_link() {
    skip if running

    address = post.link_to(tune)
    if await Clipboard.write(address) {
      toasts.show("The link is copied.", kind: :success)
    } else {
      @uncopied = address
    }
  }

  <button class="small" on.click={copy_link()}><Icon name={icons.link}/>"Copy link"</button>
  if @uncopied is some(address) {
    <dialog.Dialog aria-label="Link" on.close={@uncopied = none}>
      <div class="stack">
        <p>"This browser wouldn’t copy the link, so here it is."</p>
        <textarea class="address" aria-label="The tune’s link" readonly value={address}></textarea>
        <button on.click={@uncopied = none}>"Close"</button>
      </div>
    </dialog.Dialog>
  }
}

// dialog.confirm takes only text, and so couldn't fence the title.
view DeleteQuestion(tune: Tune, on.close) {
  fn delete() {
    on.close()
    shelf.delete(tune) catch _ {
      return toasts.show("This browser wouldn’t change the songbook.", kind: :error)
    }

    plan.choose(:evening(:breeze))
    Window.focus("write")
  }

  <dialog.AlertDialog aria-labelledby="delete-question" on.close={on.close()}>
    <h2 id="delete-question">
      "Delete " <TuneTitle tune={tune} is_quoted={true} ending="?"/>
    </h2>
    <div class="answers">
      <button autofocus on.click={on.close()}>"Cancel"</button>
      <button class="danger" on.click={delete()}>"Delete it"</button>
    </div>
  </dialog.AlertDialog>
}
