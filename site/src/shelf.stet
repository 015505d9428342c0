// The songbook that's kept in this browser.
import json
import storage
import ./rules/songbook { Songbook, most_tunes }
import ./rules/tunes { Tune }

pub type Refusal = full | not_stored

pub fn Refusal.sentence(self) -> Text {
  match self {
    :full => "The songbook holds {most_tunes} tunes, and is full. Delete one to make room."
    :not_stored => "This browser wouldn’t store the tune."
  }
}

const storage_key = "songbook"

// The slot is only read. It would go on showing a change that it couldn't store, and make that
// change with the next one.
live saved = storage.slot(storage_key, Songbook(), from_text: Songbook.read)

pub live tunes = @saved.value.tunes

pub fn save(tune: Tune, edited: Tune? = none) {
  var book = newest()
  if not book.save(tune, edited: edited) { fail Refusal.full }
  store(book)
}

pub fn delete(tune: Tune) {
  var book = newest()
  book.delete(tune)
  store(book)
}

// This tab may not have heard of another's latest change.
fn newest() -> Songbook {
  Songbook.read(Storage.get(:local, storage_key) else "") else Songbook()
}

// Stored text that can't all be read is set aside first, as a slot does, so that it can be mended.
fn store(book: Songbook) {
  if Storage.get(:local, storage_key) is some(text) and json.try_decode<Songbook>(text) is none {
    set_or_fail("{storage_key}.unread", text)
  }

  set_or_fail(storage_key, json.encode(book))
}

fn set_or_fail(name: Str, text: Str) {
  if not Storage.set(:local, name, text) { fail Refusal.not_stored }
}
