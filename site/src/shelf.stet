// The songbook that's kept in this browser.
import json
import storage
import ./rules/songbook { Songbook, most_tunes }
import ./rules/tunes { Tune }

pub type Refusal = full | not_stored

pub fn Refusal.sentence(self) -> Text {
  match self {
    :full => "The songbook holds {most_tunes} tunes, and is full. Delete one to make room."
    :not_stored => "This browser wouldn’t store the tune."
  }
}

const storage_key = "songbook"

// The slot is only read. It would go on showing a change that it couldn't store, and make that
// change with the next one.
live saved = storage.slot(storage_key, Songbook(), from_text: Songbook.read)

pub live tunes = @saved.value.tunes

pub fn save(tune: Tune, edited: Tune? = none) {
  var book = newest()
  if not book.save(tune, edited: edited) { fail Refusal.full }
  store(book)
}

pub fn delete(tune: Tune) {
  var book = newest()
  book.delete(tune)
  store(book)
}

// This tab may not have heard of another's latest change.
fn newest() -> Songbook {
  Songbook.read(Storage.get(:local, storage_key) else "") else Songbook()
}

fn store(book: Songbook) {
  if not Storage.set(:local, storage_key, json.encode(book)) { fail Refusal.not_stored }
}
