// The songbook that's kept in this browser.
import storage
import ./rules/songbook { Songbook }

live saved = storage.slot("songbook", Songbook(), from_text: Songbook.read, shows_notice: false)

pub live tunes = @saved.value.tunes
