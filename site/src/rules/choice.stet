// What's chosen to be flown: an evening, or a tune that a player wrote.
import ./evenings { Evening, Setting }
import ./link { music_code }
import ./tunes { Tune }

pub type Choice = evening(Evening) | tune(Tune)

// The evening whose sky it's flown under.
pub fn Choice.flown_under(self) -> Evening {
  match self {
    :evening(evening) => evening
    :tune(tune) => tune.music.evening
  }
}

pub fn Choice.setting(self, day: Int) -> Setting {
  match self {
    :evening(evening) => evening.setting(day)
    :tune(tune) => tune.music.setting()
  }
}

// Where the journal has its lanterns. Each night's "Tonight" is a different course, with lanterns
// of its own, and a tune's belong to its music.
pub fn Choice.journal_page(self, day: Int) -> Text {
  match self {
    :evening(:tonight) => "tonight {day}"
    :evening(evening) => evening.name
    :tune(tune) => "music {music_code(tune.music)}"
  }
}

// Lanterns are shared by tunes that have the same music, and by nothing else.
pub proof fn lanterns_belong_to_the_music(tune: Tune, other: Choice, day: Int, other_day: Int) {
  claim (Choice.tune(tune).journal_page(day) == other.journal_page(other_day))
    == (other is :tune(twin) and twin.music == tune.music)
}
