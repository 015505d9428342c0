import unicode
import ./helpers { music_from, tune_of }

// Links that have been sent have to go on opening, and lanterns are stored under the music's code.
test "a tune's code is its title, its notes and its sky" {
  tune = tune_of("Copy", evening: :breeze, text: "Xự Xang Xê Xang | Xang Xự Hò")
  expect code_of(tune) == "Q29weQ.bcdCcbA.breeze" and tune_in("Q29weQ.bcdCcbA.breeze") == tune
  expect ["breeze", "buffalo", "lotus", "rain", "moon"].map(name => {
    tune_in("Q29weQ.efG.{name}")?.music.evening.title else "none"
  }) == ["First Breeze", "The Buffalo Path", "Lotus Pond", "Before the Rain", "Harvest Moon"]
}

test "any tune comes back from its code, which needs no escapes, and from no part of it" (
  typed: Text,
  evening: WrittenEvening,
  drawn: List<WrittenNote>,
) {
  title = unicode.trim(unicode.first_graphemes("🪁{typed}", 40))
  tune = Tune { title: Title(title), music: music_from(evening, drawn) }
  code = code_of(tune)
  expect tune_in(code) == tune
  expect code.bytes.all(c => c is 'a'..='z' | 'A'..='Z' | '0'..='9' | '-' | '_' | '.')
  for size in 0..code.size { expect tune_in(code[..size]) is none }
}

test "a code that's damaged, or whose tune breaks a limit, has no tune" {
  for title in ["", "   ", " Copy", "a".repeat(41), "\u{a0}"] {
    expect tune_in("{codec.base64_url(title)}.abC.rain") is none
  }

  for music in [
    "abaB.rain", "abc.rain", ".rain", "abhC.rain", "abC.tonight", "abC.fog", "abC.rain.", "abC",
    "{"abC".repeat(11)}.rain", "abĆ.rain",
  ] {
    expect tune_in("Q29weQ.{music}") is none
  }

  // The first isn't UTF-8, and the second isn't base64.
  expect tune_in("_w.abC.rain") is none and tune_in("Q29w!Q.abC.rain") is none
  expect tune_in("{codec.base64_url("a".repeat(40))}.{"abcD".repeat(8)}.rain") is not none
}
