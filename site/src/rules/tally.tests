import ./flutes { Flute, Kit }
import ./melody { arrange }

// The melody is Hò, Hò and then a long Xang.
fn new_tally() -> Tally {
  Tally(arrange([[:ho, :ho, :xang]], Kit([:ho, :xu, :xang]), 500) else panic("it's playable"))
}

fn play(edit tally: Tally, flute: Flute, ms: Int, is_on_ribbon: Bool = true) {
  for _ in 0..ms / 10 { tally.listen(10, flute.sweet_spot(), is_on_ribbon) }
}

test "a short note takes one second, and a long one 1.6" {
  var tally = new_tally()
  play(edit tally, :ho, 990)
  expect tally.credits.is_empty() and tally.held_share() == 0.99
  play(edit tally, :ho, 1010)
  play(edit tally, :xang, 800)
  expect tally.held_share() == 0.5
  play(edit tally, :xang, 790)
  expect not tally.is_complete()
  play(edit tally, :xang, 5000)
  expect tally.is_complete()
  expect tally.credits.map(credit => (credit.from_ms, credit.to_ms))
    == [(0, 1000), (1000, 2000), (2000, 3600)]
}

test "a later note earns nothing before its turn" {
  var tally = new_tally()
  play(edit tally, :xang, 5000)
  expect tally.credits.is_empty() and tally.held_ms() == 0
}

test "a note starts over if it falls silent or leaves its ribbon" {
  var tally = new_tally()
  play(edit tally, :ho, 900)
  play(edit tally, :xu, 10)
  play(edit tally, :ho, 900)
  play(edit tally, :ho, 10, is_on_ribbon: false)
  play(edit tally, :ho, 900)
  expect tally.credits.is_empty() and tally.held_ms() == 900
}

test "a free flight is never complete" {
  var tally = Tally(Melody.empty(Kit([:ho]), 500))
  play(edit tally, :ho, 3000)
  expect tally.credits.is_empty() and not tally.is_complete()
}
