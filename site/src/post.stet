// Tunes that go out as links, and the one that came in by the page's address.
import browser
import router
import ./game
import ./plan
import ./rules/link { code_of, tune_in }
import ./rules/tunes { Tune }
import ./shelf

// The tune that the page was opened with, until it's kept.
pub var offered: Tune? = none
pub var is_link_unreadable = false

// The tune is in the query, so another link loads the page afresh, and can't arrive in a flight.
pub fn link_to(tune: Tune) -> Text { "{window.origin}/?tune={code_of(tune)}" }

task open_link {
  code = router.query("tune") else return
  @offered = tune_in(code)
  if @offered is some(tune) { return plan.choose(:tune(tune)) }
  @is_link_unreadable = true
  await until game.screen != :home
  @is_link_unreadable = false
}

// The address loses the tune, or a reload would offer it again, even after it had been edited.
pub fn keep(tune: Tune) {
  shelf.save(tune)
  if plan.choice != :tune(tune) { plan.choose(:tune(tune)) }
  @offered = none
  router.replace("/")
}
