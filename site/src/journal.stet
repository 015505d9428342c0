// The lanterns that have been won in this browser.
import storage
import ./plan
import ./rules/choice { Choice }
import ./rules/flight { Flight }
import ./rules/lanterns { Journal, Lantern }

live saved = storage.slot("journal", Journal {})

pub fn lanterns_for(choice: Choice) -> Int { @saved.value.lanterns(choice.journal_page(plan.day)) }

pub fn note(flown: Flight) {
  page = plan.choice.journal_page(plan.day)
  lit = Lantern.all.count(lantern => lantern.is_lit_by(flown, plan.to_beat_ms))
  if lit > 0 { @saved.change(it => it.note(page, lit)) }
}
