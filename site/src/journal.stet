// The lanterns that have been won in this browser.
import storage
import ./plan
import ./rules/evenings { Evening }
import ./rules/flight { Flight }
import ./rules/lanterns { Journal, Lantern }

live saved = storage.slot("journal", Journal {})

// Each night's "Tonight" is a different course, with lanterns of its own.
fn page_for(evening: Evening) -> Text {
  if evening == :tonight { "tonight {plan.day}" } else { evening.name }
}

pub fn lanterns_for(evening: Evening) -> Int { @saved.value.lanterns(page_for(evening)) }

pub fn note(flown: Flight) {
  page = page_for(plan.evening)
  lit = Lantern.all.count(lantern => lantern.is_lit_by(flown, plan.to_beat_ms))
  if lit > 0 { @saved.change(it => it.note(page, lit)) }
}
