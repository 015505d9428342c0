// "Tonight", and what midnight does to the plan.
import test_tabs { BrowserTab, css, role, wait }
import ./helpers { Silent, chosen, fit, fitted, land, open_game, open_with, status }
import ./rules/helpers as samples { tune_of }
import ./speaker { Loudspeaker }

with test_tabs, Loudspeaker = Silent {}

// A test's clock starts on 2027-03-01.
fn open_tonight(day_of_march: Int) -> BrowserTab {
  tab = open_game()
  tab.hide()
  wait(24h * (day_of_march - 1))
  tab.show()
  tab.click("Tonight")
  tab
}

// The pilot's last note comes 2.4 s before her flight ends, and the time to beat is a quarter more.
test "on 2027-03-14, tonight can be finished on Hò, Xang and Ú, and has a time that can be missed" {
  set_time_limit(2m)
  tab = open_tonight(14)
  fit(tab, [:ho, :xang, :u])
  tab.click("Listen first")
  expect tab.texts(role(:timer)) == ["0:00 / 0:57"]
  tab.type("Position", "56000")
  expect tab.count(css(".star")) == 12
  tab.click("Fly it yourself")
  land(tab)
  expect tab.texts(css(".lanterns li"))[2] == "Not lit: Under 1:09"
}

// On this night the first layout is given up, and the next one moves the second ribbon.
test "the player is given the course that the pilot flew" {
  tab = open_tonight(24)
  fit(tab, [:xu, :xang, :cong])
  tab.click("Listen first")
  shown = tab.attribute(css(".next .lane"), "d") else panic("there's no second ribbon")
  tab.click("Fly it yourself")
  expect tab.attribute(css(".next .lane"), "d") == shown
}

test "tonight's tune is another one tomorrow" {
  tab = open_game()
  tab.click("Tonight")
  first = status(tab)

  // A test's clock starts on 2027-03-01, which is 20,878 days after 1970 began.
  tab.store(:local, "journal", `{"best":{"tonight 20878":3}}`)
  expect tab.name_of(css("#won-tonight")) == "3 of 3 lanterns"
  tab.click("Tonight")
  expect status(tab) == first
  tab.hide()
  wait(24h)
  tab.show()
  tab.click("Tonight")
  expect status(tab) != first and tab.name_of(css("#won-tonight")) == "0 of 3 lanterns"
}

test "a page that's left open overnight offers the new night's tune" {
  tab = open_game()
  tab.click("Tonight")
  tab.hide()
  wait(24h)
  tab.show()
  wait(1s)
  expect status(tab) == ["The tune: Xự Xê Xang Xự Xê Xang Xê Ú Xự Xê Xự Hò"]
}

fn plan_shown(tab: BrowserTab) -> (List<Text>, Text) {
  (
    tab.texts(css(".evening small, .flute small")) + fitted(tab) + status(tab),
    tab.name_of(css("#won-tonight")),
  )
}

// A test's clock starts at 09:00, and this leaves two seconds of the day.
fn open_before_midnight() -> BrowserTab {
  tab = open_game()
  tab.hide()
  wait(15h - 2s)
  tab.show()
  tab
}

test "wherever midnight is spent, the first screen is then as a new visitor sees it" {
  set_time_limit(3m)
  (tab, evening) = (open_before_midnight(), each("Tonight", "First Breeze"))
  tab.store(:local, "journal", `{"best":{"tonight 20878":3}}`)
  tab.click(evening)
  away: Text? = each(none, "Listen first", "Fly the tune")
  if away is some(name) { tab.click(name) }
  wait(4s)
  if away is not none {
    tab.click("Pause")
    tab.click("Choose an evening")
  }

  visitor = open_game()
  visitor.click(evening)
  expect plan_shown(tab) == plan_shown(visitor) and plan_shown(tab).1 == "0 of 3 lanterns"
}

test "midnight leaves the flutes that were fitted for a written evening" {
  tab = open_before_midnight()
  tab.click("Hò")
  wait(4s)
  expect fitted(tab) == ["Xự", "Xang", "Xê"] and tab.texts(css(".evening small"))[5] == "6.7 m/s"
}

test "a flight that runs past midnight starts over on the same course" {
  tab = open_before_midnight()
  tab.click("Tonight")
  tab.click("Fly the tune")
  wait(4s)
  tab.click("Pause")
  tab.click("Start over")
  expect tab.texts(css(".ribbon")) == ["Xang", "Xự", "Xê"]
}

test "midnight leaves a tune chosen, with the flutes that were fitted for it" {
  tab = open_with([tune_of("Mine")])
  tab.click("Mine")
  tab.click("Cống")
  tab.hide()
  wait(24h)
  tab.show()
  wait(1s)
  expect chosen(tab) == ["Mine"] and fitted(tab) == ["Hò", "Xự", "Xang", "Cống"]
}
