import test_tabs { BrowserTab, css, role, wait }
import ../helpers {
  Silent, chord_heard, kite_at, land, number_in, open_game, points_of, slider_end, take_off,
}
import ../rules/flutes { Flute }
import ../speaker { Loudspeaker }

with test_tabs, Loudspeaker = Silent {}

// From rest the airspeed closes on 4.95 m/s with a lag of 0.24 s. So it reaches Mother's 2.6 after
// 0.18 s and Hò's 3.95 after 0.38 s, and each shows from the next frame.
test "the roll shows when each flute sounded" {
  tab = take_off()
  wait(3150ms)
  land(tab)
  expect tab.texts(css("h1")) == ["You landed after 0 of 7 notes"]
  expect tab.texts(css(".roll .name")) == ["Xê", "Xang", "Xự", "Hò", "Mother", "Father"]
  expect tab.count(css(".span")) == 2 and tab.count(css(".credit")) == 0
  expect number_in(tab, ".flute-mother .span", "x") == 200
    and number_in(tab, ".flute-ho .span", "x") == 400
  expect tab.texts(role(:timer)) == ["0:03 / 0:03"]
  expect tab.attribute(css(".lane.flute-ho"), "viewBox") == "0 0 3150 10"
  expect tab.count(css(".whole-path .flute-ho")) == 1 and tab.count(css(".whole-path path")) == 2
  tab.type("Position", "1800")
  expect (tab.attribute(css(".playhead"), "style") else "").contains("left: 57.14")
}

// The start and the length of each of the roll's blocks for a flute, as in "0+1000".
fn blocks(tab: BrowserTab, flute: Flute, kind: Str) -> List<Text> {
  List.filled_by(tab.count(css(".flute-{flute.name} .{kind}")), index => {
    block = css(".lane.flute-{flute.name} > :nth-child({index + 1} of .{kind})")
    "{tab.attribute(block, "x") else ""}+{tab.attribute(block, "width") else ""}"
  })
}

test "the roll has the notes end to end, and the slider goes to each one's ribbon" {
  tab = open_game()
  for name in ["Listen first", "Just the tune"] { tab.click(name) }
  expect tab.attribute(css(".lane.flute-ho"), "viewBox") == "0 0 8200 10"
  expect [Flute.ho, :xu, :xang, :xe].map(flute => blocks(tab, flute, "credit").join(" "))
    == ["6600+1600", "0+1000 5600+1000", "1000+1000 3000+1600 4600+1000", "2000+1000"]
  expect blocks(tab, :father, "span") == ["2000+1000"] and slider_end(tab) == "8200"

  tab.type("Position", "2400")
  ends = points_of(tab, ".due .lane")
  expect tab.count(css(".star")) == 2 and tab.texts(css(".due .tag")) == ["Xê"]
  expect kite_at(tab).distance_to_segment(ends[0], ends[1]) <= 50.0
  expect tab.count(css(".pipe.sounding.flute-xe")) == 1
    and tab.texts(role(:timer)) == ["0:02 / 0:08"]
  tab.click("Play it back")
  expect chord_heard() == [:xe, :mother, :father]
}
