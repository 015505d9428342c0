# The Flute Kite's Tune

A small musical game in a web page. You fly a Vietnamese flute kite over the rice fields at dusk. Each
bamboo flute sings within its own range of airspeed, so dives, climbs and turns change the chord. A
melody hangs in the sky as ribbons, and you play it by flying along them. All the sound is
synthesized in the page.

    stet run --watch    # serves it at http://127.0.0.1:8080
    stet test           # runs the tests, some of them in Chromium
    stet prove          # proves the claims
    stet release        # writes the site to site/dist

It's written in Stet, whose pages are experimental, and it has been tried only in Chromium. The sound
needs https or localhost.

The synthesizer is loaded at a visit's first sound. If that fails, the page says so in place of the mute
button, and each press that starts a sound tries again. "Hear the tune", or the last flute that was
pressed, waits up to 3 s for it. Any other pluck that comes before it is missed, and isn't played late.

## How to play

Choose an evening or a tune of your own, and fit up to five of the seven flutes. Two drones, Mother and
Father, are always on the kite. The tune is rearranged for the flutes that you fit, and needs three
that the wind can reach. There are five written evenings, and "Tonight" is made afresh each day. It
changes at the player's midnight, though a flight keeps its night until the player goes back to the
first screen.

Each note moves to the nearest flute that's fitted and in reach, or the lower of two that are as near.
If a tune with three different notes or more would then use fewer than three flutes, it's spread
instead. Counting from 0, lowest first, note i of its n different notes goes to flute i × m ÷ n of the
m that are fitted and in reach, rounded down. The count of notes and their lengths never change.

| To | Mouse | Keys | Touch |
|-|-|-|-|
| Steer | Lead the kite with the pointer | ← → or A D | Drag or tap in the sky |
| Let out or take in line | Scroll, or use the slider | ↑ ↓ or W S | Use the slider |
| Pause | The button | Escape | The button |

A held finger, or a resting mouse, leads the kite to whatever is under it as the picture pans. A lifted
finger leaves the aim at its place in the sky. ← or → takes the aim away until the pointer next moves. Of
two fingers on the sky, the last to move leads.

The keys give 80% of the rudder, so that a tap is easier to judge. The pointer and the pilot have all
of it. With Ctrl or Meta held, the wheel and the keys are the browser's, so zooming leaves the line
alone.

Diving and a longer line add airspeed. Climbing and tight turns shed it. Fly along the bright ribbon
with its flute sounding until the ring closes, which takes 1 second, or 1.6 at the end of a phrase. If
the note breaks, the ring starts over, and the ribbon waits for you. A tree holds the kite for a
moment, and a calm pocket silences it. Night ends a flight after five minutes. A pilot flies each
course before it's offered. It's laid out again, up to four times in all, if she can't finish it
cleanly or a tree or a calm is in its way. If each layout that she can fly has one in its way, the
course is still offered, and leaves out as few as it must. Among the written evenings, one of Lotus
Pond's 91 choices of flutes leaves one out, and so do two of Harvest Moon's.

Afterward you can play the flight back over a piano roll, and save it as a WAV file. Finishing a tune
lights one lantern, keeping clear of trees and calms a second, and beating the time a third. The
browser remembers your best count for each evening. "Listen first" plays the course as a pilot flies
it, and "Fly freely" has no ribbons.

The time to beat is a quarter more than the pilot's. It's on the first screen whenever there's a
course, and by the clock in any flight but a free one.

At the end of a playback the whole path is drawn, and the picture shrinks to show all of it between the
heading and the piano roll. Until then, and in a flight, a narrow screen keeps close to the kite.

On a phone on its side, or in any window that's as short, the roll and the buttons are beside the sky.
On a sideways touch screen of 568 × 280 or more, the sky is at least 200 pixels wide, everything is in
view, and nothing covers the path or the kite. There a title of over three lines scrolls. A playback that
doesn't fit a smaller window scrolls too.

Flights and fitted flutes aren't stored. "Save as WAV" is how a flight is kept, and one that isn't
saved is gone after a reload, or once you leave it. Pressing an evening, even the one that's chosen,
is how its own flutes come back. Each new "Tonight" brings its own too.

## Just the tune

A playback with a credited note has a switch, "Just the tune", which is off each time that a playback
opens. It's beside the piano roll, or on a phone beside the clock, and the space bar changes it. With it
on, the piece is only the credited notes, back to back. Each is the last 1 s before its credit, or 1.6 s
at a phrase's end, and sounds as it was flown, with its pluck at its end.

At a join the flutes before it fade into those after it over 20 ms. So one that's on both sides carries
on, and none that lies between the two airspeeds is heard.

A flute or drone that's in range on both sides of a join doesn't sink and swell again, unless that fall
was flown within the note. It stays as loud as it was until the flight catches up. If the flight won't
before the flute stops or the note ends, it comes down to the loudest that's still to come, over 0.3 s or
the time that it has left. So each note ends as loud as it was flown, and a drone that's soft all through
one note may be loud again in the next. The flute still stops when the airspeed leaves its range. Until
then it keeps its pitch, which is within an eighth of a semitone of the one flown, and Mother keeps in
tune with Xang. Otherwise their echoes and overtones would make dips of their own.

The clock, the piano roll, the slider and "Save as WAV" are the short piece's, and the file's name ends
in "-just-the-tune.wav". The heading and the lanterns are the whole flight's. The picture is the
flight's at that moment, so the kite's trail shows how it came to a note, and the path at the end is all
of the flight.

Changing the switch stops the playback and puts it at its end, as after a landing, so "Play it back"
starts from the beginning. A save that's under way keeps the piece and the name that it began with.

## Tunes of your own

**Writing.** "Write a tune" opens the editor. A tune has a title of 1 to 40 characters, once the spaces
at its ends are dropped, the sky of one of the five written evenings, and up to 32 notes, of which at
least three are different. A character is what a reader sees as one, so a letter with its accents or an
emoji counts once. Wherever a title is shown, what would rise or hang beyond its own lines is cut off, but
it's kept exactly. Any note can end a phrase. The last always does, but that end doesn't stay behind
when another note is added, unless it was marked. Picking a note plucks it, and each note that the
tune's own flutes will move is marked. A tune outside the limits isn't saved, and the editor says why.
Leaving with unsaved changes asks first.

The flutes add a note at the cursor, or change the one that's been pressed. "Insert before" opens a gap
in front of that one. In a gap, "End of phrase" and "Remove" act on the note before it. The keys are 1
to 7, ← and →, I, E and Backspace.

**Hearing.** "Hear the tune" plucks each note and shows which it is. The next comes 0.5 s later, or
0.8 s after a phrase's end. The editor plays the notes as written, and the first screen plays whatever
is chosen as it's arranged for the fitted flutes. Pressing it again, changing the tune or the flutes,
leaving the screen or hiding the tab stops it. Mute silences it.

**Keeping.** Saving puts a tune in the songbook, and chooses it. The songbook is kept in the browser,
with the last added first, and an edited tune keeps its place. Tunes may share a title, but a title and
music that are already there leave just the one that was there. It holds 50, and refuses another. The
page says so if the browser won't store a tune. Deleting asks first, and then First Breeze is chosen. If
a tune is changed or deleted in another tab while it's being edited, the edit is saved as a new tune. A
stored tune that's damaged is left out, and the next save copies what was stored to "songbook.unread".

**Flying.** A tune is chosen and flown as an evening is, but its playback has no "Next evening". For
its own flutes, rank those in its wind's reach by how often it uses them, the lower first on a tie.
Take those that it uses, five at most, and go on down the ranking if that's fewer than three. Refitting
never changes the saved tune. A long tune's time to beat can be over five minutes, and then any flight
that finishes before night falls beats it. Its WAV file is named for the words of its title.

Lanterns belong to the music, which is the sky, the written notes and the phrase ends. So they outlast
a new title, or a tune's deletion, and tunes with the same music share them. They're apart from the
evenings' lanterns, even if the music is an evening's.

**Sending.** "Copy link" gives an address that carries the whole tune, and no lanterns. The page shows
it if the browser won't copy it. Opening it chooses the tune and offers "Keep it", and only that adds it
to the songbook. The offer stays, even if something else is chosen, and keeping the tune takes it out of
the page's address. If a link's tune is cut short, can't be read or breaks the limits, the page says so
and opens as usual. The tune is in the link's query, so the site's host can see it.

## The rules that it keeps

**A flute sounds only when the air across it is within its range.**
- Proved: a flute's loudness is above zero exactly when it's on the kite and the airspeed is in its
  range, and outside that the synthesizer makes only silence for it. The synthesizer plays the flutes
  that it was last told of, at an airspeed that it smooths. After a silence, a leap in time (back, or
  forward by over 0.1 s) or a join that it's told of, it starts from the new airspeed. So it doesn't
  glide there through other flutes' ranges.
- Proved: that holds for a flute that's carried over a join of "Just the tune" too. What fades out at a
  join has only the flutes and the smoothed airspeed from just before it.
- Only tested: how quickly the smoothing follows the kite, and that a flute in range really is heard,
  at the right pitch and with no click at a leap. So is the page's part, which gives the synthesizer,
  the WAV file and the gauge the flight's flutes, airspeed and time.
- Only tested: that the synthesizer is told of each join.
- A flute may take a brief moment to die away, and the echo of the fields may outlast it. Neither may
  grow longer than this, and both are tested. The smoothing makes 63% of a change in 25 ms, so a flute
  starts and stops about that much late, or more if the airspeed ends up barely past the edge of its
  range. At a pause it fades over 75 ms. At a leap its wave comes to rest in a few milliseconds, and
  the new sound fades in over 75. At a join the earlier note's flutes fade over 20 ms. The echo of a
  click falls to a thousandth in 2.2 s or less.
- The pluck that marks a credited note is a string, which needs no wind.

**Melodies use only notes that the fitted flutes can reach in that evening's wind.**
- Proved: every note of a melody is for a fitted flute, and has a length of line and a slope at
  which the kite's steady airspeed sounds that flute, through any gust. A flute is called out of reach
  only if there's no such line and slope, short of one that's too steep to hold. A tune is arranged
  exactly when at least three fitted flutes are in reach, and then has as many notes as were written.
  A flight's wind is its melody's. If any of the four layouts passes the check below, one is chosen,
  and none that passes has more trees and calms.
- Proved: every evening's tune, on any night, and every player's tune, uses at least three different
  flutes, on any that it's arranged for. The same written note always gets the same flute, and a higher
  one never gets a lower flute. A player's tune has three flutes of its own or more, all in reach.
  Which ones those are is only tested.
- Checked each time that a course is laid out: a pilot with only the player's controls wins every
  note, and touches no tree or calm. If she can't on any of four layouts, the page offers no tune and
  asks for other flutes.
- Only tested: that the kite settles at that airspeed, that each ribbon has that slope, just which
  flute a note moves to and when a tune is spread, that the notes keep their lengths, that a layout
  leaves out only what's in its way, that the page offers the course that was checked, and that a
  course is always found. The tests try every written evening with every choice of flutes, a year of
  "Tonight" with its own flutes, and random nights with random ones. Longer runs, made once, found a
  course for every choice of flutes in reach on each night of 2027-01-08 to 2031-01-07, and for every
  tune that's spread up to 2127-01-09. Another found one for each of about 12,900 players' tunes, random
  or repetitive, on their own flutes.

**Notes are credited in order, once each, after being held long enough.**
- Proved: the credits are for the melody's first notes, in order and once each. A note is credited
  exactly when its flute has sounded, on its ribbon and without a break, for the note's length. No
  moment counts toward two notes, and flying on never takes a credit away. This is judged at steps of
  at most 20 ms. A flight counts just the time that it's given, until it's over, which takes five
  minutes if a note is left to win. Every frame that's recorded during a credited note has its flute
  sounding on its ribbon.
- Only tested: the geometry of being on a ribbon, and that the game's clock follows the real one.

Those three rules are the same code for a player's tune as for an evening's. A tune's limits are part of
its type, so one from the editor, the songbook or a link is checked against them as it comes in.

**"Just the tune" has every credited note, once and in order, and nothing from between them.**
- Proved: the short piece's timing. It has one note for each credit, in order and end to end. Each is
  the last 1 s before its credit, or 1.6 s for a long note, so every moment is from while a credited
  note was held. The place that's worked out for it in the flight's recording is within 40 ms of that
  moment, and is inside a credited note too.
- Proved: making a short piece never changes the flight. With the switch off, the piece has the flight's
  own length, notes, plucks and airspeeds, and no joins. A join doesn't stop the sound and start it again.
- Only tested: that the short piece's sound, plucks, picture, piano roll and WAV file follow that timing,
  and that the page uses the piece that the switch asks for, with the same heading and lanterns. One test
  pins the bytes of a whole flight's WAV file from before there was a switch.
- Only tested: that a flute on both sides of a join has no dip, and stops with no click. The tests hear
  each flute alone in unsteady flights, and the written evenings' repeated notes in their WAV files. A
  faint flute's level still wavers with the wind's noise and the echo, as it does in a whole flight.

**A tune comes back exactly as it was written.**
- Proved: the code that a link carries reads back as the same title, sky, notes and phrase ends, and if
  it's cut short anywhere it reads as no tune at all.
- Only tested: that the code survives being in an address, that the songbook reads back from storage,
  and that the editor opens and saves just what it shows.

**Saving, keeping or deleting a tune never loses or changes a different one.**
- Proved: saving adds its tune and takes out only the one that it was edited from, and deleting takes
  out only its tune. A songbook has 50 tunes at most, and none twice. It refuses a tune only when it's
  full and the tune would be one more, and is then unchanged.
- Only tested: that the page makes each change to what was last stored, by any tab, and shows no change
  that the browser refused. A browser has no lock for this, so if two tabs save within a few
  milliseconds, one change can be lost.

**Lanterns never show on music that didn't earn them.**
- Proved: two tunes have the same place in the journal exactly when they have the same music, and no
  tune has an evening's.
- Only tested: that the page notes a flight, and shows its lanterns, in the place for what was flown.

It's also proved that no lantern is lit unless every note was credited, that one is then withheld only
for a mishap or for missing the time, and that noting a flight never lowers a best count, or changes
another evening's. Counting the mishaps, setting the time and saving the lanterns for the right evening
are only tested, as are steering, loading the sound, the playback, "Hear the tune", the WAV file and
everything that's drawn. test/real_sound.mjs checks that the built page really sounds its flutes and
plucks in Chromium, and does so again after its sound has been suspended. test/real_offline.mjs does the
same after a connection that's cut or slow. The sound has been measured, but nobody has yet judged it by
ear. test/real_wheel.mjs turns Chromium's wheel with keys held, and test/real_gauge.mjs checks in its
pictures that the needle hides no flute's name. test/real_link.mjs has Chromium refuse to copy a link,
and opens the one that's shown. test/real_title.mjs checks in its pictures that a title draws over
nothing else.

## The code

| In site/src | |
|-|-|
| rules/ | The game as plain values and functions, with its claims. Start at flutes, melody and tally, which are the three rules. A player's tune is in tunes, draft, songbook and link, and "Just the tune" in piece |
| music/ | The synthesizer and the WAV writer, which know nothing of the browser |
| picture/ | The scene, in SVG |
| screens/ | The first screen, the editor, the flight's instruments and the playback |
| The rest | The page's state: plan, game, hands, playback, journal, speaker, desk (the editor's), shelf (the songbook's) and post (links) |

The page uses Stet's look, icons, dialog, toasts and tooltips, and the editor uses widgets/shortcuts. A
flight leaves that, since it runs a command on a press, and a flight's keys are held. The page leaves
widgets/tabs for the evenings, which are tiles that change the whole scene and have no panel of their
own. It asks before a deletion in dialog's AlertDialog, since `confirm` takes only text, and couldn't
clip a title. It leaves extra/data_table for the songbook, which is more such tiles in a fixed order, and
extra/sortable for the notes, which are inserted and removed but not dragged.
