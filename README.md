# The Flute Kite's Tune

This is a small musical game in a web page. You fly a Vietnamese flute kite over the rice fields at
dusk. Each of its bamboo flutes sings within its own range of airspeed, so dives, climbs and turns change
the chord. A melody hangs in the sky as ribbons, and you play it by flying along them. Afterward you can
hear your flight as a piece of music, and you can write tunes of your own and send them to friends. All
the sound is synthesized in the page.

## Fly a first tune

The game is written in Stet, whose pages are experimental, and it has been tried only in Chromium. Run
this in the project's folder, and then open <http://127.0.0.1:8080>.

    stet run --watch

1. The first screen opens with First Breeze chosen, which is a tune of seven notes. Press "Listen first"
   to watch a pilot fly it, and then press "Fly it yourself".
2. Lead the kite with the pointer, along the dots to the bright ribbon, which is marked Xự.
3. Fly along the ribbon with its flute sounding, until the ring around the kite closes. The note is won,
   and the next ribbon brightens. If the note breaks, the ring starts over, and the ribbon waits for you.
4. After the fourth note the page says "Take in line to 50 m." Move the slider to its mark, and fly on.
5. When the seventh note has rung, the kite lands. Press "Play it back" to hear your flight, or "Save as
   WAV" to keep it.

Diving and a longer line add airspeed, and so raise the note. Climbing and tight turns shed it. Keep clear
of trees, which hold the kite for a moment, and of calm pockets, which silence it.

| To | Mouse | Keys | Touch |
|-|-|-|-|
| Steer | Lead the kite with the pointer | ← → or A D | Drag or tap in the sky |
| Let out or take in line | Scroll, or use the slider | ↑ ↓ or W S | Use the slider |
| Pause | The button | Escape | The button |

A link can carry a tune that a player wrote. This one opens "Steps", which is Hò Xự Xang Xự Hò under Lotus
Pond's sky: <http://127.0.0.1:8080/?tune=U3RlcHM.abCbA.lotus>. Press "Fly the tune" to fly it, or "Keep it"
to put it in your songbook. To make one of your own, press "Write a tune".

## The rules that must always hold

What's proved holds for every input, and what's only tested holds for the cases that the tests try. The
first three rules are the same code for a player's tune as for an evening's.

### A flute sounds only when the air across it is within its range

- It's proved that a flute's loudness is above zero exactly when it's on the kite and the airspeed is in
  its range. Outside that range the synthesizer makes only silence for it, even if it's carried over a
  [join](#joins).
- It's proved that the synthesizer plays the flutes that it was last told of, at an airspeed that it
  smooths. After a silence, a leap in time or a join that it's told of, it starts from the new airspeed,
  so it doesn't glide there through other flutes' ranges. A leap is any step back, or one forward of over
  0.1 s, and no frame of the screen is counted as longer than that.
- It's proved that what fades out at a join has only the flutes and the smoothed airspeed from just
  before it.
- It's only tested how quickly the smoothing follows the kite, and that a flute in range really is heard,
  at the right pitch and with no click at a leap. It's also only tested that the page gives the
  synthesizer, the WAV file and the gauge the flight's flutes, airspeed and time, and tells the
  synthesizer of each join.

A flute may take a brief moment to die away, and the echo of the fields may outlast it. Neither may grow
longer than the times here and under [Joins](#joins), which are tested. The smoothing makes 63% of a
change in 25 ms, so a flute starts and stops about that much late, or more if the airspeed ends up barely
past the edge of its range. At a pause it fades over 75 ms. At a leap its wave comes to rest in a few
milliseconds, and the new sound fades in over 75. The echo of a click falls to a thousandth in 2.2 s or
less. The pluck that marks a credited note is a string, which needs no wind.

### Melodies use only notes that the fitted flutes can reach in that evening's wind

- It's proved that every note of a melody is for a fitted flute, and has a length of line and a slope at
  which the kite's steady airspeed sounds that flute, through any gust. A flute is called out of reach
  only if there's no such line and slope, short of one that's too steep to hold. A flight's wind is its
  melody's.
- It's proved that a tune is arranged exactly when at least three fitted flutes are in reach. It then has
  as many notes as were written, and uses at least three different flutes, whether it's an evening's, on
  any night, or a player's. The same written note always gets the same flute, and a higher one never gets
  a lower flute. A player's tune has three flutes of its own or more, all in reach.
- It's checked, each time that a course is laid out, that a pilot with only the player's controls wins
  every note and touches no tree or calm. It's proved that if any of the [four layouts](#the-course) passes
  that check then one is chosen, and that none that passes has more trees and calms.
- It's only tested that the kite settles at that airspeed, that each ribbon has that slope, and that the
  notes keep their lengths. So is just which flute a note moves to, when a tune is spread, and which
  flutes are a tune's own.
- It's only tested that a layout leaves out only what's in its way, that the page offers the course that
  was checked, and that a course is always found. The tests try every written evening with every choice of
  flutes, a year of "Tonight" with its own flutes, and random nights and tunes with random flutes.

### Notes are credited in order, once each, after being held long enough

- It's proved that the credits are for the melody's first notes, in order and once each. A note is
  credited exactly when its flute has sounded, on its ribbon and without a break, for the note's length.
  This is judged at steps of at most 20 ms. No moment counts toward two notes, and flying on never takes a
  credit away.
- It's proved that a flight counts just the time that it's given, until it's over, which takes five
  minutes if a note is left to win. Every frame that's recorded during a credited note has its flute
  sounding on its ribbon.
- The geometry of being on a ribbon is only tested, and so is that the game's clock follows the real one.

### "Just the tune" has every credited note, once and in order, and nothing from between them

- It's proved that this short piece has one note for each credit, in order and end to end. Each is the
  last 1 s before its credit, or 1.6 s at a phrase's end, so every moment is from while a credited note was
  held. The place that's worked out for a moment in the flight's recording is within 40 ms of it, and is
  inside a credited note too.
- It's proved that making a short piece never changes the flight. With the switch off, the piece has the
  flight's own length, notes, plucks and airspeeds, and no joins. A join doesn't stop the sound and start
  it again.
- It's only tested that the short piece's sound, plucks, picture, piano roll and WAV file follow that
  timing, and that the page uses the piece that the switch asks for, with the same heading and lanterns.
  Tests pin the bytes of one whole flight's WAV file, and of three short pieces'.
- It's only tested that a flute on both sides of a join has no dip, and stops with no click. The tests
  hear each flute alone in unsteady flights, and the written evenings' repeated notes in their WAV files.

### A tune comes back exactly as it was written

- It's proved that the code that a link carries reads back as the same title, sky, notes and phrase ends,
  and that if it's cut short anywhere it reads as no tune at all.
- A tune's limits are part of its type, so one from the editor, the songbook or a link is checked against
  them as it comes in.
- It's only tested that the code survives being in an address, that the songbook reads back from storage,
  and that the editor opens and saves just what it shows.

### Saving, keeping or deleting a tune never loses or changes a different one

- It's proved that saving adds its tune and takes out only the one that it was edited from, and that
  deleting takes out only its tune. A songbook has 50 tunes at most, and none twice. It refuses a tune only
  when it's full and the tune would be one more, and is then unchanged.
- It's only tested that the page makes each change to what was last stored, by any tab, and shows no
  change that the browser refused. A browser has no lock for this, so if two tabs save within a few
  milliseconds, one change can be lost.

### Lanterns never show on music that didn't earn them

- It's proved that two tunes have the same place in the journal of lanterns exactly when they have the
  same music, and that no tune has an evening's.
- It's proved that no lantern is lit unless every note was credited, and that one is then withheld only
  for a mishap or for missing the time. Noting a flight never lowers a best count, or changes another
  evening's.
- Counting the mishaps and setting the time are only tested. So is that the page notes a flight, and
  shows its lanterns, in the place for what was flown.

Steering, loading the sound, the playback, "Hear the tune", the WAV file and everything that's drawn are
only tested. The sound has been measured, but nobody has yet judged it by ear.

## The finer rules

### Evenings and flutes

There are five written evenings, and "Tonight" is made afresh each day. It changes at the player's
midnight, though a flight keeps its night until the player goes back to the first screen.

Up to five of the seven flutes can be fitted, and two drones, Mother and Father, are always on the kite.
Fitted flutes aren't stored. Pressing an evening, even the one that's chosen, brings its own flutes back,
and each new "Tonight" brings its own too.

The tune is rearranged for the flutes that are fitted and in the wind's reach. Each note moves to the
nearest of them, or to the lower of two that are as near. If a tune with three different notes or more
would then use fewer than three flutes, it's spread over them instead. Counting from 0, lowest first, note
i of its n different notes then goes to flute i × m ÷ n of those m flutes, rounded down. The count of notes
and their lengths never change.

### The course

A pilot flies each course before it's offered. It's laid out again, up to four times in all, if she can't
finish it cleanly or a tree or a calm is in its way. If she can't finish any of the four, the page offers
no tune and asks for other flutes. If each layout that she can fly has a tree or a calm in its way, the
course is still offered, and leaves out as few as it must. Among the written evenings, one of Lotus Pond's
91 choices of flutes leaves one out, and so do two of Harvest Moon's.

"Listen first" plays the course as she flies it. She also flies it behind the first screen, unless the
browser asks for reduced motion. "Fly freely" has no ribbons.

### Flying

A note has to be held for 1 s, or for 1.6 s at the end of a phrase. Night ends a flight after five
minutes. A flight pauses when its window loses the focus or its tab is hidden.

A held finger, or a resting mouse, leads the kite to whatever is under it as the picture pans. Of two
fingers on the sky, the last to move leads. A lifted finger leaves the aim at its place in the sky. The aim
goes when a mouse leaves the sky, and ←, → or a pause takes it away until the pointer next moves.

The keys give 80% of the rudder, so that a tap is easier to judge. The pointer and the pilot have all of
it. With Ctrl or Meta held, the wheel and the keys are the browser's, so zooming leaves the line alone.
With Alt held, the keys are the browser's too.

### Lanterns

Finishing a tune lights one lantern, keeping clear of trees and calms lights a second, and beating the
time lights a third. The browser remembers the best count for each evening.

The time to beat is a quarter more than the pilot's. It's on the first screen whenever there's a course,
and by the clock in any flight but a free one. A long tune's can be over five minutes, and then any flight
that finishes before night falls beats it.

The lanterns of a player's tune belong to its music, which is the sky, the written notes and the phrase
ends. So they outlast a new title, or the tune's deletion, and tunes with the same music share them.
They're apart from the evenings' lanterns, even if the music is an evening's.

### The playback

A flight is played back over a piano roll. Flights aren't stored, so one that isn't saved as a WAV file is
gone after a reload, or once the player leaves it. A finished evening's playback offers "Next evening",
but Tonight's doesn't, and nor does that of a player's tune. The WAV file of a player's tune is named for
the words of its title.

At the end of a playback the whole path is drawn, and the picture shrinks to show all of it between the
heading and the piano roll. Until then, and in a flight, a narrow screen keeps close to the kite.

On a phone on its side, or in any window that's as short, the roll and the buttons are beside the sky. On
a sideways touch screen of 568 × 280 or more, the sky is at least 200 pixels wide, everything is in view,
and nothing covers the path or the kite. There a title of over three lines scrolls. A playback that
doesn't fit a smaller window scrolls too.

### Just the tune

A playback with a credited note has a switch, "Just the tune", which is off each time that a playback
opens. It's beside the piano roll, or on a phone beside the clock, and the space bar changes it. With it
on, the piece is only the credited notes, back to back. Each sounds as it was flown, with its pluck at its
end.

The clock, the piano roll, the slider and "Save as WAV" are then the short piece's, and the file's name
ends in "-just-the-tune.wav". The heading and the lanterns are the whole flight's. The picture is the
flight's at that moment, so the kite's trail shows how it came to a note, and the path at the end is all
of the flight.

Changing the switch stops the playback and puts it at its end, as after a landing, so "Play it back"
starts from the beginning. A save that's under way keeps the piece and the name that it began with.

### Joins

A join is where one note of a short piece runs into the next. The flutes before it fade into those after
it over 20 ms, so none that lies between the two airspeeds is heard.

A flute or drone that's in range on both sides of a join is carried over it. It doesn't sink and swell
again, unless that fall was flown within the note, but stays as loud as it was until the flight catches
up. If the flight won't before the flute stops or the note ends, the flute comes down to the loudest
that's still to come, over 0.3 s or the time that it has left. So each note ends as loud as it was flown,
and a drone that's soft all through one note may be loud again in the next.

A carried flute still stops when the airspeed leaves its range. Until then it keeps its pitch, which is
within an eighth of a semitone of the one flown, and Mother keeps in tune with Xang. Otherwise their echoes
and overtones would make dips of their own. A faint flute's level still wavers with the wind's noise and
the echo, as it does in a whole flight.

### Writing a tune

A tune has a title, the sky of one of the five written evenings, and up to 32 notes, of which at least
three are different. A new one begins under the sky of whatever is chosen, or under First Breeze's if
that's Tonight. A tune outside the limits isn't saved, and the editor says why. Leaving with unsaved
changes asks first.

A title has 1 to 40 characters, once the spaces at its ends are dropped. A character is what a reader sees
as one, so a letter with its accents or an emoji counts once. Wherever a title is shown, what would rise
or hang beyond its own lines is cut off, but the title is kept exactly.

The flutes add a note at the cursor, or change the one that's been pressed, and picking a note plucks it.
"Insert before" opens a gap in front of the pressed note. In a gap, "End of phrase" and "Remove" act on the
note before it. Any note can end a phrase. The last always does, but that end doesn't stay behind when
another note is added, unless it was marked. The keys are 1 to 7, ← and →, I, E and Backspace, and Enter in
the title saves the tune.

A tune is chosen and flown as an evening is, and refitting never changes the saved tune. To find its own
flutes, rank those in its wind's reach by how often it uses them, the lower first on a tie. Take those
that it uses, five at most, and go on down the ranking if that's fewer than three. The editor marks each
note that those flutes will move.

### Hearing a tune

"Hear the tune" plucks each note and shows which it is. The next comes 0.5 s later, or 0.8 s after a
phrase's end. The editor plays the notes as written, and the first screen plays whatever is chosen as it's
arranged for the fitted flutes. Pressing it again, changing the tune or the flutes, leaving the screen or
hiding the tab stops it. Mute silences it.

### The songbook

Saving puts a tune in the songbook, and chooses it. The songbook is kept in the browser, with the last
added first, and an edited tune keeps its place. Tunes may share a title, but a title and music that are
already there leave just the one that was there. Deleting asks first, and then First Breeze is chosen.

A full songbook refuses a new tune only at "Save", once it has been written. Leaving the editor to make
room throws the new tune away, so delete one first, or do so in another tab.

The page says so if the browser won't store a tune. If a tune is changed or deleted in another tab while
it's being edited, the edit is saved as a new tune. A stored tune that's damaged is left out, and the next
save copies what was stored to "songbook.unread".

### Links

"Copy link" gives an address that carries the whole tune, and no lanterns. The page shows the address if
the browser won't copy it. The tune is in the link's query, so the site's host can see it.

Opening a link chooses its tune and offers "Keep it", and only that adds it to the songbook. The offer
stays, even if something else is chosen, and keeping the tune takes it out of the page's address. If a
link's tune is cut short, can't be read or breaks the limits, the page says so and opens as usual.

### Loading the sound

The sound needs https or localhost. The synthesizer is loaded at a visit's first sound. If that fails, the
page says so in place of the mute button, and each press that starts a sound tries again. "Hear the tune",
or the last flute that was pressed, waits up to 3 s for it. Any other pluck that comes before it is
missed, and isn't played late.

## A map of the code

    stet test              # runs the tests, some of them in Chromium
    stet test --scripts    # runs the scripts in test/ too
    stet prove             # proves the claims
    stet release           # writes the site to site/dist

| In site/src | What it has |
|-|-|
| rules/ | This is the game as plain values and functions, with its claims. Start at flutes, melody and tally, which are the first three rules. A player's tune is in tunes, draft, songbook and link, and "Just the tune" is in piece. |
| music/ | The synthesizer and the WAV writer know nothing of the browser. All that happens at a join is in join. |
| picture/ | These views draw the scene, in SVG. |
| screens/ | These are the first screen (home), the editor, a flight (cockpit), the playback (encore) and their parts. Show any title that a player wrote through tune_title. |
| The rest | The page's state is in plan (what's chosen), game (the flight), hands (the keys and the pointer), playback, journal (the lanterns), speaker and web_audio (the sound), desk (the editor), shelf (the songbook) and post (links). |

A view's styles are in the .css file beside it. What several screens share, such as the tile and the
panel, is in site/style.css.

A module's tests are in the .tests file beside it, and shared helpers are in the helpers.tests files.
Two files span several modules: layout.tests asks whether each screen fits its window, and saving.tests
tries "Save as WAV". The scripts drive the built page in Chromium, for what a page test can't do.

| In test/ | What it checks |
|-|-|
| real_sound.mjs | The page really sounds its flutes and plucks, and does so again after its sound has been suspended. |
| real_offline.mjs, real_slow.mjs | The sound comes after a connection that's cut or slow, and no missed pluck is played late. |
| real_wheel.mjs | The wheel leaves the line alone while Ctrl or Meta is held. |
| real_blur.mjs | A flight pauses when its window loses the focus. |
| real_gauge.mjs | The needle hides no flute's name. |
| real_link.mjs | A link that the browser won't copy is shown, and opens its tune. |
| real_title.mjs | A title draws over nothing else. |

The page uses Stet's look, icons, dialog, toasts and tooltips, and the editor uses widgets/shortcuts. It
leaves these parts of Stet:

- A flight leaves widgets/shortcuts, which runs a command on a press, since a flight's keys are held.
- The evenings leave widgets/tabs, since they're tiles that change the whole scene and have no panel of
  their own.
- The songbook leaves extra/data_table, since it's more such tiles in a fixed order.
- The notes leave extra/sortable, since they're inserted and removed but not dragged.
- The question before a deletion is an AlertDialog, since `confirm` takes only text and couldn't clip a
  title.
