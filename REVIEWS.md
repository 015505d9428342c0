# Reviews

The four bugs below have since been fixed. So have the still finger, the bunched plucks and the playback
in small windows, which were left to the owner.

## 2027-01-09, of 501719e

Two bugs, both dips in the sound of "Just the tune". No lost data, wrong credit or panic was found.
Levels below are the height of a flute's own pitch, in both ears together, over 60 ms. They were
measured, and not judged by ear.

### Bugs

The right answer for both is the ticket's: "The notes run into each other like one long breath", and "A
drone or flute that sounds on both sides of a join carries on through it, without a dip."

**1. A repeated note sinks to half its level just after its join, and swells again.**
- Input: choose First Breeze and "Listen first", turn on "Just the tune", and play it or save it. This
  is the ticket's case 1. Listen to Xang | Xang, which joins at 4.6 s.
- What it did: in flute-kite-breeze-just-the-tune.wav, Xang is 0.28 at the join, **0.14 at 4.9 s**, and
  back at 0.28 by 5.3 s. That's 6 dB, in the melody's own flute. The page's real output in Chromium
  does the same, from about 0.30 to 0.15.
- It isn't only that join. Harvest Moon on Xự, Líu and Ú has Xự go 0.31, 0.14, 0.28 after 7.6 s, and
  0.29, 0.16, 0.28 after 12.2 s. On Xang, Xê and Líu it has Xang go 0.30, 0.11, 0.28 after 16.8 s.
- The 0.3 s glide in README.md makes the dip later and shallower, but it's still there. The test "in
  First Breeze, Xang carries on from one phrase into the next" passes all the same.

**2. A flute on both sides of a join drops at once, if it stops later in the next note.**
- Input: fly First Breeze so that Xự is loud as the first note is won. Begin the second note, Xang, at
  about 7.4 m/s, where Xự is just sounding, slow to 6.8 m/s, and speed up past 7.45 m/s before it's won.
  Then save the short piece.
- What it did: Xự is 0.30 before the join at 1.0 s, **0.07 just 40 ms after it**, and 0.25 half a second
  later. That's 12 dB, and Xự was in its range throughout.
- This was seen in the WAV writer's output, for flights by the pilot with her aim moved up to 25 units
  each way at random every 0.4 s, like an unsteady hand. 12 of 300 such flights had a drop like it, of
  a flute or of Mother. Her clean flights had none.
- README.md carries over only a flute that "sounds all through the next note", but the ticket has no
  such exception.

### For the owner to decide

- A full songbook refuses a tune only at "Save", once it's written. The editor says "Delete one to make
  room", but the only way to the songbook in that tab is to leave, which throws the new tune away.
- At 667 × 375, after a finished evening, the playback's buttons wrap and the piano roll covers the lowest
  part of the sky, ribbons included, until the playback ends.

### What was tried

- **The built page in Chromium:** most of the ticket's cases 1, 2, 5, 6 and 7, with flights steered by
  the pointer; changing the switch and the evening during a save; a flight landed at once; the real sound
  with the processor slowed 4 and 8 times; a tune of 32 long notes at eight sizes of screen; links and
  file names for titles in Vietnamese, Hindi, Tamil, Telugu and emoji, and with a path, a newline or only
  an invisible character; a 51st tune; and saving an edit after its tune was deleted from storage and
  another was damaged.
- **The rules, from throwaway tests:** the WAV file around every join of the five evenings and one
  "Tonight", on every choice of flutes, and of 20 tunes with repeated notes; and 1,781 random tunes of 32
  notes on random flutes, which all had a course.
- **The claims:** in a copy, a short piece was made to sound the wrong moments of its flight, mark no
  joins, and fade far too slowly from the wrong flute. All 137 claims were still proved, so README.md
  should call those parts only tested.
- **Not tried:** other browsers, a real phone, and two tabs saving in the same few milliseconds.

## 2027-01-09, a second look, of f916cc3

This looked where the first review didn't: a bad connection, touch, short windows, the editor's input and
the longest flights. It found two more bugs, and no lost data, wrong credit or panic. The code hasn't
changed, so the two dips above are still open.

### Bugs

**1. A moment without a connection silences the page until it's reloaded, and the browser gets the blame.**
- Input: open the page and let it load. Cut the connection, press "Fly the tune" or "Hear the tune" as
  the first sound of the visit, and bring the connection back 1 s later. Then fly, or play a flight back.
- The right answer: the flutes sound once the connection is back, by the next flight or playback at the
  latest. Sound is what SPEC.md asks for, and README.md's only condition is https or localhost. "Save as
  WAV" does recover from the same cut: it says "Try again", and the next press works.
- What it did: "Start over", "Listen first" and "Play it back" were all silent, the last over 30 s later.
  In place of the mute button it said "This browser can’t play the flutes here", which isn't so: after a
  reload the same tab played them. Nothing suggests a reload, and one throws away an unsaved flight.

**2. On a phone held sideways, the whole path shrinks to a speck, or to nothing.**
- Input: finish First Breeze, and look at the end of its playback on a touch screen of 800 × 280. That's
  about what a phone of 360 × 800 leaves on its side, under the browser's bars.
- The right answer: the path can be seen. README.md has "At the end of a playback the whole path is drawn,
  and the picture shrinks to show all of it", and the ticket has "shows the whole path at the end".
- What it did: the path was **6 × 3 pixels**, on a black screen. At 640 × 280 it was 15 × 8. After the
  ticket's "Steps" at 640 × 280 there was **no picture at all**, and the last button ran off the bottom.
  For comparison, First Breeze's path is 76 × 44 at 667 × 331, and 202 × 119 at 844 × 390.

### For the owner to decide

- A finger that's held still doesn't keep leading the kite while the picture pans. At 390 × 844, hold one
  at (330, 330) in a free flight. The aim slides out from under it, and from 5 s on the kite circles about
  140 pixels to its left. If the finger trembles by one pixel, the kite flies on to the edge of the sky.
- On a slow connection, the first plucks wait and then sound together. With the sound's script 2 s late,
  "Hear the tune" was silent for 2 s, and then began at over twice its usual peak.
- On a phone, the second tap of a double tap on "Fly the tune" lands on the line's slider. At 390 × 844,
  First Breeze then has 35 m of line in place of 90.
- At 427 × 267, which is 1280 × 800 zoomed to 300%, the playback's "Fly again" and "Choose an evening" are
  out of view on a touch screen, and it doesn't scroll. At 568 × 320 the mute button lies over "Under 0:35".

### What was tried

- **The released page in Chromium, by mouse, keys and emulated touch:** a connection that's cut or slow;
  double presses on eleven buttons at three sizes; each screen at twelve sizes; one finger steering while
  another works the line; the flight's keys after a click on the sky, the gauge, mute and the slider; a
  Vietnamese title through an input method; the editor's keys on a number pad, with capitals and under its
  question; Back after another tab has saved, and back into a flight; storage that's blocked; links with
  other text on the end; the short piece's slider by keys and while it plays, and the switch changed ten
  times; and the WAV file of a five-minute flight, which was 29 MB and took 6 s.
- **The rules, from throwaway tests:** a search through 2,000 tunes for one too slow to fly by nightfall,
  where the slowest took the pilot 3:38; 600 randomly steered flights, in which no tree held the kite for
  over 4 s; and 180 flights with frames of 0 to 100 ms, landed just after a credit. At every millisecond
  of their short pieces, the kite was on the note's ribbon and in its flute's range.
- **Not tried:** other browsers, a real phone, and listening by ear.
