# Reviews

## 2027-01-08, of 5c3a1f7

I played the built site in Chromium, by mouse, keys and emulated touch.

- 49 games of random moves in all three weathers, 4,410 moves in all, were compared with a separate
  model: marks in sight, the line under the mat, red and dashed frames, ways, Fill in, Undo, Redo and
  what a hint names. Each was then solved, and its questions and guests' stars were checked against
  all 720 orders. Nothing differed.
- I also tried double clicks and taps, a held Enter, odd addresses, two tabs, Back from another page,
  damaged saves, and storage that's full or blocked. With a 4.5 MB save, a move takes 0.8 seconds.

### Bugs

**1. On a phone, a tap on a visitor's card can erase every mark, or be lost.**

- Input: on a 390 by 844 touch screen with no save, open shower-1. Tap Goose, Turn and G2. Take the
  pencil, and Fill in the Postie and the Horse. Give the Aunt, the Yeti and the Wizard a Can't on F2.
  The mat has 24 marks, and the words under it take three lines. Tap the Horse's card, 3 pixels above
  its bottom edge.
- Right answer: the Horse is chosen and no mark changes, since only his card was touched. That's what
  happens when the words take two lines.
- What it did: the panel jumped up under the finger, and the tap pressed Erase marks. All 24 marks
  were erased, in the save too, and the Wizard stayed chosen. Undo brings them back, but not after a
  reload. The bottom 5 pixels of the card do this.
- From 6 to 16 pixels up, which is most of the words "2 ways", the tap does nothing. The next stroke
  then marks the Wizard in place of the Horse. Both faults show at 375 and 360 pixels wide too.

**2. A double click on "Shake it out" stamps a print on the mat that it has just cleared.** This is
minor, since Undo or Lift takes the print off.

- Input: in a 1920 by 1080 or 1920 by 950 window, open drizzle-1. Stamp the Goose on D3 (1 turn).
  Press Start over, and double-click the middle of "Shake it out".
- Right answer: a bare mat and "0 of 6 placed", as after one click. The dialog says that it clears the
  prints, and a double click on Hint, Show me or an answer counts once.
- What it did: it said "1 of 6 placed", and saved a Goose on G3, which was under the button. It
  doesn't happen at the smaller sizes that I tried, from 1536 by 730 down.

### For the owner to decide

README.md names each of these. I tried them, and each could hurt a player.

- **Erase marks also takes the marks that are out of sight.** Lifting a stamped visitor afterward
  brings none of theirs back. How to play does say so.
- **A hint can cost a star and be hard to follow.** In shower-10, repeat Fill in for all six until
  nothing changes, and take a hint. It says to pencil in the others, and that the gold squares then
  leave the Goose "only one way to stand". The Goose's card says "9 ways". Four of the first ten
  Showers disagree like that, since a hint reasons further than Fill in does.
- **A move can be dropped without a word.** A tab that was made to miss another's move dropped its
  own next one. Two tabs that were made to save in the same millisecond lost one of the moves in 20
  tries of 20, though they were in different cases. One player is unlikely to manage that.
- **A save that's cut short by one character loses every case.** The page says so and keeps the text,
  but a player has no way to get the cases back from it.
- **Damage that still reads as a case goes unnoticed.** With `hinted_sheet` misspelled, a hint that
  was paid for vanishes. With `answered` changed from 0 to 9, the questions are skipped.

## 2027-01-08, second review, of 224d6e4

I played the built site in Chromium, looking where the review above didn't. Touch was emulated, and
not tried on a real phone. The code hasn't changed since that review, so its two bugs still stand.

- I tried scrolled pages in windows from 320 to 1536 pixels wide, slow taps and unsteady clicks, keys
  and a second mouse button during a drag, keys under a dialog, leaving a case during its replay,
  dark mode, forced colors, and a restart of the browser's graphics.
- Cases 2 to 999 of each weather were opened in the browser. The slowest took 0.54 seconds.
- `stet test --js site/src/rules/cases.tests` passes, so as JavaScript, too, all 2,997 cases are the
  published ones and can be played through. I found no fault in the rules.

### Bugs

**1. After the browser's graphics restart, the game can't be played until a reload.** A browser does
that by itself, as after a fault in a graphics driver. I forced it, and don't know how often players
will meet it. No progress is lost.

- Input: start Chromium with its canvases on the GPU. Without one, use `--enable-gpu
  --use-angle=swiftshader --enable-unsafe-swiftshader --ignore-gpu-blocklist
  --enable-gpu-rasterization`. In a 1280 by 800 window, open shower-1 and stamp the Wizard on B2.
  Send the DevTools command `Browser.crashGpuProcess`, and wait until the mat's canvas has had
  `contextlost` and `contextrestored`. Choose the Horse, and press his color where F2 is now drawn,
  at (332, 257).
- Right answer: the mat and the soles are drawn as before, since the browser has given the canvases
  back. The Horse lands on the square that's seen under the pointer.
- What it did: the mat and all six soles went blank, with no message. At the next move, the clues and
  prints came back at half size in the top left quarter, with no grid or lettering. The press on F2
  stamped and saved the Horse on C1. The cards stayed blank, so no unplaced sole's shape showed on
  them. Next case was just as broken. A reload mended it.

**2. On a narrow phone, a slow tap on a card stamps a print, though the finger never moved.**

- Input: on a 360 by 800 touch screen with no save, open shower-1. Tap Pencil, Yeti and Fill in, which
  writes 7 marks. With the page scrolled to its end, rest a finger for 0.3 seconds on the Yeti's card,
  10 pixels below its top edge, and lift it.
- Right answer: no print, and the 7 marks still in sight. README.md has a sole stamped by pressing the
  mat or by dragging it from its card, and the player did neither.
- What it did: the page jumped down 145 pixels, which put the mat under the finger. It stamped and
  saved a wrong Yeti on C4, which puts his marks out of sight. Undo or Lift takes the print off.
- The top 14 pixels of the card do this, also at 360 by 640, 360 by 740 and 320 by 568. From 375 to
  412 pixels wide, the page jumps 71 to 94 pixels, and nothing is stamped. This isn't the first bug of
  the review above: it needs no third line of words under the mat.

**3. On a phone, a double tap on "More visitors" stamps a print in the next case.** This is minor, and
is like the double click on "Shake it out" above.

- Input: on a 390 by 844 touch screen, solve shower-1. Scroll down 200 pixels to read the reviews, and
  double-tap "More visitors".
- Right answer: shower-2 with a bare mat, as after one tap, or after a double tap with no scrolling.
- What it did: shower-2 opened with "1 of 6 placed", and a Postie saved on F3. Scrolling 120 or 300
  pixels does it too, as do screens 360 and 412 pixels wide.

### For the owner to decide

- **A slow tap on any card swaps the pencil for the stamp.** Resting for 0.26 seconds is enough, and
  so is a mouse that slips 5 pixels in a click. The sweep that was meant to mark A1 and A2 then stamps
  the Horse on B2. README.md says that dragging a sole switches to the stamp, but these don't feel
  like drags.
- **On a short phone, the mat's words are off the screen when they matter.** At 390 by 664, scrolling
  to Hint hides them. A hint about a wrong print rings no square, so it costs a star and shows nothing
  new on the mat. The reason for a missed question is hidden too, until the player scrolls up.
- **A screen reader can't follow a hint.** The mat says that the arrow keys read its squares, but no
  words say which are gold. In shower-1 the hint rings C2, whose line gives only its clue.
- **Undo keeps only the last 1,000 moves,** which README.md doesn't say. After 1,005 it couldn't take
  off the first print. Few players will make so many in one case.
