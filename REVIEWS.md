# Reviews

## 2027-01-08, of 5c3a1f7

I played the built site in Chromium, by mouse, keys and emulated touch.

- 49 games of random moves in all three weathers, 4,410 moves in all, were compared with a separate
  model: marks in sight, the line under the mat, red and dashed frames, ways, Fill in, Undo, Redo and
  what a hint names. Each was then solved, and its questions and guests' stars were checked against
  all 720 orders. Nothing differed.
- I also tried double clicks and taps, a held Enter, odd addresses, two tabs, Back from another page,
  damaged saves, and storage that's full or blocked. With a 4.5 MB save, a move takes 0.8 seconds.

### Bugs

**1. On a phone, a tap on a visitor's card can erase every mark, or be lost.**

- Input: on a 390 by 844 touch screen with no save, open shower-1. Tap Goose, Turn and G2. Take the
  pencil, and Fill in the Postie and the Horse. Give the Aunt, the Yeti and the Wizard a Can't on F2.
  The mat has 24 marks, and the words under it take three lines. Tap the Horse's card, 3 pixels above
  its bottom edge.
- Right answer: the Horse is chosen and no mark changes, since only his card was touched. That's what
  happens when the words take two lines.
- What it did: the panel jumped up under the finger, and the tap pressed Erase marks. All 24 marks
  were erased, in the save too, and the Wizard stayed chosen. Undo brings them back, but not after a
  reload. The bottom 5 pixels of the card do this.
- From 6 to 16 pixels up, which is most of the words "2 ways", the tap does nothing. The next stroke
  then marks the Wizard in place of the Horse. Both faults show at 375 and 360 pixels wide too.

**2. A double click on "Shake it out" stamps a print on the mat that it has just cleared.** This is
minor, since Undo or Lift takes the print off.

- Input: in a 1920 by 1080 or 1920 by 950 window, open drizzle-1. Stamp the Goose on D3 (1 turn).
  Press Start over, and double-click the middle of "Shake it out".
- Right answer: a bare mat and "0 of 6 placed", as after one click. The dialog says that it clears the
  prints, and a double click on Hint, Show me or an answer counts once.
- What it did: it said "1 of 6 placed", and saved a Goose on G3, which was under the button. It
  doesn't happen at the smaller sizes that I tried, from 1536 by 730 down.

### For the owner to decide

README.md names each of these. I tried them, and each could hurt a player.

- **Erase marks also takes the marks that are out of sight.** Lifting a stamped visitor afterward
  brings none of theirs back. How to play does say so.
- **A hint can cost a star and be hard to follow.** In shower-10, repeat Fill in for all six until
  nothing changes, and take a hint. It says to pencil in the others, and that the gold squares then
  leave the Goose "only one way to stand". The Goose's card says "9 ways". Four of the first ten
  Showers disagree like that, since a hint reasons further than Fill in does.
- **A move can be dropped without a word.** A tab that was made to miss another's move dropped its
  own next one. Two tabs that were made to save in the same millisecond lost one of the moves in 20
  tries of 20, though they were in different cases. One player is unlikely to manage that.
- **A save that's cut short by one character loses every case.** The page says so and keeps the text,
  but a player has no way to get the cases back from it.
- **Damage that still reads as a case goes unnoticed.** With `hinted_sheet` misspelled, a hint that
  was paid for vanishes. With `answered` changed from 0 to 9, the questions are skipped.
