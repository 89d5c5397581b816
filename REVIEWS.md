# Reviews

## 2027-01-08, of 8ed46db

Two bugs were found, and both lose a half-played ring when it's open in two tabs. None was found in
the rules, or in play in one tab. Nest 1 is `?ring=rrrrrrbbbb&penguins=2`, and each case begins with
nothing saved.

### Bug 1: Hint in an older tab saves its board over later moves

1. In tab A, open nest 1, and move marker 1 before pebble 2.
2. In tab B, open nest 1. Move marker 2 before pebble 6, pin it, and give the arc after marker 1 to
   Pip. Close tab B.
3. In tab A, press Hint, make no move, and reload.

**The right answer** is tab B's board: marker 2 pinned before pebble 6, and an arc with Pip.
README.md says "If two tabs play the same ring, the last move is the one that's kept", and a hint
isn't a move there ("a find, a move or a hint"). Without the Hint, the reload does give that board.

**The page** opens tab A's old board, with marker 2 unpinned before pebble 4 and no arc given. Tab
B's cuts, pins and owners are gone, with no warning and nothing to undo. Nest 12 does the same.

### Bug 2: Start over at an old truce erases another tab's half-played ring

1. In tab A, settle nest 1: move marker 1 before pebble 9, and give its arc to Pip and the other to
   Mabel. Leave the tab open.
2. In tab B, open nest 1, which begins a new try. Move marker 2 before pebble 6, pin it, and give
   the arc after marker 1 to Pip.
3. In tab A, press Start over, and make no move. Reload either tab.

**The right answer** is tab B's board, since it has the last move. README.md says that Start over is
a move only on an unsettled ring, and that "opening a ring, or beginning it again, is not". Without
the Start over, the reload does give that board.

**The page** opens nest 1 at its start, with no pin and no arc given, no warning and nothing to
undo.

### For the owner to decide

Each of these was seen, and none breaks a rule as it's written.

- **A browser that's killed loses a star that it has shown.** README.md admits this. Killed 3
  seconds after "★ No hints" on nest 1, it came back with no nest settled. Is that acceptable, given
  "No listed ring, and no earned star, is ever lost" in the ticket for Explore?
- **Two truces at one instant lose a star.** README.md admits this too. With nests 1 and 2 settled
  in two tabs in the same millisecond, one of them was lost in 10 tries of 10. It took a script, so a
  player is unlikely to meet it.
- **A tab that's still running the page from before pins takes out saved pins.** A move there on
  `rrbb` dropped the pin on nest 1. README.md doesn't mention it.
- **A tablet has to scroll to reach the buttons.** At 768 by 1024, on
  `?ring=rrbbygkrrbbygkrrbbygkrrbbygk&penguins=4`, Pin and Hint are below the screen. Only phones are
  promised to fit.
- **Alt+Left on a marker moves it,** where many browsers would go back.

### What was tried

All of it was on the built page in Chromium, with mouse, touch and key events.

- About 3,700 random steps on 112 random rings of up to 24 pebbles: drags, arrows, pins, Undo, Redo,
  reloads, Start over and 733 hints. A separate brute-force solver and model agreed on every
  allowance, grade, hint, truce and star. The only difference was that a tap is ignored if it comes
  within a moment of a tap on the glowing gap in the same place.
- A search for harder rings. `brbrbbbrbbgbbgrbbgbrgbrbrbrb` for four has 107,376 solutions, against
  the 57,936 that README.md had as the most. It and the other worst rings opened in at most 1.3
  seconds, and a hint took under 0.3.
- Twelve finds of each of the nine choices. All had the flock and grade, none repeated another, and
  the slowest took 0.6 seconds. Six changes in the builder were all undone.
- Double presses of Pin, Next nest, Another nest and Find a nest, Back in the middle of a drag, a
  page restored by Back after another tab's hint, full storage, and a dozen odd or refused links.
- Ten phone sizes from 320 by 568 to 932 by 430, with Pin offered over a hint and at a truce. All
  was in sight, and the ring stayed put.

No real phone, screen reader or other browser was tried, and nobody listened to the sounds.
