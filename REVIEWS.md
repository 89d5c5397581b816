# Reviews

## 2027-01-08, of 8ed46db

Two bugs were found, and both lose a half-played ring when it's open in two tabs. None was found in
the rules, or in play in one tab. Nest 1 is `?ring=rrrrrrbbbb&penguins=2`, and each case begins with
nothing saved.

### Bug 1: Hint in an older tab saves its board over later moves

1. In tab A, open nest 1, and move marker 1 before pebble 2.
2. In tab B, open nest 1. Move marker 2 before pebble 6, pin it, and give the arc after marker 1 to
   Pip. Close tab B.
3. In tab A, press Hint, make no move, and reload.

**The right answer** is tab B's board: marker 2 pinned before pebble 6, and an arc with Pip.
README.md says "If two tabs play the same ring, the last move is the one that's kept", and a hint
isn't a move there ("a find, a move or a hint"). Without the Hint, the reload does give that board.

**The page** opens tab A's old board, with marker 2 unpinned before pebble 4 and no arc given. Tab
B's cuts, pins and owners are gone, with no warning and nothing to undo. Nest 12 does the same.

### Bug 2: Start over at an old truce erases another tab's half-played ring

1. In tab A, settle nest 1: move marker 1 before pebble 9, and give its arc to Pip and the other to
   Mabel. Leave the tab open.
2. In tab B, open nest 1, which begins a new try. Move marker 2 before pebble 6, pin it, and give
   the arc after marker 1 to Pip.
3. In tab A, press Start over, and make no move. Reload either tab.

**The right answer** is tab B's board, since it has the last move. README.md says that Start over is
a move only on an unsettled ring, and that "opening a ring, or beginning it again, is not". Without
the Start over, the reload does give that board.

**The page** opens nest 1 at its start, with no pin and no arc given, no warning and nothing to
undo.

### For the owner to decide

Each of these was seen, and none breaks a rule as it's written.

- **A browser that's killed loses a star that it has shown.** README.md admits this. Killed 3
  seconds after "★ No hints" on nest 1, it came back with no nest settled. Is that acceptable, given
  "No listed ring, and no earned star, is ever lost" in the ticket for Explore?
- **Two truces at one instant lose a star.** README.md admits this too. With nests 1 and 2 settled
  in two tabs in the same millisecond, one of them was lost in 10 tries of 10. It took a script, so a
  player is unlikely to meet it.
- **A tab that's still running the page from before pins takes out saved pins.** A move there on
  `rrbb` dropped the pin on nest 1. README.md doesn't mention it.
- **A tablet has to scroll to reach the buttons.** At 768 by 1024, on
  `?ring=rrbbygkrrbbygkrrbbygkrrbbygk&penguins=4`, Pin and Hint are below the screen. Only phones are
  promised to fit.
- **Alt+Left on a marker moves it,** where many browsers would go back.

### What was tried

All of it was on the built page in Chromium, with mouse, touch and key events.

- About 3,700 random steps on 112 random rings of up to 24 pebbles: drags, arrows, pins, Undo, Redo,
  reloads, Start over and 733 hints. A separate brute-force solver and model agreed on every
  allowance, grade, hint, truce and star. The only difference was that a tap is ignored if it comes
  within a moment of a tap on the glowing gap in the same place.
- A search for harder rings. `brbrbbbrbbgbbgrbbgbrgbrbrbrb` for four has 107,376 solutions, against
  the 57,936 that README.md had as the most. It and the other worst rings opened in at most 1.3
  seconds, and a hint took under 0.3.
- Twelve finds of each of the nine choices. All had the flock and grade, none repeated another, and
  the slowest took 0.6 seconds. Six changes in the builder were all undone.
- Double presses of Pin, Next nest, Another nest and Find a nest, Back in the middle of a drag, a
  page restored by Back after another tab's hint, full storage, and a dozen odd or refused links.
- Ten phone sizes from 320 by 568 to 932 by 430, with Pin offered over a hint and at a truce. All
  was in sight, and the ring stayed put.

No real phone, screen reader or other browser was tried, and nobody listened to the sounds.

## 2027-01-08, of f26d2c7

This review looked where the one above didn't. It found one small bug, which loses nothing that's
saved. The code hasn't changed since that review, so its two bugs are still open.

### Bug 3: after a reload, Back opens a nest that the player never left

1. With nothing saved, open the page's plain address, with no `?ring=`. It shows nest 1.
2. Settle it: move marker 1 before pebble 9, and give its arc to Pip and the other to Mabel.
3. In Nests, press "Find a nest". Reload, and then press the browser's Back.

**The right answer** is nest 1. The ticket for Explore (7b18991) says "Back returns to the ring I
left." It does return there without the reload, or if nest 1 was opened by its link.

**The page** opens nest 2, which the player has never seen. With "Next nest" in place of the find,
Back goes from nest 2 to nest 2, and so seems to do nothing.

### For the owner to decide

Each of these was seen, and none plainly breaks a rule.

- **At the plain address, a reload can swap the nest in mid-play.** Settle nest 1 there with a hint,
  press Start over to try for the star, make a move, and reload. Nest 2 opens, with no word of why.
  Undo in place of Start over does the same. Nest 1's board is kept, and comes back from Nests.
- **Choosing the nest that's on the table doesn't begin it again.** Settle nest 1 with a hint, and
  press nest 1 in Nests. The truce stays, and so does the hint. README.md says that a ring is begun
  again "when it's opened after being left settled". Should this count as opening it?
- **On a phone, a notice covers the advice and all the buttons.** A bad link's does so for 10 seconds,
  either way up. If the browser blocks storage, "Your changes couldn't be saved" does so at 375 by
  667 until it's dismissed, and makes the page scroll. README.md says that the whole game is in sight.
- **Explore gives up long before it runs out.** For Gentle rings for four, it first said "No new nest
  found" after 101 finds, and had said so five times by 120. README.md says that it knows of 432.
  Pressing again can find one, but the notice says to try another flock or grade.
- **Space doesn't press the egg,** though it presses an arc. Enter on the egg works.

### What was tried

All of it was on the built page in Chromium, and nothing but the above went wrong.

- What's drawn, against what's said: 591 random drags, hints, undos and Backs, with 35 visits to the
  builder for a random ring. Each marker stood at its gap, and the tallies, shortages and truce
  agreed with the arc that's drawn under each pebble.
- A press on every pebble, arc's tag, marker and gap of four rings, from 4 to 30 pebbles, with markers
  side by side. It was done with a mouse, and with a finger at both phone sizes.
- A second finger, a canceled touch, turning the phone and five keys, each in the middle of a drag.
  Also a right-button drag, a drop outside the window, quick taps, and double presses of Redo, Close
  and "Play this ring" at three speeds.
- H and Ctrl+Z behind each dialog, and with the focus lost in the builder. Neither reached the game.
- A tab that was frozen, or away at another page, while a second played other rings and changed the
  builder's. It caught up, and overwrote nothing.
- Blocked storage, where the page says so, and keeps stars, hints and boards for that visit.
- A search for the rings that take the most steps to solve, where the last review looked for the most
  solutions. The four that it turned up opened in at most 1.2 seconds. With the processor slowed six
  times, six finds of each choice all succeeded, in under 0.7 seconds.
- Serving from a folder, links with punctuation or tracking added, dark mode, forced colors, and
  twelve window sizes from 620 by 501 to 1920 by 950. Some of the small ones scroll, but no button
  or penguin is cut off at the side.

Again, no real phone, screen reader or other browser was tried, and nobody listened to the sounds.
