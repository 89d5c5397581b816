# The Penguins' Pebble Truce

This is a puzzle on a web page. Tired of robbing each other, the penguins agree to divide one nest's
rim. You cut the ring of pebbles in very few places, and hand out the arcs so that every penguin
gets the same number of each color. It's known as necklace splitting.

It's written in Stet, whose pages are experimental. To play, run the first of these commands, and
open the address that it prints.

    stet run --watch    # serves the page
    stet prove          # proves the claims
    stet test           # runs the tests, which need Node and Chromium
    stet release        # writes the site to site/dist

## A first game

1. Open the page. On a first visit it shows "Nest 1: First Thaw", and says "Share every color
   equally among 2 penguins with 2 cuts". Clockwise from the top, the ring has six red pebbles and
   then four blue. Pip says "Squawk! I’m short 3 red and 2 blue."
2. Tap marker 1, at the top. The advice under the nest says "Choose a gap for marker 1." Tap the dot
   in the middle of the blue pebbles, and the marker goes there.
3. Tap the arc that runs over the top. The advice says "Give this arc to a penguin, or to the egg to
   leave it in the nest." Tap Pip, who says "That’s just my share!"
4. Tap the other arc, and then Mabel. The egg hatches, and the advice says "Truce! Everyone has
   3 red and 2 blue. ★ No hints".

## What's proved, tested and measured

### Proved

These hold for the functions in site/src/rules, on every ring that the page takes and every way to
place the markers and give out the arcs. The *allowance* is the number of cuts that the player gets,
and a *solution* is a fair division with just that many.

- **Every pebble goes to exactly one penguin.** It lies in exactly one arc, and goes to that arc's
  owner. A division is judged fair exactly when nothing is left in the nest and all the penguins
  have the same number of each color, which is also exactly when all are content.
- **The pebbles stay in order.** Moving a marker, giving an arc or pinning never changes the ring or
  the number of markers.
- **A marker only disturbs its own two arcs,** by the rules below for slides and hops. A pinned one
  stays put until it's unpinned, and pins make no other difference to the board.
- **The allowance is enough, and no more.** Every puzzle has a solution, and no fair division has
  fewer cuts. A ring is refused exactly when it takes over 8. The search misses no solution. That
  its answers are fair is checked on every call, and only those that pass are kept.
- **Every puzzle can be started,** with its markers in gaps of their own, its arcs in the nest and
  nothing pinned.
- **A hint belongs to the nearest solution.** There's a hint exactly when the division isn't fair.
  It never moves a pinned marker, and says to unpin one exactly when no solution keeps all the pins.
  If the cuts already work, it only gives out arcs. Otherwise, if one slide of an unpinned marker
  would make a truce, the hint makes one. Of the moves toward its solution, it picks one that leaves
  the most arcs with the right penguins, though a hop may still take an arc from its owner.
- **The hints lead to a truce,** in at most two for each cut and one for each pin that comes out.
- **Only a new try forgives a hint.** Nothing but a hint makes one count, and forgiving it takes a
  truce and then a new try, which straight after a truce is enough. A truce earns the star exactly
  when its try had no hint, and the better of two standings never loses a star or a truce.
- **Your nests loses no ring and no star.** Each ring that's been saved is listed once, with the
  best standing that's saved for it, and the latest is first.
- **A grade is exact.** It counts each placing that works once, against all that there are.
- **A found ring is what was asked for, and new.** Explore's rules are checked on every shuffle,
  against the twelve and the rings that the search is given. It's the check that's proved.
- **The builder keeps a ring shareable.** More and Fewer change one share by one, and keep the other
  colors in order. They're refused only if the ring would be overfull or empty, or there's none to
  take. A swap or a shuffle keeps the pebbles. A new flock keeps the shares unless they don't fit,
  and never loses a color.
- **A bad link is refused for its first fault,** once its pebbles and its number have been read. Any
  other link gives just its own ring.
- **The rules never panic or overflow,** so long as they're given a marker, an arc or a gap that
  exists, which is checked on every call. In nests.stet, a bad nest stops the build instead.

Outside rules/, the compiler checks that only the code for a move calls the two functions that
replace and erase a saved board. Nothing else there is proved.

### Only tested

- **The page tells the rules what the player did, and shows and saves their answers.** Random games
  are compared with plain models, for the board with its pins, Undo and Redo, for the star and Your
  nests in two tabs, and for Back and Forward. Examples cover what else it draws and says, its
  gestures, links, grades and noises, and opening old saves.
- **A ring comes back with the board of its last move.** Two tabs are left in each pair of three
  states, and the older one then does everything but move.
- **The game and its notices fit a phone.** Crowded and random rings are played to a truce at two
  sizes, and notices are measured at nine, in Chromium's fonts.
- **Explore finds rings.** Each of its nine choices gives 30 varied ones, and no new ring is
  mistaken for a repeat.
- **The finer choices are right.** Those are which of two equally good moves a hint picks, which gap
  a drag or an arrow finds, and which shares shrink for a larger flock. Hints move each marker and
  give each arc at most once, and none of the twelve starts with its markers in place.
- **The search agrees with plainer ones,** in case a claim says the wrong thing. It's compared on
  rings of up to 12 pebbles, on the twelve, and on 150 rings of the largest size.

### Only measured

Solving and hinting are proved to end, but not to be quick, and no test times them. These were
measured by hand, in Chromium on a desktop.

- The ring with the most solutions known, over 107,000, is `brbrbbbrbbgbbgrbbgbrgbrbrbrb` for four.
  It takes about a second to open, and under 0.2 seconds for a hint.
- A find took under 0.2 seconds in 30 tries of each choice, and giving up took 1.7.
- Nests opens in half a second with 200 rings of the largest size.

Blocked storage, and the size of a phone's words off the ring, were also only checked by hand.

### Known limits

- It has only been tried in Chromium, and with no real phone or screen reader. Nothing checks how
  the noises sound.
- Alt+Left moves a focused marker, where many browsers would go back.
- Space doesn't press the egg, though Enter does.
- The twelve's standings share one saved key, so two truces within a few milliseconds can lose one.
  A browser that's killed can lose its last minute of saves.
- Explore may give up while rings remain, and can be asked again. Gentle rings for four are the
  scarcest, and it knows of 432.

## The rules

### Markers, arcs and pins

- Slide the markers round the ring, and drag each arc to a penguin, who squawks about what it's
  short of. The egg takes an arc back. It hatches at a *truce*, when the division is fair, and the
  ring is then *settled*.
- In place of a drag, tap a piece and then its destination. With a keyboard, the arrows move a
  marker, and a penguin's initial gives it an arc.
- A marker that lands in one of its own two arcs has slid, and no arc changes owner. That's so
  whichever way it went, even over the only other marker.
- If it lands anywhere else, it has hopped, and the two arcs that it parted go to whoever had the
  longer. In a tie, they go to the owner of the one behind it, which is counterclockwise. If the
  winning arc is in the nest, both stay there.
- To pin or unpin any marker, tap it and press Pin or Unpin, or press P while it has the focus. That
  changes no cut and no arc's owner, and costs no star. A pinned marker has a square head and stays
  in its gap, while others move and hop over it as usual.
- While a pinned marker is held, no gaps are offered. The advice says that it's pinned, in place of
  any hint or truce, until it's let go.
- Start over takes all the pins out, and a link carries none.

### Hints, tries and the star

- Hint shows one marker to move or, once the cuts will work, one arc to hand over. It heads for the
  nearest solution, which keeps the most of your pins, then of your cuts, and then of the arcs'
  owners. If no solution keeps all the pins, the hints first take out as few as will do: "Hint: no
  truce keeps all your pins. Unpin marker 2."
- A *move* is moving a marker, giving an arc, pinning, unpinning, Undo, Redo, or Start over on an
  unsettled ring. Nothing else is one.
- A new *try* begins when Start over is pressed on a settled ring, or when a ring is opened after
  being left settled. It's at the start, with no pins, no hint and nothing to undo or redo. Undo
  after a truce goes on with the same try, after a reload too. Pressing the nest that's already on
  the table doesn't open it again, so a truce stays.
- On any ring, a truce earns the star just if its try had no hint of any kind. The advice then ends
  with "★ No hints", and the ring keeps that star for good.
- A hint *counts* against its own ring, in every tab, from the moment it's shown until a later truce
  is followed by a new try. Nothing else forgives it. A try has a hint if it shows one, makes a move
  while one counts, or resumes a board that one counted against. It keeps that hint even if another
  tab begins a new try. A hint on an unplayed ring counts against its start, so a tab that's opened
  while it counts shares it.
- Pinning or unpinning on a settled ring isn't another truce. A hint that another tab has shown
  since is neither forgiven by it nor held against this try.

### What's saved

- A half-played ring comes back with the board and pins of its last move, in whichever tab that was,
  and with nothing to undo. Only a move changes that board. So a new try shows the start in its own
  tab, while another tab's board stays saved, with its hint, until the next move.
- The browser also remembers each ring's standing, whether the sound is on, Explore's choice and the
  one ring that you're building.

### Nests, grades and Explore

- Nests has twelve rings, and shows each as in dispute, settled or starred.
- A *placing* is a set of gaps, as many as the allowance, and it works if its arcs can be given out
  fairly. A ring is Gentle if at least 1 placing in 250 works, else Tricky if at least 1 in 5,000
  does, and else Fierce. Nests and the builder show that grade, and a ring outside the twelve is
  titled by it.
- Explore, at the top of Nests, finds a ring for the flock and grade that you choose. It has at
  least 12 pebbles and 2 colors, and its markers don't start in a placing that works. It never
  repeats one of the twelve or of Your nests for the same flock, even turned, flipped or recolored.
  If none is found in 1.5 seconds or 2,000 shuffles, the page says so, and nothing changes.
- At a truce on nest 12 or outside the twelve, "Another nest" finds one with that ring's flock and
  grade, and leaves Explore's choice alone.
- Your nests lists your rings outside the twelve, and is the same in every tab. A find, a move or a
  hint lists its ring and puts it first, and no ring ever leaves. Rings are separate if their
  letters or flocks differ. A ring that an older page saved only as half played comes last, in the
  order of its letters, and shows "…" until its grade has been worked out, on the first visit.

### Building and links

- Build makes a ring of up to 30 pebbles, 5 colors and 4 penguins, and refuses one that takes over 8
  cuts. Changing the flock shuffles it. Any change can be undone until a reload, or until another
  tab changes the ring.
- The page's address names the ring that's being played, so you can send it to a friend. Nest 1 is
  `?ring=rrrrrrbbbb&penguins=2`.
- At the plain address, which has no `ring` in it, or after a bad link, the page opens the first
  nest in dispute, or nest 1 if there's none. That nest's link takes the address's place, and any
  other parameters or fragment are lost. A reload, Back and Forward keep to it, and Back gains no
  step.
- The plain address gets no notice. A bad link gets the first of these that fits, and each ends
  ", so here’s another nest."
  - It says "That link is damaged" unless there are 1 to 30 pebbles, in the letters r, b, y, g and
    k, and 2 to 4 penguins.
  - It says "That ring can’t be shared equally" if some color doesn't go evenly into the flock.
  - It says "That ring takes over 8 cuts" if it does.

### Phones

- Either way up, the whole game is in sight with no scrolling, so any arc can be dragged to any
  penguin. Sideways, the penguins stand beside the ring. A tally such as "1/3" means that the
  penguin has one of that color and needs three. The ring stays put whatever is said, and turning
  the phone keeps the game.
- At 375 by 667 and 844 by 390, the ring is at least 260 pixels across and no words are under 12. On
  a smaller screen, it's the ring that shrinks. Dialogs may scroll, and a tablet may have to.
- A notice may cover the heading and its four buttons, and nothing else. It doesn't move the ring or
  make the page scroll. It can be dismissed, and is marked for a screen reader to announce.
- One notice shows at a time. A newer one takes an older one's place, which comes back if its time
  isn't up. "Your changes couldn't be saved" waits for the others to go, and then stays until it's
  dismissed or the changes are saved.

## The code

| In site/src | What it holds |
|-|-|
| app.stet | This is the page, with the two claims about saved boards. |
| rules/ | These are plain types and functions, with their claims. Start with ring, division and round. The longer proofs are in rules/proofs/. |
| rules/hint.stet | This picks a hint, and hint_spec.stet defines the terms of its claims. |
| rules/star.stet | This says what a try earns, and why a hint is remembered in three places. |
| state/game.stet | This keeps the round on the table. It tells sound.stet and saving.stet what was played. |
| state/saving.stet | This updates four stores, which are hint_cost, progress, your_nests and unfinished. |
| The rest of state/ | These keep the piece in the hand, the address, the keys, Explore and the builder's draft. |
| views/ and art/ | The views are the board, the penguins, the controls and the dialogs. The art is SVG with no state. |
| *.tests | A module's tests are beside it. Those that cross modules are at the top, with a file for each subject. |
| test_helpers/ | These are shared by the page tests. saves.tests spells out the saved keys and forms that they use. |

Spec functions and the tests' models may look like copies of the code that they check. Keep them
apart from it, so that one slip can't change both.

The page uses Stet's look, icons, dialog, toasts, shortcuts, extra/undo, and the dragging from
extra/sortable. It leaves out sortable's lists, since arcs stay where they are on the ring, and
tooltips, since the advice says what to do and works for a finger too. Your nests leaves out
`storage.records`, whose saves wait for the disk and can't be read afresh before a find, and a
loop's `row_height`, which doesn't work in a grid.
