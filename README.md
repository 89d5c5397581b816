# The Penguins' Pebble Truce

A puzzle on a web page. Tired of robbing each other, the penguins agree to divide one nest's rim.
Cut the ring of pebbles in very few places, and hand out the arcs so that every penguin gets the
same number of each color. (Mathematicians call it necklace splitting.)

    stet run --watch    # serves the page, and prints its address
    stet prove          # proves the claims
    stet test           # runs the tests, which need Node and Chromium
    stet release        # writes the site to site/dist

It's written in Stet, whose pages are experimental. It has only been tried in Chromium.

## Playing

- **Slide the markers** round the ring, and **drag each arc to a penguin**, who squawks about what
  it's short of. The egg takes an arc back, and hatches when the division is fair.
- If a marker hops over another, the two arcs that it parted go to whoever had the longer. If
  they're equally long, they go to the owner of the one behind it, which is counterclockwise. An arc
  that's in the nest counts like any other, so if it wins, both stay there.
- A marker that lands in one of its own two arcs has slid, whichever way it went. So one that steps
  over the only other marker has slid, and both arcs keep their owners.
- In place of a drag, tap a piece and then its destination. With a keyboard, the arrows move a
  marker, and a penguin's initial gives it an arc.
- **Pin** a marker that you're sure of: tap it and press Pin, or press P while it has the focus.
  Unpin works the same way. Any markers can be pinned, in any gaps. A pinned marker has a square
  head, and stays in its gap until its pin comes out. Others hop over it as usual, and pinning or
  unpinning changes no cut and no arc's owner.
- While a pinned marker is held, no gaps are offered and the advice says that it's pinned, even
  over a hint or a truce. Those come back when it's let go.
- Pinning and unpinning are moves, for Undo, Redo and Your nests, and cost no star. On a settled
  ring they aren't another truce, so a hint that another tab has shown since is neither forgiven nor
  held against this try. Start over takes all the pins out, a new try has none, and a link carries
  none.
- **Hint** shows one marker to move or, once the cuts will work, one arc to hand over. It heads for
  the solution that keeps the most of your pins, and then of your cuts. It never moves a pinned
  marker. If no solution keeps all the pins, it first names one to take out, and as few as will do:
  "Hint: no truce keeps all your pins. Unpin marker 2." That costs the star, like any hint.
- **Nests** has twelve rings, and a try with no hint earns a star, which is then kept. The browser
  remembers those, and whether the sound is on. On any ring, the truce's advice ends with
  "★ No hints" just if that try had none. Pressing the nest that's already on the table doesn't open
  it again, so a truce stays.
- Every ring has a **grade**. A placing is a set of gaps, as many as the allowance, and it works if
  its arcs can be given out fairly. A ring is Gentle if at least 1 placing in 250 works, else Tricky
  if at least 1 in 5,000 does, and else Fierce. Nests and the builder show the grade, and a ring
  outside the twelve is titled by it.
- **Explore,** at the top of Nests, finds a ring for the flock and grade that you choose, and the
  browser remembers that choice. The ring has at least 12 pebbles and 2 colors, and its markers
  don't start in a placing that works. It never repeats one of the twelve or of Your nests, for the
  same flock, even turned, flipped or recolored. If none is found in 1.5 seconds or 2,000 shuffles,
  the page says so, and nothing changes. It may give up while rings remain, and can be asked again.
  Gentle rings for four are the scarcest: it knows of 432.
- At a truce on nest 12 or outside the twelve, **Another nest** finds one with that ring's flock and
  grade, and leaves the remembered choice alone.
- **Your nests** lists your rings outside the twelve, and is the same in every tab. A find, a move or
  a hint lists its ring and puts it first. Undo and Redo are moves, and so is Start over on an
  unsettled ring. Opening a ring, or beginning it again, is not. No ring ever leaves the list, and
  the rules for hints and stars cover them all. Rings are separate if their letters or flocks
  differ. Those that were left half played before there was a list come last, in the order of their
  letters, and show "…" for a grade until it has been worked out, on the first visit.
- A hint counts against its own ring from the moment it's shown, in every tab, until that ring has
  been settled and then begun again. No reload, other nest, Undo, or Start over on an unsettled ring
  forgives it.
- A ring is begun again when Start over is pressed while it's settled, or when it's opened after
  being left settled. That's a new try, with no hint counted and nothing to undo or redo. Undo after
  a truce goes on with the same try, so its hint still counts, after a reload too.
- A tab that has shown a hint, or been played while one counted, keeps that hint for the rest of its
  try, even if another tab begins the ring again. A truce never forgives a hint that came after it.
- A half-played ring comes back as it was left, with its pins, but with nothing to undo. If two tabs
  play the same ring, the last move is the one that's kept. Only a move changes the board that a ring
  comes back with. A hint in any tab counts against that board, even if it's the start. Beginning
  the ring again shows the start in that tab, but another tab's board stays saved, with its hint,
  until the next move.
- **Build** makes your own, with up to 30 pebbles, 5 colors and 4 penguins. The page's address then
  names the ring, so you can send it to a friend. A ring that takes over 8 cuts is refused. The
  browser keeps the one ring that you're building. Changing the flock shuffles it, and any change can
  be undone until a reload, or until another tab changes it.
- At **the plain address,** or after a bad link, the page opens the first nest in dispute, or nest 1
  if there's none. That nest's link takes the address's place, so a reload, Back and Forward keep to
  it, and Back gains no step.
- **A bad link** gets the first of these notices that fits, and each ends ", so here's another nest."
  An address with no `ring` in it gets none.
  - "That link is damaged", unless it gives 1 to 30 pebbles in the letters r, b, y, g and k, and 2
    to 4 penguins.
  - "That ring can't be shared equally", if some color doesn't go evenly into the flock.
  - "That ring takes over 8 cuts".
- **On a phone,** either way up, the whole game is in sight with no scrolling, so any arc can be
  dragged to any penguin. Sideways, the penguins stand beside the ring. A tally is then a score for
  each color, where "1/3" means that the penguin has one and needs three. The ring stays put whatever
  is said, and turning the phone keeps the game. At 375 by 667 and 844 by 390, the ring is at least
  260 pixels across and no words are under 12. On a smaller screen, it's the ring that shrinks.
  Dialogs may scroll, and a tablet may have to.
- On a phone, a **notice** may cover the heading and its four buttons, and nothing else of the game.
  It doesn't move the ring or make the page scroll. It can be dismissed, and a screen reader
  announces it. One shows at a time. A newer one takes an older one's place, which comes back if its
  time isn't up. "Your changes couldn't be saved" waits for the others to go, and then stays until
  it's dismissed or the changes are saved.

## The rules that it keeps

These are proved of the functions in site/src/rules, for every ring that the page takes and every
way to place the markers and give out the arcs. A solution is a fair division with just the allowed
number of cuts. A step is moving a marker, giving an arc, pinning or unpinning.

The proofs stop at the edge of rules/. That the page tells the rules what the player did, shows their
answers and saves them is only tested. So are Undo, Redo, Start over, reloads and second tabs, and
what they do to the board and its pins. The compiler does check, by the claims in app.stet, that only
the code for a move calls the two functions that replace and erase a ring's saved board.

| Rule | What's proved | Where |
|-|-|-|
| Every pebble goes to exactly one penguin | Each pebble lies in exactly one arc, and goes to that arc's owner. None is lost or counted twice, and a fair division leaves none in the nest. | division.stet, fairness.stet |
| Fair means equal whole counts | A division is judged fair exactly when nothing is left over and all the penguins have the same number of each color. That's also exactly when all of them are content. | fairness.stet, squawk.stet |
| The pebbles stay in order | No step changes the ring, or the number of markers, which is the allowance. | round.stet |
| A marker only disturbs its own two arcs | A slide changes no arc's owner. After a hop, the two arcs go to whoever had the longer, or in a tie, the one behind. No other pebble changes hands. | division.stet |
| A pinned marker stays put | No step moves a pinned marker, and the only step that takes its pin out is unpinning it. Pinning and unpinning change no cut and no arc's owner. Other markers move, and arcs are given, just as they would with no pins. | round.stet |
| The allowance is enough, and no more | A puzzle has a fair division with just that many cuts, and there's none with fewer. A ring is refused exactly when it takes over 8. The search misses no solution. That its answers are fair is checked on every call, and only those that pass are kept. | puzzle.stet, search.stet |
| Every puzzle can be started | Its markers get gaps of their own, all its arcs are in the nest, and nothing is pinned. | round.stet |
| A hint belongs to a solution | There's a hint exactly when the division isn't fair, and it's a step toward one solution. It unpins a marker whose gap that solution doesn't cut, or moves such a marker to a free gap that it does cut. Once all the cuts match, it gives an arc to the penguin who has it in that solution. | hint.stet |
| A hint leaves the pins alone | It never moves a pinned marker. If any solution keeps all the pins, the hint heads for one that does. It says to unpin a marker exactly when none does. | hint.stet |
| A hint heads for the nearest solution | The nearest keeps the most of the player's pins, then of the cuts, and then of the arcs' owners. If the cuts already work, a hint only gives out arcs. If they don't, and one slide of an unpinned marker would make a truce, the hint makes one. Of the moves toward its solution, it picks one that leaves the most arcs with the right penguins, though a hop may still take an arc from its owner. | hint.stet |
| The hints lead to a truce | Following one after another takes at most two for each cut, and one for each pin that has to come out. | hint.stet |
| A hint is forgiven only by a new try | A hint counts against its ring at once, and against any try that makes a move while it counts. A pin on a settled ring isn't such a move. Forgiving it takes a truce, and later Start over or opening the ring. Straight after a truce, either of those does forgive it. Nothing but a hint makes one count. Awarding the star by this is only tested. | star.stet |
| The builder keeps a ring shareable | More and Fewer change one share by one, and are refused only if the ring would be overfull or empty, or there's none to take. The other colors stay in order. A swap or a shuffle keeps the pebbles. A new flock keeps the shares, unless they don't fit, and never loses a color. | building.stet |
| A grade is exact | It comes of counting all the placings that work, each once, against all the placings that there are. | grade.stet, puzzle.stet |
| A found ring is what was asked for, and new | It has the flock and the grade, at least 12 pebbles and 2 colors, and markers that don't start in a placing that works. It isn't one of the twelve, or of the listed rings that the search is given, however turned, flipped and recolored. Those rules are checked on every shuffle, and it's the check that's proved. That a ring is ever found is only tested. | exploring.stet, repeat.stet |
| Your nests loses no ring and no star | Each ring that's been saved is listed once, with the best standing that's saved for it, and the latest is first. That rings and stars get saved, and stay saved, is only tested. Nothing is proved of keeping the twelve's stars. | listing.stet |
| A bad link is refused for its first fault | Given a link's pebbles and its number of penguins, it's called damaged, uneven or over 8 cuts exactly when that's the first that fits, and otherwise opens just that ring. Reading its letters and its number, and the notice's words, are only tested. | link.stet |
| The rules never panic | Nor do they overflow, so long as they're given a marker, an arc or a gap that exists. That much is checked on every call. | `must not panic`, in each file but nests.stet |

The twelve nests are read and graded as the page is built, so a bad one stops the build.

Solving and hinting are proved to end, but not to be quick. No test checks their times, since a
test's clock stands still, so these were measured by hand, in Chromium on a desktop:

- The ring with the most solutions that a search has turned up, over 107,000, is
  `brbrbbbrbbgbbgrbbgbrgbrbrbrb` for four penguins. It took about a second to open, and under 0.2
  seconds for a hint.
- A find took under 0.2 seconds in 30 tries of each choice, and giving up took 1.7.
- Nests opened in half a second with 200 rings of the largest size.

These are only tested:

- That the page passes the rules what the player did, and shows their answers. Random games with
  the keyboard, in five colors, are compared with a model after each action, pins, undo and redo too.
- That a truce earns the star just if its try had no hint. Random games in two tabs, with reloads,
  Undo and Start over, are compared with a model.
- That a ring comes back with the board of its last move. Two tabs are left in each pair of three
  states, and the older one then presses Hint, begins a new try, opens nests and reloads.
- That a reload, Back and Forward keep to the nest that the page chose. Random walks through a tab's
  history are compared with a list.
- That Your nests has the right rings, order and standings in every tab. Random play and finds in two
  tabs are compared with a model. So that tabs can't overwrite each other, each ring is saved under
  keys of its own. The twelve's standings share one key, so two truces there within a few
  milliseconds could still lose one. A browser that's killed can lose its last minute of saves.
- That each place shows the puzzle's own grade. Your nests shows the one that was saved with the ring.
- That each of the nine choices gives 30 rings, that they vary, and that no new ring is mistaken for
  a repeat.
- That the game fits a phone. The most crowded rings and some random ones are played to a truce at
  both sizes, and measured at each step, in the fonts that Chromium has. The size of the words on
  the ring is tested, but that of the others was only measured by hand. No real phone has been tried.
- That notices keep off the game on a phone. A bad link's, Explore's and both of a failed save are
  raised at once, and each is measured at nine sizes. Blocked storage was only tried by hand. They're
  marked for a screen reader to announce, but none has been tried.
- All else that the page draws and says, its gestures, links and what it saves.
- Which noise a step makes, and that none starts while the sound is off.
- Which move a hint picks where several leave as many arcs right, and that the hints move each
  marker and give each arc at most once. That with nothing pinned they're just as they were before
  pins was checked by hand, on 1,423 hints in the twelve nests.
- That a dragged marker lands in the *nearest* free gap, and an arrow key finds the next one.
- Which shares shrink for a larger flock.
- That each of the twelve nests takes at most 8 cuts, and doesn't start with its markers in place.

The search is tested as well as proved, in case a claim says the wrong thing. It's compared with
trying every deal on rings of up to 12 pebbles, and with a count of the deals on all twelve nests
and on 150 rings of the largest size, in up to five colors.

Nothing checks how the noises sound.

## The code

| In site/src | |
|-|-|
| rules/ | Plain types and functions, with their claims |
| rules/proofs/ | The longer proofs about the search, the allowance, the hints and the grades |
| state/ | The round, the piece that's held, the address, hints, what's saved, exploring, keys and sound |
| views/ | The board, the penguins, the controls and the dialogs, with their page tests |
| art/ | SVG drawings, which have no state |

It uses Stet's look, icons, dialog, toasts, shortcuts, extra/undo, and the dragging from
extra/sortable. It leaves out sortable's lists, since arcs stay where they are on the ring, and
tooltips, since the bar under the nest says what to do and works for a finger too. Your nests
leaves out `storage.records`, whose saves wait for the disk and can't be read afresh before a find,
and a loop's `row_height`, which doesn't work in a grid.
