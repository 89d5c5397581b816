# The Penguins' Pebble Truce

A puzzle on a web page. Tired of robbing each other, the penguins agree to divide one nest's rim.
Cut the ring of pebbles in very few places, and hand out the arcs so that every penguin gets the
same number of each color. (Mathematicians call it necklace splitting.)

    stet run --watch    # serves the page, and prints its address
    stet prove          # proves the claims
    stet test           # runs the tests, which need Node and Chromium
    stet release        # writes the site to site/dist

It's written in Stet, whose pages are experimental. It has only been tried in Chromium.

## Playing

- **Slide the markers** round the ring, and **drag each arc to a penguin**, who squawks about what
  it's short of. The egg takes an arc back, and hatches when the division is fair.
- If a marker hops over another, the two arcs that it parted go to whoever had the longer. If
  they're equally long, they go to the owner of the one behind it, which is counterclockwise. An arc
  that's still in the nest counts too, and then both stay there.
- In place of a drag, tap a piece and then its destination. With a keyboard, the arrows move a
  marker, and a penguin's initial gives it an arc.
- **Hint** shows one marker to move or, once the cuts will work, one arc to hand over.
- **Nests** has twelve rings, and a truce with no hints earns a star. The browser remembers those,
  and whether the sound is on. A reload forgets a half-played ring.
- **Build** makes your own, with up to 30 pebbles, 5 colors and 4 penguins. The page's address then
  names the ring, so you can send it to a friend. A ring that takes over 8 cuts is refused.

## The rules that it keeps

These are proved, for every ring and whatever the player does. The files are in site/src/rules.

| Rule | What's proved | Where |
|-|-|-|
| Every pebble goes to exactly one penguin | Each pebble lies in exactly one arc, and goes to that arc's owner. None is lost or counted twice, and a fair division leaves none in the nest. | division.stet, fairness.stet |
| Fair means equal whole counts | A division is judged fair exactly when nothing is left over and all the penguins have the same number of each color. That's also exactly when all of them are content. | fairness.stet, squawk.stet |
| The pebbles stay in order | No step changes the ring, or the number of markers, which is the allowance. | round.stet |
| The allowance is enough | A puzzle can't exist without a fair division that has just that many cuts. The search itself isn't proved: its answers are checked on every call, and only those that pass are kept. | puzzle.stet |
| A hint belongs to a solution | There's a hint exactly when the division isn't fair. It moves a marker that a fair division within the allowance doesn't use to a free gap that it does, or, once all the cuts match, gives an arc to its owner there. | hint.stet |
| Every puzzle can be started, and the rules never panic | Nothing in rules/ panics or overflows, so long as the page names a marker, an arc or a gap that exists. That's checked on every call. The build itself reads the twelve nests. | `must not panic`, round.stet |

These are only tested:

- The search finds a division if there is one, and the allowance is the *fewest* cuts. It's compared
  with trying every deal on rings of up to 12 pebbles, and with a count of the deals on all twelve
  nests and on 150 rings of the largest size, in up to five colors.
- Following one hint after another reaches a truce, moving each marker at most once.
- The builder's changes to a ring.
- All that the page draws and says, its gestures, undo, links and saved progress.

Nothing checks how the noises sound.

## The code

| In site/src | |
|-|-|
| rules/ | Plain types and functions, with their claims |
| state/ | The round, the piece that's held, the address, progress, keys and sound |
| views/ | The board, the penguins, the controls and the dialogs, with their page tests |
| art/ | SVG drawings, which have no state |

It uses Stet's look, icons, dialog, toasts, shortcuts, extra/undo, and the dragging from
extra/sortable. It leaves out sortable's lists, since arcs stay where they are on the ring, and
tooltips, since the bar under the nest says what to do and works for a finger too.
