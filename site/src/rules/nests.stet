// The colony's nests, from easiest to hardest. Only their rings are given here. Their grades are
// worked out as the page is built, and each one's allowance when it's opened.
import ./grade { Grade }
import ./puzzle { Puzzle }
import ./ring { FlockSize, Ring }

pub data Nest { key title: Text, ring: Ring }

pub const all: List<Nest> = [
  nest("First Thaw", 2, "rrrrrrbbbb"),
  nest("Fool’s Gold", 2, "bbbyrrybryrrry"),
  nest("Gus Moves In", 3, "bbbbrrbrbrrr"),
  nest("Bits and Pieces", 2, "yryyybbbrrrb"),
  nest("The Odd Arc", 3, "rbrbbrbbrbrrrrr"),
  nest("Mossy Point", 2, "ybyygbbbggyrgrrr"),
  nest("Tilly Wants Hers", 4, "bbrrrrrbbrrbbbrb"),
  nest("Thin Ice", 3, "bbryyryrbyybbyrrrb"),
  nest("The Hoarder’s Rim", 2, "rrrgygrygyrkbbbgkbkryk"),
  nest("The Long Night", 3, "brrgrybbrrgbyyygbbgggyry"),
  nest("Ruffled Feathers", 4, "bbbybrbyrrryryrrbbbr"),
  nest("The Great Treaty", 4, "rryryyyrbryybryrbrrbbrbybrrb"),
].map(it => it else panic("this nest can't be shared"))

pub const grades: List<Grade> =
  all.map(it => Puzzle.solve(it.ring)?.grade else panic("this nest takes too many cuts"))

fn nest(title: Str, flock_size: FlockSize, letters: Str) -> Nest? {
  Nest { title, ring: try Ring.parse(letters, flock_size) }
}

// It's none for a ring that isn't one of the colony's.
pub fn position_of(ring: Ring) -> Int? { all.find_where(it => it.ring == ring) }

pub fn following(ring: Ring) -> Nest? { all.get((try position_of(ring)) + 1) }
