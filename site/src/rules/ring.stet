// The rim of a nest: its pebbles in clockwise order, and the penguins who are to share them.
must not panic

import json { Json }

// A ring of this size still fits a phone, and the page can solve it while the player waits.
pub const max_pebbles = 30

// A ring is written down as one letter for each pebble.
pub table Color | letter: Char {
  red           | 'r'
  blue          | 'b'
  gold          | 'y'
  green         | 'g'
  black         | 'k'
}

pub table Penguin | label: Str | initial: Str {
  pip             | "Pip"      | "P"
  mabel           | "Mabel"    | "M"
  gus             | "Gus"      | "G"
  tilly           | "Tilly"    | "T"
}

Penguin is Json

pub type FlockSize = Int where 2 <= it <= 4

// A number of pebbles that a penguin is owed.
pub type Share = Int where 0 <= it <= max_pebbles

pub type Ring { pub readonly pebbles: List<Color>, pub readonly flock_size: FlockSize }
  claim @flock_size <= @pebbles.size <= max_pebbles
  claim can_be_shared(@pebbles, @flock_size)

// Pebbles can't be broken, so each color has to go evenly into the flock.
fn can_be_shared(pebbles: [Color], flock_size: FlockSize) -> Bool {
  flock_size <= pebbles.size <= max_pebbles
    and Color.all.all(color => pebbles.count(pebble => pebble == color) % flock_size == 0)
}

pub fn Ring.from_pebbles(pebbles: [Color], flock_size: FlockSize) -> Ring? {
  claim (result is not none) == can_be_shared(pebbles, flock_size)
  claim if result is some(ring) { ring.pebbles == pebbles and ring.flock_size == flock_size }

  if not can_be_shared(pebbles, flock_size) { return none }
  Ring { pebbles, flock_size }
}

// Reads a ring such as "rrbrbbrb".
pub fn Ring.parse(letters: Str, flock_size: FlockSize) -> Ring? {
  Ring.from_pebbles(try pebbles_in(letters), flock_size)
}

// It's none if any letter isn't a color's.
pub fn pebbles_in(letters: Str) -> List<Color>? {
  var pebbles = List<Color>()
  for letter in letters.chars {
    pebbles.push(try Color.all.first_where(color => color.letter == letter))
  }

  pebbles
}

pub fn Ring.letters(self) -> Text { @pebbles.map(color => "{color.letter}").join("") }

// The name that things are saved under for this ring.
pub fn Ring.key(self) -> Text { "{@letters()}/{@flock_size}" }

pub fn Ring.from_key(key: Str) -> Ring? {
  (letters, flock_size) = key.cut('/')
  Ring.parse(letters, try FlockSize.of(try flock_size?.to_int()))
}

pub fn Ring.flock(self) -> List<Penguin> {
  claim result.size == @flock_size and result.all_distinct(penguin => penguin)
  claim every penguin: Penguin { result.has(penguin) == @is_shared_by(penguin) }

  Penguin.all.filter(penguin => @is_shared_by(penguin))
}

pub fn Ring.is_shared_by(self, penguin: Penguin) -> Bool { Int(penguin) < @flock_size }

pub fn Ring.colors(self) -> List<Color> { Color.all.filter(color => @pebbles.has(color)) }

// How many pebbles of this color each penguin is owed.
pub fn Ring.share(self, color: Color) -> Share {
  claim result * @flock_size == @pebbles.count(pebble => pebble == color)

  @pebbles.count(pebble => pebble == color) / @flock_size
}
