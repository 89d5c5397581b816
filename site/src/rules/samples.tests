// Short ways for tests to write rings and divisions.
import random
import ./division { Division, Marker }
import ./puzzle { Puzzle }
import ./ring { Color, FlockSize, Penguin, Ring }

pub fn ring_of(letters: Str, flock_size: FlockSize) -> Ring {
  Ring.parse(letters, flock_size) else panic("the sample can't be shared")
}

pub fn divided(letters: Str, flock_size: FlockSize, markers: [(Size, Penguin?)]) -> Division {
  placed = markers.map(((gap, owner)) => Marker { gap, owner })
  Division.from_markers(ring_of(letters, flock_size), placed) else panic("the markers don't fit")
}

pub fn puzzle_of(letters: Str, flock_size: FlockSize) -> Puzzle {
  Puzzle.solve(ring_of(letters, flock_size)) else panic("the sample takes too many cuts")
}

// A shuffled ring with as many pebbles as the page takes, and every one of the first few colors.
pub fn full_ring(seed: u32, flock_size: FlockSize, colors: Int) -> Ring {
  var rng = random.new(seed)
  var pebbles = List<Color>()
  for at in 0..30 / flock_size {
    pebbles.grow_by(flock_size, Color.all[if at < colors { at } else { rng.below(colors) }])
  }

  rng.shuffle(edit pebbles)
  Ring.from_pebbles(pebbles, flock_size) else panic("each color was added for the whole flock")
}

// A shuffled ring of up to `size` pebbles, in up to three colors.
pub fn random_ring(seed: u32, flock_size: FlockSize, size: Int) -> Ring {
  var rng = random.new(seed)
  var pebbles = List<Color>()
  for _ in 0..rng.between(1, size / flock_size) {
    pebbles.grow_by(flock_size, Color.all[rng.below(3)])
  }

  rng.shuffle(edit pebbles)
  Ring.from_pebbles(pebbles, flock_size) else panic("each color was added for the whole flock")
}

// Reads a ring from each pebble, both ways round, and numbers its colors as they come. The least of
// those readings is the same for two rings just if one repeats the other.
pub fn shape_of(ring: Ring) -> Text {
  size = ring.pebbles.size
  var readings = List<Text>()
  for start in 0..size {
    for direction in [1, -1] {
      var seen = Set<Color>(), reading = "{ring.flock_size}/"
      for step in 0..size {
        color = ring.pebbles[(start + direction * step).floor_mod(size)]
        seen.add(color)
        reading.add("{seen.position(color) else never}")
      }

      readings.push(reading)
    }
  }

  readings.min() else panic("a ring has pebbles")
}
