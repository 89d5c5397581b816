// Short ways for tests to write rings and divisions.
import ./division { Division, Marker }
import ./ring { FlockSize, Penguin, Ring }

pub fn ring_of(letters: Str, flock_size: FlockSize) -> Ring {
  Ring.parse(letters, flock_size) else panic("the sample can't be shared")
}

pub fn divided(letters: Str, flock_size: FlockSize, markers: [(Size, Penguin?)]) -> Division {
  placed = markers.map(((gap, owner)) => Marker { gap, owner })
  Division.from_markers(ring_of(letters, flock_size), placed) else panic("the markers don't fit")
}
