// Lot files for tests. They're written apart from the program's own types, and may break its rules.
// A member that's none is left out of the file.
import json { Json }

pub type Pair = (Int, Int)

pub data LotFile {
  boundary: List<Pair>,
  obstacles: List<Obstacle>? = none,
  entrances: List<Entrance>,
  stall_width: Int = 250,
  stall_depth: Int = 500,
  aisle_width: Int = 600,
  accessible: Accessible? = none,
  step: Int? = none,
  circulation: Circulation? = none,
  min_group: Int? = none,
}

pub data Obstacle { name: Text, center: Pair?, radius: Int?, corners: List<Pair>? }
pub data Entrance { name: Text, from: Pair, to: Pair }
pub data Accessible { count: Int, width: Int = 360, doorway: Pair, max_distance: Int? = none }
pub data Circulation { join_entrances: Bool? = none, max_dead_end: Int? = none }

LotFile is Json

pub fn LotFile.text(self) -> Text { json.encode(self) }

pub fn rectangle(width: Int, height: Int) -> List<Pair> {
  [(0, 0), (width, 0), (width, height), (0, height)]
}

pub fn gate(from: Pair, to: Pair, name: Str = "gate") -> Entrance { Entrance { name, from, to } }

pub fn post(name: Str, center: Pair, radius: Int) -> Obstacle {
  Obstacle { name, center, radius, corners: none }
}

// A rectangular obstacle, by its southwest and northeast corners.
pub fn block(name: Str, low: Pair, high: Pair) -> Obstacle {
  corners: List<Pair> = [low, (high.0, low.1), high, (low.0, high.1)]
  Obstacle { name, center: none, radius: none, corners }
}

pub fn with_one_gate(boundary: [Pair], from: Pair, to: Pair) -> LotFile {
  LotFile { boundary, entrances: [gate(from, to)] }
}
