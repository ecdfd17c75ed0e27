// The places that a flood has reached but hasn't gone on from. A place is a cell or a basin.
import ./grid { Level, above_all, below_all }

pub data Reached { place: u32, level: Level }

fn is_lower(a: Reached, b: Reached) -> Bool { a.level < b.level }

pub type Shore { waiting: Heap<Reached> }
  claim is_heap(@waiting.items(), is_lower)

pub spec fn Shore.has(self, place: Int, level: Level) -> Bool {
  any item in @waiting.items() { item.place == place and item.level == level }
}

// Whether each place waits at its own level, and none is under `floor`.
pub spec fn Shore.is_current(self, levels: [Level], floor: Level) -> Bool {
  every item in @waiting.items() {
    item.place < levels.size
      and levels[item.place] == item.level
      and floor <= item.level < above_all
  }
}

// Starts with every place whose level is under `above_all`.
pub fn Shore.of(levels: [Level]) -> Shore {
  claim every place, level in levels { level == above_all or result.has(place, level) }
  claim result.is_current(levels, below_all)

  var shore = Shore { waiting: Heap() }
  for place, level in levels {
    if level < above_all { shore.add(u32(place), level) }
  }

  shore
}

pub fn Shore.add(edit self, place: u32, level: Level) {
  claim every item in (old @waiting).items() { @waiting.items().has(item) }
  claim @has(place, level)

  @waiting.push(Reached { place, level }, is_lower)
}

pub fn Shore.take_lowest(edit self) -> Reached? {
  claim every item in (old @waiting).items() { @waiting.items().has(item) or result == item }
  claim if result is none { @waiting.size == 0 }
  claim if result is some(lowest) {
    every item in @waiting.items() { lowest.level <= item.level }
  }

  @waiting.pop(is_lower)
}
