// The water on one tile, once the levels on its rim are known.
import ./flood
import ./grid { Height, Level }
import ./ground { Ground, Guess }
import ./join { RimLevels }

// The water on a cell rests somewhere from `lowest` to `highest`, depending on the unknown ground.
// `highest` is `above_all` if unknown ground could dam it to any height.
pub data Cell { height: Height?, lowest: Level, highest: Level }

// The depth in centimeters, or none if it's uncertain.
pub fn Cell.depth(self) -> Int? {
  claim (result is none) == (@height is none or @lowest != @highest)

  // Wherever the water really rests, a depth that's given is right.
  claim if result is some(depth) and @height is some(ground) {
    every level in Int(@lowest)..=Int(@highest) { depth == level - ground }
  }

  height = try @height
  if @lowest == @highest { Int(@lowest) - height } else { none }
}

pub type Water { ground: Ground, lowest: List<Level>, highest: List<Level> }

pub fn Water.on(take ground: Ground, rim: RimLevels) -> Water {
  lowest = find_levels(ground, :lowest, rim.lowest)
  is_certain = ground.is_all_known() and rim.lowest == rim.highest
  highest = if is_certain { copy lowest } else { find_levels(ground, :highest, rim.highest) }
  Water { ground, lowest, highest }
}

pub fn Water.cell(self, cell: Int) -> Cell {
  Cell { height: @ground.heights[cell], lowest: @lowest[cell], highest: @highest[cell] }
}

// Water that stands on the rim holds back the rest just as ground of that height would.
fn find_levels(ground: Ground, guess: Guess, rim_levels: [Level]) -> List<Level> {
  var heights = ground.assuming(guess)
  for index, cell in ground.shape.rim() { heights[cell] = rim_levels[index] }
  flood.fill(ground.shape, heights).levels
}
