// What's known of a tile's ground. Raising ground never lowers water, so whatever unknown ground
// really holds, each water level lies between those for the lowest and the highest guess at it.
import ./grid { Height, Level, Shape, above_all, below_all }

pub table Guess | height: Level {
  lowest        | below_all
  highest       | above_all
}

pub data Ground { shape: Shape, heights: List<Height?> } where heights.size == shape.cell_count()

// The ground of a tile that never arrived.
pub fn Ground.unknown(shape: Shape) -> Ground {
  claim result.shape == shape and every height in result.heights { height is none }

  Ground { shape, heights: List<Height?>.filled(shape.cell_count(), none) }
}

pub fn Ground.is_all_known(self) -> Bool { @heights.all(height => height is not none) }

pub spec fn Guess.fill_in(self, height: Height?) -> Level {
  if height is some(known) { Level(known) } else { @height }
}

pub spec fn Ground.guessed(self, guess: Guess) -> List<Level> {
  @heights.map(height => guess.fill_in(height))
}

pub fn Ground.assuming(self, guess: Guess) -> List<Level> {
  claim result == @guessed(guess)

  // Known ground is left as it is, and a guess lies beyond any height that the rest could have.
  claim result.size == @heights.size
  claim every cell, height in @heights {
    match (height, guess) {
      (some(known), _) => result[cell] == known
      (none, :lowest) => every truth: Height { result[cell] < truth }
      (none, :highest) => every truth: Height { result[cell] > truth }
    }
  }

  @heights.map(height => if height is some(known) { Level(known) } else { guess.height })
}
