// Whether a drain is under water.
import ./grid { Level }
import ./water { Cell }

pub type State = drowned | clear | uncertain

// `sill` is none if an end is on unknown ground.
pub data Verdict { sill: Level?, state: State }

// `near` and `far` are the cells at the drain's ends. An outlet's cell is both.
pub fn judge(level: Level, near: Cell, far: Cell) -> Verdict {
  // A drain with an end on unknown ground is uncertain, and no other lacks a sill.
  claim (result.sill is none) == (near.height is none or far.height is none)
  claim if result.sill is none { result.state is :uncertain }

  // A drain has a state if both of its ends have a depth.
  claim if near.depth() is not none and far.depth() is not none { result.state is not :uncertain }

  (some(near_height), some(far_height)) = (near.height, far.height)
    else return Verdict { sill: none, state: :uncertain }

  sill = max(level, Level(max(near_height, far_height)))
  if max(near.lowest, far.lowest) > sill { return Verdict { sill, state: :drowned } }
  if max(near.highest, far.highest) > sill { return Verdict { sill, state: :uncertain } }
  Verdict { sill, state: :clear }
}

test "water that's just at the sill doesn't drown a drain" {
  (pond, bank) =
    (Cell { height: 1, lowest: 5, highest: 7 }, Cell { height: 3, lowest: 3, highest: 3 })
  (level, sill, state) =
    each((0, 3, State.drowned), (4, 4, State.drowned), (5, 5, State.uncertain), (7, 7, State.clear))
  expect judge(Level(level), pond, bank) == Verdict { sill: Level(sill), state }
  expect judge(Level(level), bank, pond) == Verdict { sill: Level(sill), state }
}
