// Why every map has an answer. Each cell has a highest level at which water can stay, and if two
// surfaces of water would each stay, so would the higher of them on every cell.
part of terrain

pub spec fn Surface.filled_by(rows: Int, columns: Int, level: fn(Spot) -> Level) -> Surface {
  claim every spot: Spot {
    if 0 <= spot.row < rows and 0 <= spot.column < columns { result.at(spot) == level(spot) }
  }

  Surface {
    lines: range_list(0, rows)
      .map(row => range_list(0, columns).map(column => level(Spot { row, column }))),
  }
}

spec fn Terrain.higher_of(self, a: Surface, b: Surface) -> Surface {
  opaque

  claim every spot: Spot {
    if @has(spot) { result.at(spot) == max(a.at(spot), b.at(spot)) }
  }

  Surface.filled_by(@rows, @columns, spot => max(a.at(spot), b.at(spot)))
}

spec fn Terrain.is_filled_at(self, water: Surface, spot: Spot) -> Bool {
  @can_hold(water) and @is_limit(spot, water.at(spot))
}

// Whether the water is at its highest on the cells before this one, in reading order.
spec fn Terrain.is_filled_before(self, water: Surface, row: Int, column: Int) -> Bool {
  @can_hold(water) and every spot: Spot {
    is_earlier = spot.row < row or (spot.row == row and spot.column < column)
    if @has(spot) and is_earlier { @is_limit(spot, water.at(spot)) }
  }
}

proof fn can_be_filled_at(terrain: Terrain, spot: Spot, limit: Int) {
  require terrain.is_limit(spot, limit)
  decreases limit - below_all + 1
  claim any water: Surface { terrain.is_filled_at(water, spot) }

  prove terrain.can_hold(terrain.ground)

  if terrain.is_limit(spot, limit - 1) { can_be_filled_at(terrain, spot, limit - 1) }
}

proof fn can_be_filled_before(terrain: Terrain, row: Int, column: Int) {
  require row >= 0, 0 <= column <= terrain.columns
  decreases (row, column)
  claim any water: Surface { terrain.is_filled_before(water, row, column) }

  if column > 0 {
    spot = Spot { row, column: column - 1 }
    can_be_filled_before(terrain, row, column - 1)
    can_be_filled_at(terrain, spot, above_all)
    prove every a: Surface {
      every b: Surface {
        if terrain.is_filled_before(a, row, column - 1) and terrain.is_filled_at(b, spot) {
          any water: Surface { terrain.is_filled_before(water, row, column) }
        }
      }
    } by {
      prove terrain.can_hold(terrain.higher_of(a, b))
    }
  } else if row > 0 {
    can_be_filled_before(terrain, row - 1, terrain.columns)
  } else {
    prove terrain.is_filled_before(terrain.ground, 0, 0)
  }
}
