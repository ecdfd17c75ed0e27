// Generated maps, cut into tiles for the program.
import ./grid { Height, Shape }
import ./ground { Ground }
import ./layout { Layout, Tile }
import ./model { Extent, Recipe }

pub data Tiling { rows: Extent, columns: Extent }

pub fn Tiling.layout(self, recipe: Recipe) -> Layout {
  Layout {
    rows: recipe.rows,
    columns: recipe.columns,
    tile_shape: Shape { rows: @rows, columns: @columns },
  }
}

// A tile's part of a whole map, in reading order.
pub fn cut<T: Copy + Owned>(map: [List<T>], tile: Tile) -> List<T> {
  (top, left) = (tile.origin.row, tile.origin.column)
  map[top..top + tile.shape.rows].flat_map(line => copy line[left..left + tile.shape.columns])
}

pub fn ground_of(survey: [List<Int?>], tile: Tile) -> Ground {
  Ground {
    shape: tile.shape,
    heights: cut(survey, tile).map(height => height.map(cm => Height(cm))),
  }
}
