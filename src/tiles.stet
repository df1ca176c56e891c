// Shrinks an hour's scores to the tiles of a map.
import ./score { Percent }

pub type Side = Size where it >= 1

// A map has `columns` by `rows` tiles, and each stands for a square of `scale` by `scale` cells.
pub data Layout { scale: Side, columns: Side, rows: Side }

// The finest layout that has at most `most_tiles` each way.
pub fn layout_for(columns: Side, rows: Side, most_tiles: Int) -> Layout {
  require most_tiles >= 1

  scale = max(columns, rows).ceil_div(most_tiles)
  Layout { scale, columns: columns.ceil_div(scale), rows: rows.ceil_div(scale) }
}

// Whether the tiles are the scores themselves, or at a larger scale, their averages.
pub spec fn is_map_of(tiles: [Percent], scores: [Percent], columns: Side, scale: Side) -> Bool {
  if scale == 1 { return tiles == scores }
  scores.size <= 1 << 48
    and if averages(scores, columns, scale) returns averaged { tiles == averaged }
}

// This many scores add up to a number that fits in 16 bits.
const rows_at_once = 655

// Each tile's average score, rounded down. Tiles at the right and the bottom may have fewer cells.
pub fn averages(scores: [Percent], columns: Side, scale: Side) -> List<Percent> {
  var tiles = List<Percent>(), column_totals = List.filled(columns, u16(0))
  var tile_totals = List.filled(columns.ceil_div(scale), 0)
  for band in scores.chunks(scale * columns) {
    tile_totals.fill(0)
    for rows in band.chunks(rows_at_once * columns) {
      add_up_columns(rows, edit column_totals)
      for tile, edit total in tile_totals {
        for part in column_totals.chunk_up_to(tile, scale) { total += part }
      }
    }

    for tile, total in tile_totals {
      tiles.push(u8(total / (band.size / columns * min(scale, columns - tile * scale))))
    }
  }

  tiles
}

simd fn add_up_columns(scores: [Percent], edit totals: [u16]) {
  require totals.size >= 1, scores.size / totals.size <= rows_at_once

  totals.fill(0)
  for done in 0..scores.size / totals.size {
    invariant every total in totals { total <= 100 * done }

    row = scores.chunk(done, totals.size)
    for column in 0..totals.size {
      // These show that no sum overflows, so the loop needs no guard.
      invariant every at in 0..column { totals[at] <= 100 * done + 100 }
      invariant every at in column..totals.size { totals[at] <= 100 * done }

      totals[column] += row[column]
    }
  }
}
