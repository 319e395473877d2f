// What either comparison finds for one species or pair.
import ./band { Band, Column, Side }
import ./model { Forest }
import ./plot { Centimeters }
import ./ripley { K, Pair }

// The real K at one distance, and what the other forests gave there.
pub data Reading { distance: Centimeters, real: K, band: Band }

pub fn Reading.side(self) -> Side { @band.side(@real) }

pub data Finding {
  pair: Pair,
  // These stop at the first distance where the real forest or another has no center.
  readings: List<Reading>,
  p_value: F64,
}

pub fn Finding.stands_out(self) -> Bool { @readings.any(reading => reading.side() != :within) }

// Ranks the real forest among all the forests, at each distance that has a column.
pub fn Finding.new(pair: Pair, columns: [Column], forests: Size, radii: [Centimeters]) -> Finding {
  claim result.pair == pair, result.ranks_the_first(columns, forests)
  claim every k, reading in result.readings {
    radii.get(k) == reading.distance and identical(reading.real, columns[k][0])
  }

  envelope = band.envelope(columns, forests)
  readings = List.filled_by(columns.size, k => Reading {
    distance: radii[k],
    real: columns[k][0],
    band: envelope.bands[k],
  })

  Finding { pair, readings, p_value: envelope.p_value }
}

pub spec fn Finding.ranks_the_first(self, columns: [Column], forests: Size) -> Bool {
  band.is_p_value(columns, forests, @p_value)
    and @readings.size == columns.size
    and every k, reading in @readings {
      columns[k].first() == reading.real
        and band.is_band(columns, forests, columns[k], reading.band)
    }
}

// Whether the readings are at the first of these distances, and have this forest's K there.
pub spec fn Finding.has_ks_of(self, real: Forest, radii: [Centimeters]) -> Bool {
  every k, reading in @readings {
    radii.get(k) == reading.distance
      and real.has_k(@pair.a, @pair.b, reading.distance, reading.real)
  }
}
