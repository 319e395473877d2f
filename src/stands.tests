// Generates plots to test the counting on.
import random
import ./pairs { Layout }
import ./plot { Centimeters, Plot, Point, Radii }

// Small whole numbers put many stems exactly on a circle, on an edge or on one another.
pub type Side = Int where 1 <= it <= 40
pub type Radius = Int where 1 <= it <= 13
pub type Stems = Int where 1 <= it <= 300
pub type Distances = Int where 1 <= it <= 30

pub table Scale | factor: Int {
  tiny          | 1
  ordinary      | 250
  large         | 1200
  largest       | 25_000_000
}

pub data Stand {
  sides: (Side, Side),
  sizes: [Radius; 3],
  distances: Distances,
  is_even: Bool,
  scale: Scale,
  stems: Stems,
}

pub fn Stand.layout(self, edit rng: random.Rng) -> Layout {
  // The plot grows with the distances, so that the largest circle still fits about as often.
  stretch = @distances.ceil_div(3)
  (across, along) = (@sides.0 * stretch, @sides.1 * stretch)
  factor = min(@scale.factor, Scale.largest.factor / stretch)
  plot = Plot { width: across * factor, height: along * factor }
  points = List.filled_by(@stems, _ => Point {
    x: max(rng.between(0, across) * factor - rng.below(2), 0),
    y: rng.between(0, along) * factor,
  })

  step = @sizes[0].ceil_div(3)
  radii = List.filled_by(@distances, k => {
    Centimeters(factor * (if @is_even { (k + 1) * step } else { @sizes[k % 3] * (k / 3 + 1) }))
  })

  Layout.new(plot, points, radii.sorted())
}

// Most of these stems crowd the middle, so a strip has many tiles and a ring many stems.
pub fn dense(radii: Radii, edit rng: random.Rng) -> Layout {
  points = List.filled_by(600, stem => {
    spread = if stem % 3 == 0 { 500 } else { 120 }
    Point { x: 500 + rng.between(-spread, spread), y: 500 + rng.between(-spread, spread) }
  })

  Layout.new(Plot { width: 1000, height: 1000 }, points, radii)
}
