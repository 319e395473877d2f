// What a finding against independence means, and why it has the census's own K.
part of independence

// What a finding has to be. This sees only the finding's own maps: no name, and no other species.
spec fn Setup.is_finding(self, finding: Finding, own: Maps) -> Bool {
  opaque
  if own.is_one_species {
    return any curves: List<Curve> {
      @are_scatters(curves, own.a) and is_ranking(finding, curves, @radii)
    }
  }

  any first: List<Curve>, second: List<Curve> {
    @are_shifts(first, own.a, own.b)
      and @are_shifts(second, own.b, own.a)
      and is_ranking_of_both(finding, first, second, @radii)
  }
}

spec fn Setup.are_scatters(self, curves: [Curve], stems: [Point]) -> Bool {
  curves.size == @forests and every forest, curve in curves { @is_scatter(curve, stems, forest) }
}

spec fn Setup.is_scatter(self, curve: [K], stems: [Point], forest: Int) -> Bool {
  0 <= forest < @forests
    and stems.size <= 1 << 48
    and @plot.holds_all(stems)
    and if chance.scatter(@plot, stems, @seed, forest) returns map {
      is_curve(Maps { plot: @plot, a: map, b: map, is_one_species: true }, @radii, curve)
    }
}

spec fn Setup.are_shifts(self, curves: [Curve], slides: [Point], stays: [Point]) -> Bool {
  curves.size == @forests
    and every forest, curve in curves { @is_shift(curve, slides, stays, forest) }
}

spec fn Setup.is_shift(self, curve: [K], slides: [Point], stays: [Point], forest: Int) -> Bool {
  0 <= forest < @forests
    and if chance.shift(@plot, @seed, forest) returns shift {
      slid = slides.map(stem => chance.slid(@plot, stem, shift))
      is_curve(Maps { plot: @plot, a: slid, b: stays, is_one_species: false }, @radii, curve)
    }
}

// Whether every forest has a center at just this many distances.
spec fn is_shortest(curves: [Curve], distances: Int) -> Bool {
  curves.all(curve => curve.size >= distances) and curves.any(curve => curve.size == distances)
}

spec fn columns_of(curves: [Curve], distances: Int) -> List<band.Column> {
  range_list(0, distances).map(k => curves.map(curve => curve.get(k) else 0.0))
}

// Whether the readings and the p-value are the real forest's, ranked at the first distances.
spec fn ranks(finding: Finding, curves: [Curve], radii: [Centimeters]) -> Bool {
  curves.size <= 1 << 56
    and finding.ranks_the_first(columns_of(curves, finding.readings.size), curves.size)
    and every k, reading in finding.readings { radii.get(k) == reading.distance }
}

spec fn is_ranking(finding: Finding, curves: [Curve], radii: [Centimeters]) -> Bool {
  is_shortest(curves, finding.readings.size) and ranks(finding, curves, radii)
}

spec fn is_ranking_of_both(
  finding: Finding,
  first: [Curve],
  second: [Curve],
  radii: [Centimeters],
) -> Bool {
  is_shortest(first + second, finding.readings.size) and any one: Finding, other: Finding {
    ranks(one, first, radii) and ranks(other, second, radii) and is_join(finding, one, other)
  }
}

// The band runs from the lower low to the higher high, and the p-value is the larger.
spec fn is_join(both: Finding, one: Finding, other: Finding) -> Bool {
  identical(both.p_value, max(one.p_value, other.p_value))
    and one.readings.size == both.readings.size
    and other.readings.size == both.readings.size
    and every k, reading in both.readings {
      reading.distance == one.readings[k].distance
        and identical(reading.real, one.readings[k].real)
        and reading.band.low == min(one.readings[k].band.low, other.readings[k].band.low)
        and reading.band.high == max(one.readings[k].band.high, other.readings[k].band.high)
    }
}

pub spec fn trees_of(census: Census) -> List<Tree> {
  range_list(0, census.points.size)
    .map(stem => Tree { point: census.points[stem], label: census.labels[stem] })
}

pub spec fn is_real(finding: Finding, own: Maps, radii: [Centimeters]) -> Bool {
  every k, reading in finding.readings {
    radii.get(k) == reading.distance and own.has_k(reading.distance, reading.real)
  }
}

proof fn own_maps_give_the_real_ks(finding: Finding, real: Forest, radii: [Centimeters]) {
  require is_real(finding, real.maps(finding.pair.a, finding.pair.b), radii)
  claim finding.has_ks_of(real, radii)

  Pair { a, b } = finding.pair
  prove every reading in finding.readings { real.has_k(a, b, reading.distance, reading.real) } by {
    model.other_species_play_no_part(real, a, b, reading.distance, reading.real)
  }
}

spec fn Setup.is_own(self, finding: Finding, maps: [Stems]) -> Bool {
  own = own_maps(@plot, maps, finding.pair)
  @is_finding(finding, own) and is_real(finding, own, @radii)
}

proof fn both_turns_make_a_finding(
  setup: Setup,
  finding: Finding,
  own: Maps,
  first: List<Curve>,
  second: List<Curve>,
) {
  require own.plot == setup.plot,
    not own.is_one_species,
    setup.plot.holds_all(own.a),
    first.size > 0
  require setup.are_shifts(first, own.a, own.b), setup.are_shifts(second, own.b, own.a)
  require is_ranking_of_both(finding, first, second, setup.radii)
  require every k, reading in finding.readings {
    setup.radii.get(k) == reading.distance
      and k < first[0].size
      and identical(reading.real, first[0][k])
  }

  claim setup.is_finding(finding, own), is_real(finding, own, setup.radii)

  prove setup.is_shift(first[0], own.a, own.b, 0)
  prove is_curve(own, setup.radii, first[0])
}
