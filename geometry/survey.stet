// Walks along one border, and notes what's on each side of it, other than hairlines.
//
// Most legs show what's beside them. A tangled one doesn't, so the area around it is probed.
import ./boundary { Boundary }
import ./legs { Leg, Tangle, legs_of }
import ./probes { Probes, Sides }

type Survey { found: Set<Sides> = Set(), probes: Probes = Probes.new(), guess: Guess = Guess {} }

// The sides of the tangle that's most like a shared border, and how fast it parts from that.
type Guess { sides: List<Sides> = [], slope: F64 = F64.infinity() }

// The borders may only cross where a vertex is near both edges. Returns none if a hairline can't be
// told from an area.
internal fn sides_along(own: Boundary, other: Boundary) -> Set<Sides>? {
  claim never panics
  claim terminates

  survey = try Survey.along(own, other)
  var found = survey.found
  found.add_all(survey.probes.sides_found(own, other))

  // A sliver may have only tangled legs, and be too thin to hold a probe. The guess puts it on one
  // side of the other border, even if it straddles that by a hair. But a guess can be wrong, so
  // `Overlay.without_hairlines` still has to see that the sliver doesn't vanish.
  if not has_both_own_sides(found) { found.extend(survey.guess.sides) }
  found
}

fn has_both_own_sides(found: Set<Sides>) -> Bool {
  found.any(((is_inside, _)) => is_inside) and found.any(((is_inside, _)) => not is_inside)
}

fn Survey.along(own: Boundary, other: Boundary) -> Survey? {
  var survey = Survey {}
  for span in own.outline.loops {
    var was_away = false
    for edge in own.outline.edges_of(span) {
      nearby = other.edges_around(edge.start, edge.end)

      // Away from the other border, an edge has the same sides as the one before it.
      if was_away and nearby.is_empty() { continue }
      was_away = nearby.is_empty()
      for leg in try legs_of(edge, nearby, own, other) { survey.note(leg) }
    }
  }

  survey
}

fn Survey.note(edit self, leg: Leg) {
  match leg {
    :alone(is_in_other) => @found.extend([(true, is_in_other), (false, is_in_other)])
    :shared(is_same_way) => @found.extend(sides_of_shared(is_same_way))
    :tangled(tangle) => {
      @probes.add(tangle)
      if not has_both_own_sides(@found) { @guess.consider(tangle) }
    }
  }
}

fn sides_of_shared(is_same_way: Bool) -> [Sides; 2] {
  [(true, is_same_way), (false, not is_same_way)]
}

fn Guess.consider(edit self, tangle: Tangle) {
  Tangle { walked, part, .. } = tangle
  for other in tangle.other_edges {
    gaps = [part.start, part.end].map(end => walked.distance_to(end) + other.distance_to(end))
    slope = max(gaps[0], gaps[1]) / part.length()
    if slope < @slope {
      self = Guess { sides: sides_of_shared(part.runs_with(other)), slope }
    }
  }
}
