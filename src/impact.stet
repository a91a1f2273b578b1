// Expands a reference in both versions of the outline, and says what differs.
import ./number { Number }
import ./outline { Outline }
import ./references { Reference }

// A paragraph's number in one version, and in the other version if it's there too.
pub data Place { number: Number, other: Number? }

// A range runs from its first paragraph to the end of its last one's subparagraphs.
pub spec fn covers(reference: Reference, paragraph: Number) -> Bool {
  reference.first <= paragraph
    and (paragraph <= reference.last or paragraph.parts.starts_with(reference.last.parts))
}

// The reference covers the paragraph in this version, but not in the other.
pub spec fn is_only_here(reference: Reference, place: Place) -> Bool {
  covers(reference, place.number) and not (place.other is some(other) and covers(reference, other))
}

fn is_past(paragraph: Number, last: Number) -> Bool {
  last < paragraph and not paragraph.parts.starts_with(last.parts)
}

spec fn is_rising(places: [Place]) -> Bool {
  every j, later in places {
    every i in 0..j { places[i].number < later.number }
  }
}

fn count_before(places: [Place], first: Number) -> Size {
  proved require is_rising(places)
  claim result <= places.size
  claim every at, place in places { (at < result) == (place.number < first) }

  places.partition_point(place => place.number < first)
}

fn count_not_past(places: [Place], last: Number) -> Size {
  proved require is_rising(places)
  claim result <= places.size
  claim every at, place in places { (at >= result) == is_past(place.number, last) }

  // A paragraph's subparagraphs sort together, so a binary search can find where they end.
  places.partition_point(place => not is_past(place.number, last))
}

// The paragraphs of one version. A search need only look at those whose numbers changed.
pub type Version { pub readonly places: List<Place>, pub readonly changed: List<Place> }
  claim @changed == @places.filter(place => place.other != place.number)
  claim is_rising(@changed)

fn Version.new(outline: Outline, others: [Number?]) -> Version {
  require others.size == outline.paragraphs.size
  claim result.places.size == others.size
  claim every at, place in result.places {
    place.number == outline.paragraphs[at].number and place.other == others[at]
  }

  places = List.filled_by(others.size, at => Place {
    number: outline.paragraphs[at].number,
    other: others[at],
  })

  changed = places.filter(place => place.other != place.number)
  Version { places, changed }
}

fn Version.only_here(self, reference: Reference) -> List<Place> {
  claim every place in result { @places.has(place) and is_only_here(reference, place) }
  claim every place in @places {
    if is_only_here(reference, place) { result.has(place) }
  }

  start = count_before(@changed, reference.first)
  end = count_not_past(@changed, reference.last)
  @changed[start..end].filter(place => {
    other = place.other else return true
    other < reference.first or is_past(other, reference.last)
  })
}

// Returns none if the paragraph kept its number, or there's no such paragraph.
pub fn Version.change_of(self, paragraph: Number) -> Place? {
  place = try @changed.get(count_before(@changed, paragraph))
  if place.number == paragraph { place } else { none }
}

pub type Changes {
  pub readonly approved: Version,
  pub readonly revised: Version,
  pub readonly retired: Set<Number>,
}

// `origins` has the approved number, if any, of each revised paragraph.
pub fn Changes.new(approved: Outline, revised: Outline, origins: [Number?]) -> Changes {
  require origins.size == revised.paragraphs.size
  claim identical(result.retired, revised.retired)
  claim result.revised.places.size == revised.paragraphs.size
  claim every at, place in result.revised.places {
    place.number == revised.paragraphs[at].number and place.other == origins[at]
  }

  // Each approved paragraph is followed to its new number, unless it was deleted.
  claim result.approved.places.size == approved.paragraphs.size
  claim every at, place in result.approved.places { place.number == approved.paragraphs[at].number }
  claim every place in result.approved.places {
    if place.other is some(now) {
      any at, origin in origins {
        origin == place.number and revised.paragraphs[at].number == now
      }
    } else {
      every origin in origins { origin != place.number }
    }
  }

  var new_numbers = Map<Number, Number>()
  for at, origin in origins {
    invariant every was, now in new_numbers {
      any done in 0..at {
        origins[done] == was and revised.paragraphs[done].number == now
      }
    }

    invariant every done in 0..at {
      if origins[done] is some(was) { new_numbers.has(was) }
    }

    if origin is some(was) { new_numbers[was] = revised.paragraphs[at].number }
  }

  destinations: List<Number?> =
    approved.paragraphs.map(paragraph => copy new_numbers.get(paragraph.number))
  Changes {
    approved: Version(approved, destinations),
    revised: Version(revised, origins),
    retired: revised.retired,
  }
}

pub data Impact {
  gained: List<Place>,     // in the revised version
  lost: List<Place>,       // in the approved version
  outlived: List<Number>,  // the retired numbers that the reference itself spells out
}

// Returns none if the reference still means what it did.
pub fn Changes.impact_on(self, reference: Reference) -> Impact? {
  claim (result is not none)
    == (@revised.places.any(place => is_only_here(reference, place))
      or @approved.places.any(place => is_only_here(reference, place))
      or @retired.has(reference.first)
      or @retired.has(reference.last))
  claim if result is some(impact) {
    every place: Place {
      impact.gained.has(place) == (@revised.places.has(place) and is_only_here(reference, place))
        and impact.lost.has(place)
          == (@approved.places.has(place) and is_only_here(reference, place))
    }
  }

  claim if result is some(impact) {
    every end: Number {
      impact.outlived.has(end)
        == (@retired.has(end) and (end == reference.first or end == reference.last))
    }
  }

  gained = @revised.only_here(reference)
  lost = @approved.only_here(reference)
  var outlived = List<Number>()
  if @retired.has(reference.first) { outlived.push(reference.first) }
  if @retired.has(reference.last) { outlived.push_unique(reference.last) }
  if gained.is_empty() and lost.is_empty() and outlived.is_empty() { return none }
  Impact { gained, lost, outlived }
}
