// Settles the places where holds show one of the sheet's own tracks. That comes before anything new
// is looked for, so that no new cycle runs into a line of dialogue and leaves it unshared.
import ./entries { Entry }
import ./entry_rules { adds_links_only_at_tracks, is_track_start }
import ./held_frames { Span }
import ./library { Library }
import ./sheets { Layer, Link, Notation }

// Adds a link wherever a layer's holds show one of the sheet's own tracks. It goes to the pattern
// that wins those frames, which may be a cycle.
pub fn with_winners(layer: Layer, notation: Notation, own: Library) -> Notation {
  proved require every link in notation.links { link.is_true_of(layer.drawings, own.patterns) }

  claim every link in result.links { link.is_true_of(layer.drawings, own.patterns) }
  claim every link in notation.links { result.links.has(link) }
  claim adds_links_only_at_tracks(result.links, notation, own.patterns, layer.drawings)

  places = track_places(layer, notation, own)
  found = List.filled_by(places.size, at => {
    place = places[at]
    next_place = places.get(at + 1)?.start else layer.drawings.size
    limit = notation.first_link_in(place.end, next_place)?.start else next_place
    winning_link(own, layer.drawings[..limit], place.start, place.end, notation)
  })

  Notation { links: (notation.links + found).sorted_by(link => link.start), used: notation.used }
}

// A track that's only a piece of one of the sheet's own loops doesn't count.
fn track_places(layer: Layer, notation: Notation, own: Library) -> List<Span> {
  proved require every link in notation.links { link.is_true_of(layer.drawings, own.patterns) }

  claim every place in result { is_track_start(place.start, own.patterns, layer.drawings) }

  var places = List<Span>()
  for span in held_frames.outside_links(notation, layer.drawings.size).spans() {
    invariant every place in places { is_track_start(place.start, own.patterns, layer.drawings) }

    var start = span.start
    while start < span.end {
      entry = own.first_entry(layer.drawings[start..span.end], Set(), only: :track)
      if entry.source is :pattern(_, _) { places.push(Span { start, end: start + entry.length }) }
      start += entry.length
    }
  }

  if places.is_empty() { return places }

  loops = pattern_spans(own.entries_for(layer.drawings, notation, only: :cycle))
  places.filter(place => {
    around = loops.get(loops.partition_point(span => span.end < place.end)) else return true
    place.start < around.start or around == place
  })
}

fn pattern_spans(chosen: [Entry]) -> List<Span> {
  var spans = List<Span>(), start = 0
  for entry in chosen {
    if entry.source is :pattern(_, _) { spans.push(Span { start, end: start + entry.length }) }
    start += entry.length
  }

  spans
}

// Returns a link to whichever pattern wins the holds in start..end, which show a track. If that's a
// cycle, the track is out of the way, so the loop that reaches furthest in the drawings takes them.
fn winning_link(
  own: Library,
  drawings: [Text],
  start: Size,
  end: Size,
  notation: Notation,
) -> Link {
  claim result.start == start and result.is_true_of(drawings, own.patterns)

  if own.lead_in(drawings[..end], start, notation.first_link_in(end, end + 1)) is some(entry)
      and link_from(start, entry) is some(link) {
    return link
  }

  winner = link_from(start, own.first_entry(drawings[start..end], notation.used))
    else panic("those holds show no track")
  if own.patterns[winner.pattern].kind == :track { return winner }
  link_from(start, own.first_entry(drawings[start..], notation.used)) else winner
}

fn link_from(start: Size, entry: Entry) -> Link? {
  :pattern(pattern, phase) = entry.source else return none
  Link { pattern, phase, start, end: start + entry.length }
}
