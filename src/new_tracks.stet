// Proposes mouth tracks that a sheet doesn't name. Each has its first lock's name for now.
import ./exposures
import ./held_frames { Held }
import ./sheets { Document, Pattern }

// Where a layer holds a track's drawings for the whole of a lock.
data Place { layer: Size, start: Size }

pub type Proposal { pub readonly track: Pattern, places: List<Place> }

// The locks show where lines of dialogue are. What's held for the whole of one may be a mouth
// track if it's held again, on another layer or for another line.
pub fn propose(document: Document) -> List<Proposal> {
  var sightings = Map<List<Text>, (Text, List<Place>)>()
  for lock in document.sheet.locks {
    for at, layer in document.sheet.layers {
      if document.notations[at].first_link_in(lock.start, lock.end) is not none { continue }
      drawings = layer.drawings[lock.start..lock.end]
      if exposures.list(drawings).size < 3 { continue }
      place = Place { layer: at, start: lock.start }
      sightings.get_or_insert(drawings, (lock.name, [])).1.push(place)
    }
  }

  sightings.filter_map((drawings, (name, places)) => {
    if places.size < 2 { return none }
    Proposal { track: Pattern { kind: :track, name, drawings }, places }
  })
}

// Returns tracks that can each be played twice in the holds, without getting in one another's way.
pub fn playable(proposals: [Proposal], take held: List<Held>) -> List<Pattern> {
  var tracks = List<Pattern>()
  for proposal in proposals {
    size = proposal.track.drawings.size
    var taken = List<Place>()
    for place in proposal.places {
      if not held[place.layer].has_all(place.start, place.start + size) { continue }
      held[place.layer].set(place.start, place.start + size, is_held: false)
      taken.push(place)
    }

    match taken {
      [] => {}
      [place] => held[place.layer].set(place.start, place.start + size, is_held: true)
      else => tracks.push(proposal.track)
    }
  }

  tracks
}
