// Which of a layer's frames are in holds, either in a notation or once the layer has been laid out.
import ./entries { Entry }
import ./sheets { Notation }

pub data Span { start: Size, end: Size }

// Whether each frame is in a hold.
pub type Held { frames: List<Bool> }

pub fn outside_links(notation: Notation, length: Size) -> Held {
  var frames = List.filled(length, true)
  for link in notation.links { frames[link.start..link.end].fill(false) }
  Held { frames }
}

pub fn left_by(chosen: [Entry]) -> Held {
  var frames = List<Bool>()
  for entry in chosen { frames.grow_by(entry.length, entry.source is :hold(_)) }
  Held { frames }
}

// Returns each stretch of held frames, at its full extent.
pub fn Held.spans(self) -> List<Span> {
  var spans = List<Span>(), end = 0
  while @frames[end..].find(true) is some(gap) {
    start = end + gap
    end = start + (@frames[start..].find(false) else @frames.size - start)
    spans.push(Span { start, end })
  }

  spans
}

pub fn Held.has_any(self, start: Size, end: Size) -> Bool { @frames[start..end].has(true) }

pub fn Held.has_all(self, start: Size, end: Size) -> Bool { not @frames[start..end].has(false) }

pub fn Held.set(edit self, start: Size, end: Size, is_held: Bool) {
  @frames[start..end].fill(is_held)
}
