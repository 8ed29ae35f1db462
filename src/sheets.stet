// What an exposure sheet means, however it's written. Frames are counted from 0 here, and from 1
// in files and messages. A range includes its start and not its end.

pub const max_frames = 999_999_999  // The format's numbers have up to nine digits.

pub type Frames = Int where 0 <= it <= max_frames

// A layer has one drawing for each frame.
pub data Layer { name: Text, drawings: List<Text> }

// A line of dialogue that an edit mustn't split.
pub data Lock { name: Text, start: Frames, end: Frames } where start < end

pub data Sheet { length: Frames, layers: List<Layer>, locks: List<Lock> }
  where every layer in layers { layer.drawings.size == length },
    every lock in locks { lock.end <= length }

// A cycle goes round from any of its frames. A mouth track plays once, from start to end.
pub type Kind = cycle | track

// Drawings that layers share by name, with one for each frame.
pub data Pattern { kind: Kind, name: Text, drawings: List<Text> } where drawings.size > 0

// Frames that a `loop` or a `play` ties to one of a document's patterns. The phase is how many
// frames the pattern has run before the first of them, which may be more than a round.
pub data Link { pattern: Size, phase: Size, start: Frames, end: Frames } where start < end

pub fn Link.has(self, frame: Size) -> Bool { @start <= frame < @end }

// Returns how many frames the pattern has run before this one, which may be past the link's end.
pub fn Link.place_at(self, frame: Size) -> Size { @phase + frame - @start }

pub fn Link.drawing_at(self, frame: Size, patterns: [Pattern]) -> Str {
  round = patterns[@pattern].drawings
  round[@place_at(frame) % round.size]
}

// How a layer was written. Any frame outside its links counts as a hold. A pattern that the layer
// used is still among `used` when edits have left it no link.
pub data Notation { links: List<Link> = [], used: Set<Size> = Set() }
  where every at in 1..links.size { links[at - 1].end <= links[at].start }

// Returns the first link that has any of these frames.
pub fn Notation.first_link_in(self, start: Size, end: Size) -> Link? {
  link = try @links.get(@links.partition_point(each => each.end <= start))
  if link.start < end { link } else { none }
}

// All that a sheet's file holds, apart from its comments. Each layer has a notation.
pub data Document { sheet: Sheet, patterns: List<Pattern>, notations: List<Notation> }
  where notations.size == sheet.layers.size,
    every at, notation in notations {
      every link in notation.links { link.is_true_of(sheet.layers[at].drawings, patterns) }
    }

// The link's frames show its pattern, and the whole of it if that's a track.
pub fn Link.is_true_of(self, drawings: [Text], patterns: [Pattern]) -> Bool {
  pattern = patterns.get(@pattern) else return false
  size = pattern.drawings.size
  @end <= drawings.size
    and (pattern.kind == :cycle or (@phase == 0 and @end - @start == size))
    and every step in 0..@end - @start {
      drawings[@start + step] == pattern.drawings[(@phase + step) % size]
    }
}
