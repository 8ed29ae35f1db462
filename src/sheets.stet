// What an exposure sheet means, however it's written. Frames are counted from 0 here, and from 1
// in files and messages. A range includes its start and not its end.

pub const max_frames = 999_999_999  // The format's numbers have up to nine digits.

pub type Frames = Int where 0 <= it <= max_frames

// A layer has one drawing for each frame.
pub data Layer { name: Text, drawings: List<Text> }

// A line of dialogue that an edit mustn't split.
pub data Lock { name: Text, start: Frames, end: Frames } where start < end

pub data Sheet { length: Frames, layers: List<Layer>, locks: List<Lock> }
  where every layer in layers { layer.drawings.size == length },
    every lock in locks { lock.end <= length }

// A cycle goes round from any of its frames. A mouth track plays once, from start to end.
pub type Kind = cycle | track

// Drawings that layers share by name, with one for each frame.
pub data Pattern { kind: Kind, name: Text, drawings: List<Text> } where drawings.size > 0

// All that a sheet's file holds, apart from its comments.
pub data Document { sheet: Sheet, patterns: List<Pattern> }
