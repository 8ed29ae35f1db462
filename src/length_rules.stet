// What a `length` line means, in the terms that the claims in running_time.stet use. None of this
// runs, and it shares no helper with the code that it describes.
import ./carry_rules { is_loop }
import ./sheets { Document, Layer, Link, Lock, Notation, Pattern, Sheet }

// The line's first frame would be kept, and its last dropped.
pub spec fn is_split_at(lock: Lock, length: Int) -> Bool {
  lock.start < length and not lock.end - 1 < length
}

pub spec fn can_fit(sheet: Sheet, length: Int, max_cells: Int) -> Bool {
  sheet.length > 0
    and length * sheet.layers.size <= max_cells
    and every lock in sheet.locks { not is_split_at(lock, length) }
}

// The layer has just that many frames. Those that it keeps have their drawings, and any others hold
// its last.
pub spec fn is_fitted_layer(after: Layer, before: Layer, length: Int) -> Bool {
  after.name == before.name
    and after.drawings.size == length
    and every frame, drawing in after.drawings {
      if frame < before.drawings.size {
        drawing == before.drawings[frame]
      } else {
        before.drawings.last() == drawing
      }
    }
}

// Nobody's line is broken up: all its frames are dropped, or they're all there and still locked.
// Nothing else becomes locked.
pub spec fn has_whole_locks(after: Sheet, before: Sheet) -> Bool {
  every lock in before.locks { after.length <= lock.start or after.locks.has(lock) }
    and every lock in after.locks { before.locks.has(lock) and lock.end <= after.length }
}

// The link has frames that are kept, and is a loop or else a play that's whole.
pub spec fn stays_linked(link: Link, patterns: [Pattern], length: Int) -> Bool {
  link.start < length and (is_loop(link, patterns) or link.end <= length)
}

// The new link has just the old one's kept frames, each at the same place in the same pattern.
pub spec fn is_kept_part(part: Link, link: Link, length: Int) -> Bool {
  (part.pattern, part.phase, part.start) == (link.pattern, link.phase, link.start)
    and part.end == min(link.end, length)
}

// Those frames are still linked and no others are, so added frames and a split play count as holds.
pub spec fn has_kept_links(
  after: Notation,
  before: Notation,
  patterns: [Pattern],
  length: Int,
) -> Bool {
  after.used == before.used
    and every link in before.links {
      if stays_linked(link, patterns, length) {
        any part in after.links { is_kept_part(part, link, length) }
      }
    }
    and every part in after.links {
      any link in before.links {
        stays_linked(link, patterns, length) and is_kept_part(part, link, length)
      }
    }
}

// All that a `length` line has to do to a document.
pub spec fn is_fitted(after: Document, before: Document, length: Int) -> Bool {
  after.sheet.length == length
    and after.patterns == before.patterns
    and after.sheet.layers.size == before.sheet.layers.size
    and has_whole_locks(after.sheet, before.sheet)
    and every at, layer in after.sheet.layers {
      is_fitted_layer(layer, before.sheet.layers[at], length)
        and has_kept_links(after.notations[at], before.notations[at], before.patterns, length)
    }
}
