// What edits mean, in the terms that the claims in edits.stet use. None of this runs, and it shares
// no helper with the code that it describes.
import ./edits { Edit, Holds, Insertion }
import ./sheets { Document, Layer, Link, Lock, Notation, Pattern, Sheet, max_frames }

// How many frames longer the edit makes the sheet.
pub spec fn gain(each: Edit) -> Int {
  match each.change {
    :cut(cut) => cut.start - cut.end
    :insert(insertion) => insertion.length
  }
}

pub spec fn total_gain(edits: [Edit]) -> Int { edits.sum(each => gain(each)) }

pub spec fn cuts(each: Edit, frame: Int) -> Bool {
  each.change is :cut(cut) and cut.start <= frame < cut.end
}

pub spec fn is_cut(frame: Int, edits: [Edit]) -> Bool {
  any each in edits { cuts(each, frame) }
}

// The first frame that comes after the edit.
pub spec fn next_frame(each: Edit) -> Int {
  match each.change {
    :cut(cut) => cut.end
    :insert(insertion) => insertion.frame + if insertion.side == :after { 1 } else { 0 }
  }
}

// The first frame that doesn't come before the edit.
pub spec fn first_frame(each: Edit) -> Int {
  if each.change is :cut(cut) { cut.start } else { next_frame(each) }
}

// Where a frame ends up, if it isn't cut.
pub spec fn new_frame(frame: Int, edits: [Edit]) -> Int {
  frame + edits.sum(each => if next_frame(each) <= frame { gain(each) } else { 0 })
}

// Where the frames that edits[at] inserts begin.
pub spec fn new_start(edits: [Edit], at: Int) -> Int {
  if 0 <= at < edits.size { first_frame(edits[at]) + total_gain(edits[..at]) } else { 0 }
}

// The holds' drawings, with one for each frame.
pub spec fn spelled_out(holds: Holds) -> [Text] {
  claim result.size > 0

  holds.flat_map(hold => range_list(0, hold.length).map(_ => hold.drawing))
}

pub spec fn cycle_named(name: Text, patterns: [Pattern]) -> Int? {
  patterns.find_where(pattern => pattern.kind == :cycle and pattern.name == name)
}

// What a cycle shows after it has run for this many frames.
pub spec fn drawing_in(patterns: [Pattern], cycle: Int, place: Int) -> Text? {
  round = (try patterns.get(cycle)).drawings
  round.get(place % round.size)
}

pub spec fn inserted(layer: Layer, patterns: [Pattern], insertion: Insertion, step: Int) -> Text? {
  fill = insertion.fills.get(layer.name) else return layer.drawings.get(insertion.frame)
  match fill.source {
    :holds(holds) => spelled_out(holds).get(step % spelled_out(holds).size)
    :cycle(name, phase) => drawing_in(patterns, try cycle_named(name, patterns), phase + step)
  }
}

// If edits[at] is an insertion, the new drawings have all its frames, in the right place.
pub spec fn has_insertion(
  drawings: [Text],
  before: Layer,
  patterns: [Pattern],
  edits: [Edit],
  at: Int,
) -> Bool {
  if edits.get(at) is some(each) and each.change is :insert(insertion) {
    0 <= new_start(edits, at) <= drawings.size - insertion.length
      and every step in 0..insertion.length {
        drawings.get(new_start(edits, at) + step) == inserted(before, patterns, insertion, step)
      }
  } else {
    true
  }
}

// Each frame that isn't cut has kept its drawing, and each new one has the drawing it was given.
pub spec fn is_edited(after: Layer, before: Layer, patterns: [Pattern], edits: [Edit]) -> Bool {
  after.name == before.name
    and after.drawings.size == before.drawings.size + total_gain(edits)
    and every frame, drawing in before.drawings {
      if not is_cut(frame, edits) { after.drawings.get(new_frame(frame, edits)) == drawing }
    }
    and every at in 0..edits.size { has_insertion(after.drawings, before, patterns, edits, at) }
}

// A cut takes some of the line and leaves some, or new frames go between two of the line's.
pub spec fn splits(each: Edit, lock: Lock) -> Bool {
  match each.change {
    :cut(cut) => {
      cut.start < lock.end
        and lock.start < cut.end
        and (lock.start < cut.start or cut.end < lock.end)
    }
    :insert(_) => lock.start < next_frame(each) < lock.end
  }
}

pub spec fn is_in_order(edits: [Edit]) -> Bool {
  every later in 0..edits.size {
    every earlier in 0..later { next_frame(edits[earlier]) <= first_frame(edits[later]) }
  }
}

// The edit names only frames and layers that the sheet has, and holds no frame that's cut.
pub spec fn fits(each: Edit, sheet: Sheet, edits: [Edit]) -> Bool {
  match each.change {
    :cut(cut) => cut.end <= sheet.length
    :insert(insertion) => {
      insertion.frame < sheet.length
        and not is_cut(insertion.frame, edits)
        and every name, _ in insertion.fills {
          any layer in sheet.layers { layer.name == name }
        }
    }
  }
}

// Some frame is in both cuts.
pub spec fn overlap(one: Edit, other: Edit) -> Bool {
  one.change is :cut(a) and other.change is :cut(b) and a.start < b.end and b.start < a.end
}

pub spec fn are_apart(edits: [Edit]) -> Bool {
  every later in 0..edits.size {
    every earlier in 0..later { not overlap(edits[earlier], edits[later]) }
  }
}

// This doesn't depend on the order of the edits.
pub spec fn are_allowed(edits: [Edit], sheet: Sheet) -> Bool {
  are_apart(edits) and every each in edits { fits(each, sheet, edits) } and every each in edits {
    every lock in sheet.locks { not splits(each, lock) }
  }
}

// The word names a cycle or a track, and the layer has no drawing of that name.
pub spec fn is_no_drawing(word: Text, layer_name: Text, document: Document) -> Bool {
  any pattern in document.patterns { pattern.name == word }
    and every layer in document.sheet.layers {
      layer.name != layer_name or not layer.drawings.has(word)
    }
}

// No `show` line takes a cycle or a track for a drawing.
pub spec fn shows_only_drawings(edits: [Edit], document: Document) -> Bool {
  every each in edits {
    if each.change is :insert(insertion) {
      every name, fill in insertion.fills {
        if fill.source is :holds(holds) {
          every hold in holds { not is_no_drawing(hold.drawing, name, document) }
        }
      }
    }
  }
}

// Each `loop` line names a cycle, and starts from a frame that the cycle has.
pub spec fn loops_only_cycles(edits: [Edit], patterns: [Pattern]) -> Bool {
  every each in edits {
    if each.change is :insert(insertion) {
      every _, fill in insertion.fills {
        if fill.source is :cycle(name, phase) {
          cycle_named(name, patterns) is some(index) and phase < patterns[index].drawings.size
        }
      }
    }
  }
}

// The edited sheet fits the format, and its layers have no more cells than the limit.
pub spec fn has_room(edits: [Edit], sheet: Sheet, max_cells: Int) -> Bool {
  length = sheet.length + total_gain(edits)
  length <= max_frames and length * sheet.layers.size <= max_cells
}

pub spec fn is_gone(lock: Lock, edits: [Edit]) -> Bool {
  every frame in lock.start..lock.end { is_cut(frame, edits) }
}

// The line's frames are all kept, still follow one another, and are locked under its name.
pub spec fn is_whole(lock: Lock, edits: [Edit], new_locks: [Lock]) -> Bool {
  any moved in new_locks { moved.name == lock.name and follows(moved, lock, edits) }
}

pub spec fn follows(moved: Lock, lock: Lock, edits: [Edit]) -> Bool {
  moved.end - moved.start == lock.end - lock.start and every frame in lock.start..lock.end {
    not is_cut(frame, edits) and new_frame(frame, edits) == moved.start + frame - lock.start
  }
}

// Every layer has the new length, and the intended drawing in each frame.
pub spec fn has_edited_frames(
  after: Sheet,
  before: Sheet,
  patterns: [Pattern],
  edits: [Edit],
) -> Bool {
  after.length == before.length + total_gain(edits)
    and after.layers.size == before.layers.size
    and every at, layer in before.layers { is_edited(after.layers[at], layer, patterns, edits) }
}

// Nobody's line is broken up: it's gone altogether, or it's all there, in one piece and locked.
// Nothing else becomes locked.
pub spec fn has_moved_locks(after: Sheet, before: Sheet, edits: [Edit]) -> Bool {
  every lock in before.locks { is_gone(lock, edits) or is_whole(lock, edits, after.locks) }
    and every moved in after.locks {
      any lock in before.locks { follows(moved, lock, edits) }
    }
}

// None of the link's frames is cut, and nothing is inserted between two of them.
pub spec fn is_unbroken(link: Link, edits: [Edit]) -> Bool {
  every each in edits {
    next_frame(each) <= link.start or link.end <= first_frame(each)
  }
}

// Where the link's frame ends up, the moved link ties it to the same place in the same pattern.
pub spec fn carries(moved: Link, link: Link, frame: Int, edits: [Edit]) -> Bool {
  moved.pattern == link.pattern
    and moved.start <= new_frame(frame, edits) < moved.end
    and moved.phase + new_frame(frame, edits) - moved.start == link.phase + frame - link.start
}

// Each of the link's frames before `end` is cut, or else carried by one of the new links.
pub spec fn is_carried(new_links: [Link], link: Link, end: Int, edits: [Edit]) -> Bool {
  every frame in link.start..min(end, link.end) {
    is_cut(frame, edits) or any moved in new_links { carries(moved, link, frame, edits) }
  }
}

// Each frame that isn't cut is still linked, if it was in a loop or in a play that's unbroken.
pub spec fn has_moved_links(
  after: Notation,
  before: Notation,
  patterns: [Pattern],
  edits: [Edit],
) -> Bool {
  every link in before.links {
    if patterns.get(link.pattern)?.kind == :cycle or is_unbroken(link, edits) {
      is_carried(after.links, link, link.end, edits)
    }
  }
}

// Edits go by their frames. Between two frames, `after` the first is ahead of `before` the second.
pub spec fn is_ahead(one: Edit, other: Edit) -> Bool {
  if first_frame(one) != first_frame(other) { return first_frame(one) < first_frame(other) }
  if next_frame(one) != next_frame(other) { return next_frame(one) < next_frame(other) }
  one.change is :insert(a) and other.change is :insert(b) and a.side == :after and b.side == :before
}

// These are just the listed edits, each of them once. They're in order, and ties keep the list's.
pub spec fn is_arranged(edits: [Edit], listed: [Edit]) -> Bool {
  edits.sorted((a, b) => is_ahead(a, b)) and keeps_ties(edits, listed, (a, b) => is_ahead(a, b))
}

// All that a list of edits, in any order, has to do to a document.
pub spec fn is_outcome(after: Document, before: Document, listed: [Edit]) -> Bool {
  after.patterns == before.patterns and any edits: List<Edit> {
    is_arranged(edits, listed)
      and has_edited_frames(after.sheet, before.sheet, before.patterns, edits)
      and has_moved_locks(after.sheet, before.sheet, edits)
      and every at, notation in before.notations {
        has_moved_links(after.notations[at], notation, before.patterns, edits)
      }
  }
}

// Arranging a list changes neither whether it's allowed nor what it adds, and if it's allowed, each
// edit then ends before the next begins.
pub proof fn order_is_no_obstacle(edits: [Edit], listed: [Edit], sheet: Sheet) {
  require is_arranged(edits, listed)
  claim total_gain(edits) == total_gain(listed)
  claim are_allowed(edits, sheet) == are_allowed(listed, sheet)
  claim if are_allowed(edits, sheet) { is_in_order(edits) }

  permutation_sum(edits, listed, each => gain(each))
}

// A frame that lies between two edits is moved by all the earlier ones, and by no later one.
pub proof fn moves_between(edits: [Edit], count: Int, frame: Int) {
  require 0 <= count <= edits.size
  require every at in 0..edits.size { (next_frame(edits[at]) <= frame) == (at < count) }
  claim new_frame(frame, edits) == frame + total_gain(edits[..count])
  decreases edits.size

  if edits.size > 0 {
    moves_between(edits[..edits.size - 1], min(count, edits.size - 1), frame)
  }
}
