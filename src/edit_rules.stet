// What edits mean, in the terms that the claims in refusals.stet and splicing.stet use. None of
// this runs, and it shares no helper with the code that it describes.
import ./carry_rules { Strip, added, are_runs, drawing_in, goes_forward, is_loop, place_in, run_at }
import ./edits { Edit, Holds, Insertion }
import ./sheets { Document, Layer, Link, Lock, Notation, Pattern, Sheet, max_frames }

// How many frames longer the edit makes the sheet.
pub spec fn gain(each: Edit) -> Int {
  match each.change {
    :cut(cut) => cut.start - cut.end
    :insert(insertion) => insertion.length
  }
}

pub spec fn total_gain(edits: [Edit]) -> Int { edits.sum(each => gain(each)) }

// totals[n] is how much longer the first n edits make the sheet.
pub spec fn are_running_gains(totals: [Int], edits: [Edit]) -> Bool {
  totals.size == edits.size + 1
    and every count, total in totals { total == total_gain(edits[..count]) }
}

pub spec fn cuts(each: Edit, frame: Int) -> Bool {
  each.change is :cut(cut) and cut.start <= frame < cut.end
}

pub spec fn is_cut(frame: Int, edits: [Edit]) -> Bool {
  any each in edits { cuts(each, frame) }
}

// The first frame that comes after the edit.
pub spec fn next_frame(each: Edit) -> Int {
  match each.change {
    :cut(cut) => cut.end
    :insert(insertion) => insertion.frame + if insertion.side == :after { 1 } else { 0 }
  }
}

// The first frame that doesn't come before the edit.
pub spec fn first_frame(each: Edit) -> Int {
  if each.change is :cut(cut) { cut.start } else { next_frame(each) }
}

// Where a frame ends up, if it isn't cut.
pub spec fn new_frame(frame: Int, edits: [Edit]) -> Int {
  frame + edits.sum(each => if next_frame(each) <= frame { gain(each) } else { 0 })
}

// Where the frames that edits[at] inserts begin.
pub spec fn new_start(edits: [Edit], at: Int) -> Int {
  if 0 <= at < edits.size { first_frame(edits[at]) + total_gain(edits[..at]) } else { 0 }
}

// The holds' drawings, with one for each frame.
pub spec fn spelled_out(holds: Holds) -> [Text] {
  claim result.size > 0

  holds.flat_map(hold => range_list(0, hold.length).map(_ => hold.drawing))
}

pub spec fn cycle_named(name: Text, patterns: [Pattern]) -> Int? {
  patterns.find_where(pattern => pattern.kind == :cycle and pattern.name == name)
}

// The map has the index of each cycle, by its name.
pub spec fn are_cycles(cycles: Map<Text, Size>, patterns: [Pattern]) -> Bool {
  every name: Text { cycles.get(name) == cycle_named(name, patterns) }
}

// If edits[at] inserts frames of a cycle, this is that cycle and the place that they start from.
pub spec fn inserted_cycle(strip: Strip, at: Int) -> (Int, Int)? {
  :insert(insertion) = (try strip.edits.get(at)).change else return none
  if strip.is_carried_by(at) {
    return ((try run_at(insertion.frame, strip.runs)).pattern, strip.left_off(at))
  }

  :cycle(name, phase) = (try insertion.fills.get(strip.layer.name)).content else return none
  (try cycle_named(name, strip.patterns), phase)
}

pub spec fn inserted(strip: Strip, at: Int, insertion: Insertion, step: Int) -> Text? {
  if inserted_cycle(strip, at) is some((cycle, place)) {
    return drawing_in(strip.patterns, cycle, place + step)
  }

  some(:holds(holds)) =
    insertion.fills.get(strip.layer.name)?.content else return strip.shown(insertion.frame, at)
  spelled_out(holds).get(step % spelled_out(holds).size)
}

// If edits[at] is an insertion, the new drawings have all its frames, in the right place.
pub spec fn has_insertion(drawings: [Text], strip: Strip, at: Int) -> Bool {
  if strip.edits.get(at) is some(each) and each.change is :insert(insertion) {
    0 <= new_start(strip.edits, at) <= drawings.size - insertion.length
      and every step in 0..insertion.length {
        drawings.get(new_start(strip.edits, at) + step) == inserted(strip, at, insertion, step)
      }
  } else {
    true
  }
}

// How many of the edits come before the frame.
pub spec fn edits_before(frame: Int, edits: [Edit]) -> Int {
  edits.count(each => next_frame(each) <= frame)
}

// Each frame before `end` that isn't cut has its drawing, from wherever the edits before it have
// carried its run.
pub spec fn has_kept_frames(drawings: [Text], strip: Strip, end: Int) -> Bool {
  every frame in 0..end {
    is_cut(frame, strip.edits)
      or (0 <= new_frame(frame, strip.edits) < drawings.size
        and drawings[new_frame(frame, strip.edits)]
          == strip.shown(frame, edits_before(frame, strip.edits)))
  }
}

// So does every frame of the layer, and each new one has the drawing it was given.
pub spec fn is_edited(after: Layer, strip: Strip) -> Bool {
  length = strip.layer.drawings.size
  after.name == strip.layer.name
    and after.drawings.size == length + total_gain(strip.edits)
    and has_kept_frames(after.drawings, strip, length)
    and every at in 0..strip.edits.size { has_insertion(after.drawings, strip, at) }
}

// A cut takes some of the line and leaves some, or new frames go between two of the line's.
pub spec fn splits(each: Edit, lock: Lock) -> Bool {
  match each.change {
    :cut(cut) => {
      cut.start < lock.end
        and lock.start < cut.end
        and (lock.start < cut.start or cut.end < lock.end)
    }
    :insert(_) => lock.start < next_frame(each) < lock.end
  }
}

pub spec fn is_in_order(edits: [Edit]) -> Bool {
  every later in 0..edits.size {
    every earlier in 0..later { next_frame(edits[earlier]) <= first_frame(edits[later]) }
  }
}

// The edit names only frames and layers that the sheet has, and holds no frame that's cut.
pub spec fn fits(each: Edit, sheet: Sheet, edits: [Edit]) -> Bool {
  match each.change {
    :cut(cut) => cut.end <= sheet.length
    :insert(insertion) => {
      insertion.frame < sheet.length
        and not is_cut(insertion.frame, edits)
        and every name, _ in insertion.fills {
          any layer in sheet.layers { layer.name == name }
        }
    }
  }
}

// Some frame is in both cuts.
pub spec fn overlap(one: Edit, other: Edit) -> Bool {
  one.change is :cut(a) and other.change is :cut(b) and a.start < b.end and b.start < a.end
}

pub spec fn are_apart(edits: [Edit]) -> Bool {
  every later in 0..edits.size {
    every earlier in 0..later { not overlap(edits[earlier], edits[later]) }
  }
}

// This doesn't depend on the order of the edits.
pub spec fn are_allowed(edits: [Edit], sheet: Sheet) -> Bool {
  are_apart(edits) and every each in edits { fits(each, sheet, edits) } and every each in edits {
    every lock in sheet.locks { not splits(each, lock) }
  }
}

// The word names a cycle or a track, and the layer has no drawing of that name.
pub spec fn is_no_drawing(word: Text, layer_name: Text, document: Document) -> Bool {
  any pattern in document.patterns { pattern.name == word }
    and every layer in document.sheet.layers {
      layer.name != layer_name or not layer.drawings.has(word)
    }
}

// No `show` line takes a cycle or a track for a drawing.
pub spec fn shows_only_drawings(edits: [Edit], document: Document) -> Bool {
  every each in edits {
    if each.change is :insert(insertion) {
      every name, fill in insertion.fills {
        if fill.content is :holds(holds) {
          every hold in holds { not is_no_drawing(hold.drawing, name, document) }
        }
      }
    }
  }
}

// Each `loop` line names a cycle, and starts from a frame that the cycle has.
pub spec fn loops_only_cycles(edits: [Edit], patterns: [Pattern]) -> Bool {
  every each in edits {
    if each.change is :insert(insertion) {
      every _, fill in insertion.fills {
        if fill.content is :cycle(name, phase) {
          cycle_named(name, patterns) is some(index) and phase < patterns[index].drawings.size
        }
      }
    }
  }
}

pub spec fn are_layer_names(names: Set<Text>, sheet: Sheet) -> Bool {
  every name: Text {
    names.has(name) == any layer in sheet.layers { layer.name == name }
  }
}

pub spec fn carries_only_layers(edits: [Edit], sheet: Sheet) -> Bool {
  every each in edits {
    every name, _ in each.carried {
      any layer in sheet.layers { layer.name == name }
    }
  }
}

// All the checks that don't depend on a layer's runs.
pub spec fn are_acceptable(edits: [Edit], document: Document, max_cells: Int) -> Bool {
  are_allowed(edits, document.sheet)
    and has_room(edits, document.sheet, max_cells)
    and shows_only_drawings(edits, document)
    and loops_only_cycles(edits, document.patterns)
    and carries_only_layers(edits, document.sheet)
}

// The edited sheet fits the format, and its layers have no more cells than the limit.
pub spec fn has_room(edits: [Edit], sheet: Sheet, max_cells: Int) -> Bool {
  length = sheet.length + total_gain(edits)
  length <= max_frames and length * sheet.layers.size <= max_cells
}

pub spec fn is_gone(lock: Lock, edits: [Edit]) -> Bool {
  every frame in lock.start..lock.end { is_cut(frame, edits) }
}

// The line's frames are all kept, still follow one another, and are locked under its name.
pub spec fn is_whole(lock: Lock, edits: [Edit], new_locks: [Lock]) -> Bool {
  any moved in new_locks { moved.name == lock.name and follows(moved, lock, edits) }
}

pub spec fn follows(moved: Lock, lock: Lock, edits: [Edit]) -> Bool {
  moved.end - moved.start == lock.end - lock.start and every frame in lock.start..lock.end {
    not is_cut(frame, edits) and new_frame(frame, edits) == moved.start + frame - lock.start
  }
}

// Nobody's line is broken up: it's gone altogether, or it's all there, in one piece and locked.
// Nothing else becomes locked.
pub spec fn has_moved_locks(after: Sheet, before: Sheet, edits: [Edit]) -> Bool {
  every lock in before.locks { is_gone(lock, edits) or is_whole(lock, edits, after.locks) }
    and every moved in after.locks {
      any lock in before.locks { follows(moved, lock, edits) }
    }
}

// None of the link's frames is cut, and nothing is inserted between two of them.
pub spec fn is_unbroken(link: Link, edits: [Edit]) -> Bool {
  every each in edits {
    next_frame(each) <= link.start or link.end <= first_frame(each)
  }
}

// Where the link's frame ends up, the moved link ties it to the same pattern. It's at the same
// place there, or as far ahead as its run has been carried.
pub spec fn keeps(moved: Link, link: Link, frame: Int, strip: Strip) -> Bool {
  moved.pattern == link.pattern
    and moved.start <= new_frame(frame, strip.edits) < moved.end
    and place_in(moved, new_frame(frame, strip.edits))
      == place_in(link, frame) + strip.lead_at(frame, edits_before(frame, strip.edits))
}

// Each of the link's frames before `end` is cut, or else kept by one of the new links.
pub spec fn is_kept(new_links: [Link], link: Link, end: Int, strip: Strip) -> Bool {
  every frame in link.start..min(end, link.end) {
    is_cut(frame, strip.edits) or any moved in new_links { keeps(moved, link, frame, strip) }
  }
}

// This is the link for the frames of a cycle that edits[at] inserts, if it inserts any.
pub spec fn is_inserted_loop(maybe: Link?, strip: Strip, at: Int) -> Bool {
  (cycle, place) = inserted_cycle(strip, at) else return maybe is none
  maybe is some(link)
    and link.pattern == cycle
    and link.phase == place
    and link.start == new_start(strip.edits, at)
    and link.end == link.start + added(strip.edits[at])
}

// Each frame that isn't cut is still linked, if it was in a loop or in a play that's unbroken.
pub spec fn is_moved(new_links: [Link], link: Link, strip: Strip) -> Bool {
  not (is_loop(link, strip.patterns) or is_unbroken(link, strip.edits))
    or is_kept(new_links, link, link.end, strip)
}

// That goes for every link. New frames are linked too, if they're carried or a `loop` line fills
// them.
pub spec fn has_moved_links(after: Notation, before: Notation, strip: Strip) -> Bool {
  every link in before.links { is_moved(after.links, link, strip) }
    and every at in 0..strip.edits.size {
      inserted_cycle(strip, at) is none
        or any link in after.links { is_inserted_loop(link, strip, at) }
    }
}

// Edits go by their frames. Between two frames, `after` the first is ahead of `before` the second.
pub spec fn is_ahead(one: Edit, other: Edit) -> Bool {
  if first_frame(one) != first_frame(other) { return first_frame(one) < first_frame(other) }
  if next_frame(one) != next_frame(other) { return next_frame(one) < next_frame(other) }
  one.change is :insert(a) and other.change is :insert(b) and a.side == :after and b.side == :before
}

// These are just the listed edits, each of them once. They're in order, and ties keep the list's.
pub spec fn is_arranged(edits: [Edit], listed: [Edit]) -> Bool {
  edits.sorted((a, b) => is_ahead(a, b)) and keeps_ties(edits, listed, (a, b) => is_ahead(a, b))
}

// The document's layer at this index, with these runs.
pub spec fn strip_of(document: Document, at: Int, runs: [Link], edits: [Edit]) -> Strip? {
  layer = try document.sheet.layers.get(at)
  if not are_runs(runs, document.notations[at].links, document.patterns) { return none }
  Strip { layer, runs, locks: document.sheet.locks, patterns: document.patterns, edits }
}

// The layer has the intended drawings and links, and was carried wherever it was named.
pub spec fn is_layer_outcome(
  layer: Layer,
  notation: Notation,
  before: Document,
  at: Int,
  edits: [Edit],
) -> Bool {
  any runs: List<Link> {
    strip_of(before, at, runs, edits) is some(strip)
      and strip.has_true_runs()
      and not strip.is_refused()
      and is_edited(layer, strip)
      and has_moved_links(notation, before.notations[at], strip)
  }
}

// A `carry` line names a layer where it can't be carried.
pub spec fn names_the_uncarriable(edits: [Edit], document: Document) -> Bool {
  any at in 0..document.notations.size {
    any runs: List<Link> {
      strip_of(document, at, runs, edits) is some(strip) and strip.is_refused()
    }
  }
}

// All that a list of edits, in any order, has to do to a document.
pub spec fn is_outcome(after: Document, before: Document, listed: [Edit]) -> Bool {
  after.patterns == before.patterns
    and after.sheet.layers.size == before.sheet.layers.size
    and any edits: List<Edit> {
      is_arranged(edits, listed)
        and after.sheet.length == before.sheet.length + total_gain(edits)
        and has_moved_locks(after.sheet, before.sheet, edits)
        and every at, layer in after.sheet.layers {
          is_layer_outcome(layer, after.notations[at], before, at, edits)
        }
    }
}

// Arranging a list changes neither whether it's allowed nor what it adds, and if it's allowed, each
// edit then ends before the next begins.
pub proof fn order_is_no_obstacle(edits: [Edit], listed: [Edit], sheet: Sheet) {
  require is_arranged(edits, listed)
  claim total_gain(edits) == total_gain(listed)
  claim are_allowed(edits, sheet) == are_allowed(listed, sheet)
  claim if are_allowed(edits, sheet) { is_in_order(edits) and goes_forward(edits) }

  permutation_sum(edits, listed, each => gain(each))
}

// A frame that lies between two edits is moved by all the earlier ones, and by no later one.
pub proof fn moves_between(edits: [Edit], count: Int, frame: Int) {
  require 0 <= count <= edits.size
  require every at in 0..edits.size { (next_frame(edits[at]) <= frame) == (at < count) }
  claim new_frame(frame, edits) == frame + total_gain(edits[..count])
  claim edits_before(frame, edits) == count
  decreases edits.size

  if edits.size > 0 {
    moves_between(edits[..edits.size - 1], min(count, edits.size - 1), frame)
  }
}
