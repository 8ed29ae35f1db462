// What carrying must never do, said of the edited layer's drawings. None of this runs.
import ./carry_rules {
  Strip, added, drawing_in, earlier_frame, first_joined, later_frame, place_in, run_at,
}
import ./edit_rules {
  edits_before, first_frame, is_cut, is_edited, new_frame, new_start, next_frame,
}
import ./sheets { Layer, Link, Lock }

// None of the edits in start..end carries the run.
spec fn rests(run: Link, strip: Strip, start: Int, end: Int) -> Bool {
  every at in start..end {
    not strip.is_carried_by(at) or run_at(later_frame(strip.edits[at]), strip.runs) != run
  }
}

proof fn keeps_its_lead(run: Link, strip: Strip, start: Int, end: Int) {
  require 0 <= start <= end, rests(run, strip, start, end)
  claim strip.lead(run, end) == strip.lead(run, start)
  decreases end

  if start < end { keeps_its_lead(run, strip, start, end - 1) }
}

// A frame outside the runs that are carried keeps its drawing, and an insertion there holds it,
// unless a line fills the layer.
pub proof fn changes_only_carried_runs(after: Layer, strip: Strip, frame: Int, at: Int) {
  require is_edited(after, strip), strip.has_true_runs(), 0 <= frame < strip.layer.drawings.size
  require if run_at(frame, strip.runs) is some(run) { rests(run, strip, 0, strip.edits.size) }

  spec drawing = strip.layer.drawings[frame]
  claim is_cut(frame, strip.edits) or after.drawings.get(new_frame(frame, strip.edits)) == drawing
  claim if strip.edits.get(at)?.change is some(:insert(insertion))
      and insertion.frame == frame
      and not insertion.fills.has(strip.layer.name) {
    every step in 0..insertion.length {
      after.drawings.get(new_start(strip.edits, at) + step) == drawing
    }
  }

  if run_at(frame, strip.runs) is some(run) {
    keeps_its_lead(run, strip, 0, edits_before(frame, strip.edits))
    if 0 <= at < strip.edits.size { keeps_its_lead(run, strip, 0, at) }
  }
}

// A line stays in sync with its sound: a run that lies wholly inside a lock keeps its drawings,
// unless a `carry` names its layer.
pub proof fn keeps_lip_sync(after: Layer, strip: Strip, run: Link, lock: Lock, frame: Int) {
  require is_edited(after, strip), strip.has_true_runs()
  require strip.runs.has(run), strip.locks.has(lock)
  require lock.start <= run.start <= frame < run.end <= lock.end
  require every each in strip.edits { not each.carried.has(strip.layer.name) }
  claim is_cut(frame, strip.edits)
    or after.drawings.get(new_frame(frame, strip.edits)) == strip.layer.drawings[frame]

  changes_only_carried_runs(after, strip, frame, 0)
}

// Where an edit carries a layer, the run's frame before it, the new frames and the run's frame
// after it show one place of the cycle after another. Other edits there may hold the cycle up, but
// if one of them carries it too, see `two_carries_follow_on`.
pub proof fn never_skips_or_repeats(
  after: Layer,
  strip: Strip,
  at: Int,
  earlier: Link,
  later: Link,
) {
  spec edits = strip.edits

  require is_edited(after, strip), strip.has_true_runs(), strip.is_carried_by(at)
  require run_at(earlier_frame(edits, at), strip.runs) == earlier,
    run_at(later_frame(edits[at]), strip.runs) == later

  spec place = strip.left_off(at)
  spec last = first_frame(edits[first_joined(edits, at)]) - 1
  spec next = next_frame(edits[at])
  claim if earlier.start <= last < earlier.end
      and not is_cut(last, edits)
      and edits_before(last, edits) <= at
      and rests(earlier, strip, edits_before(last, edits), at) {
    after.drawings.get(new_frame(last, edits))
      == drawing_in(strip.patterns, later.pattern, place - 1)
  }

  claim every step in 0..added(edits[at]) {
    after.drawings.get(new_start(edits, at) + step)
      == drawing_in(strip.patterns, later.pattern, place + step)
  }

  claim if later.start <= next < later.end
      and not is_cut(next, edits)
      and at < edits_before(next, edits)
      and rests(later, strip, at + 1, edits_before(next, edits)) {
    after.drawings.get(new_frame(next, edits))
      == drawing_in(strip.patterns, later.pattern, place + added(edits[at]))
  }

  size = strip.patterns[later.pattern].drawings.size
  prove strip.lead(later, at + 1)
    == (place + added(edits[at]) - place_in(later, next)).floor_mod(size)
  makes_up_the_difference(place_in(later, next), place + added(edits[at]), size)
  prove if later.start <= next < later.end { run_at(next, strip.runs) == later }
  prove if later.start <= next < later.end {
    strip.shown(next, at + 1) == drawing_in(strip.patterns, later.pattern, place + added(edits[at]))
  }

  if edits_before(last, edits) <= at and rests(earlier, strip, edits_before(last, edits), at) {
    keeps_its_lead(earlier, strip, edits_before(last, edits), at)
  }

  if at < edits_before(next, edits) and rests(later, strip, at + 1, edits_before(next, edits)) {
    keeps_its_lead(later, strip, at + 1, edits_before(next, edits))
  }
}

proof fn makes_up_the_difference(from: Int, to: Int, size: Int) {
  require from >= 0, to >= 0, size > 0
  claim (from + (to - from).floor_mod(size)) % size == to % size
}

// If two edits carry a run with no frame between them, the second starts where the first stopped.
pub proof fn two_carries_follow_on(strip: Strip, first: Int, second: Int, run: Link) {
  spec edits = strip.edits

  require first < second,
    strip.is_carried_by(first),
    strip.is_carried_by(second),
    run.pattern < strip.patterns.size
  require run_at(later_frame(edits[first]), strip.runs) == run,
    run_at(earlier_frame(edits, second), strip.runs) == run
  require next_frame(edits[first]) == first_frame(edits[first_joined(edits, second)]),
    rests(run, strip, first + 1, second)

  spec size = strip.patterns[run.pattern].drawings.size
  claim strip.left_off(second).floor_mod(size)
    == (strip.left_off(first) + added(edits[first])).floor_mod(size)

  keeps_its_lead(run, strip, first + 1, second)
}
