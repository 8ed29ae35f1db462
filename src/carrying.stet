// Works out how far carrying brings each of a layer's runs round its cycle.
import ./carry_rules { Strip, are_runs, earlier_frame, goes_forward, is_inside_a_lock, later_frame }
import ./edit_rules { is_in_order }
import ./edits { Edit }
import ./refusals { Refusal }
import ./sheets { Layer, Link, Lock, Notation, Pattern }

// An edit carries a cycle on from the place where the earlier run left off, and the later one
// follows on. They're the same run, unless the edit is a cut that joins two.
pub data Carry { earlier: Link, later: Link, place: Size }

// What's left of the run is this many frames further round its cycle than the input had it.
data Lead { run: Link, frames: Size }

// One layer's way through the edits. Each edit has its place in `carries`. Once n edits have taken
// effect, leads[n] is that of the run that was carried last. Any run before that is over, and none
// after it has been carried yet.
pub type Course {
  pub readonly layer: read Layer,
  pub readonly runs: Notation,
  pub readonly locks: [Lock],
  pub readonly patterns: [Pattern],
  pub readonly edits: [Edit],
  pub readonly carries: List<Carry?>,
  leads: List<Lead?>,
}
  claim @strip().has_true_runs() and goes_forward(@edits)
  claim @carries.size == @edits.size
    and every at, carry in @carries { is_carry(carry, @strip(), at) }
  claim @leads.size == @edits.size + 1
    and every count, lead in @leads { is_latest(lead, @strip(), count) }

pub spec fn Course.strip(self) -> Strip {
  Strip { layer: @layer, runs: @runs.links, locks: @locks, patterns: @patterns, edits: @edits }
}

pub spec fn is_carry(maybe: Carry?, strip: Strip, at: Int) -> Bool {
  carry = maybe else return not strip.is_carried_by(at)
  strip.is_carried_by(at)
    and carry_rules.run_at(earlier_frame(strip.edits, at), strip.runs) == carry.earlier
    and carry_rules.run_at(later_frame(strip.edits[at]), strip.runs) == carry.later
    and carry.place == strip.left_off(at)
}

// The lead is right for its run, no later run has one, and no edit to come goes back before it.
spec fn is_latest(latest: Lead?, strip: Strip, count: Int) -> Bool {
  lead = latest else return every run in strip.runs { strip.lead(run, count) == 0 }
  0 < count <= strip.edits.size
    and strip.runs.has(lead.run)
    and lead.frames == strip.lead(lead.run, count)
    and every run in strip.runs { run.start <= lead.run.start or strip.lead(run, count) == 0 }
    and lead.run.start <= later_frame(strip.edits[count - 1])
    and (count == strip.edits.size or lead.run.start <= earlier_frame(strip.edits, count))
}

pub fn Course.new(
  layer: Layer,
  notation: Notation,
  locks: [Lock],
  patterns: [Pattern],
  edits: [Edit],
) -> Course {
  proved require is_in_order(edits), goes_forward(edits)
  proved require every link in notation.links { link.is_true_of(layer.drawings, patterns) }
  claim any runs: List<Link> {
    strip = Strip { layer, runs, locks, patterns, edits }
    are_runs(runs, notation.links, patterns)
      and fails == strip.is_refused()
      and if succeeds { identical(result.strip(), strip) }
  }

  runs = runs_of(notation, patterns)
  spec strip = Strip { layer, runs: runs.links, locks, patterns, edits }
  prove strip.has_true_runs()

  dialogue = Dialogue(locks, layer.drawings.size)
  var carries = List<Carry?>(), leads: List<Lead?> = [none]
  for index in 0..edits.size {
    invariant carries.size == index and leads.size == index + 1
    invariant every at, carry in carries {
      is_carry(carry, strip, at) and not strip.is_refused_by(at)
    }

    invariant every count, lead in leads { is_latest(lead, strip, count) }

    carry = carry_through(layer, runs, dialogue, patterns, edits, index, leads[index])
    carries.push(carry)
    leads.push(
      if carry is some(made) { lead_after(made, edits[index], patterns) } else { leads[index] }
    )
  }

  Course { layer, runs, locks, patterns, edits, carries, leads }
}

// Returns a link for each run: loops of one cycle that are side by side and in step are joined.
fn runs_of(notation: Notation, patterns: [Pattern]) -> Notation {
  claim are_runs(result.links, notation.links, patterns)

  var runs = List<Link>()
  for at, link in notation.links {
    invariant are_runs(runs, notation.links[..at], patterns)
    invariant every run in runs { at > 0 and run.end <= notation.links[at - 1].end }

    if patterns[link.pattern].kind != :cycle { continue }
    if runs.last() is some(run) and is_in_step(run, link, patterns) {
      runs[runs.size - 1] = Link { ..run, end: link.end }
    } else {
      runs.push(link)
    }
  }

  Notation { links: runs }
}

fn is_in_step(run: Link, next: Link, patterns: [Pattern]) -> Bool {
  size = patterns[run.pattern].drawings.size
  next.pattern == run.pattern
    and next.start == run.end
    and next.phase % size == run.place_at(run.end) % size
}

// The locks, which may overlap. Each frame has the furthest end of those that it's in, or else 0.
type Dialogue { locks: [Lock], ends: List<Size> }
  claim every frame, end in @ends { is_furthest_end(end, frame, @locks) }

spec fn is_furthest_end(end: Int, frame: Int, locks: [Lock]) -> Bool {
  every lock in locks { not lock.start <= frame < lock.end or lock.end <= end }
    and (end == 0 or any lock in locks { lock.start <= frame and lock.end == end })
}

fn Dialogue.new(locks: [Lock], length: Size) -> Dialogue {
  claim identical(result.locks, locks)

  var ends = List.filled(length, Size(0))
  for lock in locks {
    for locked in lock.start..lock.end { ends[locked] = max(ends[locked], lock.end) }
  }

  Dialogue { locks, ends }
}

fn Dialogue.encloses(self, run: Link) -> Bool {
  claim result == is_inside_a_lock(run, @locks)

  run.end <= @ends[run.start]
}

// Returns the edits that take effect with this one. Cuts that touch all do so with the last of
// them.
fn taking_effect(edits: [Edit], index: Size) -> [Edit] {
  require index < edits.size
  claim identical(result, carry_rules.joined(edits, index))

  if index + 1 < edits.size and touch(edits[index], edits[index + 1]) { return edits[..0] }

  var first = index
  while first > 0 and touch(edits[first - 1], edits[first]) { first -= 1 }

  edits[first..index + 1]
}

fn touch(one: Edit, next: Edit) -> Bool {
  one.change is :cut(a) and next.change is :cut(b) and a.end == b.start
}

// Returns how edits[index] carries the layer, if it does.
fn carry_through(
  layer: Layer,
  runs: Notation,
  dialogue: Dialogue,
  patterns: [Pattern],
  edits: [Edit],
  index: Size,
  lead: Lead?,
) -> Carry? {
  spec strip = Strip { layer, runs: runs.links, locks: dialogue.locks, patterns, edits }
  proved require index < edits.size, strip.has_true_runs(), is_latest(lead, strip, index)
  claim succeeds == not strip.is_refused_by(index)
  claim if succeeds { is_carry(result, strip, index) }

  layer_name = layer.name
  joined = taking_effect(edits, index)
  if not joined.any(each => asks_to_carry(each, layer_name)) { return none }

  start = joined[0].start()
  end = joined[joined.size - 1].end()
  (before, after) = match joined[0].change {
    :cut(_) => (start - 1, end)
    :insert(insertion) => (Int(insertion.frame), insertion.frame)
  }

  naming_line = joined.filter_map(each => each.carried.get(layer_name)).first()
  if run_at(before, runs) is some(earlier)
      and run_at(after, runs) is some(later)
      and earlier.pattern == later.pattern {
    // A locked line has to stay in sync with its sound, unless the director says otherwise.
    if naming_line is none and (dialogue.encloses(earlier) or dialogue.encloses(later)) {
      return none
    }

    return Carry { earlier, later, place: earlier.place_at(start) + lead_at(before, lead) }
  }

  // A bare `carry` passes over the layers that can't be carried.
  line = try naming_line
  if joined[0].change is :cut(_) { fail Refusal.not_between_runs(line, layer_name) }
  fail Refusal.not_in_a_run(line, layer_name)
}

fn asks_to_carry(each: Edit, layer_name: Text) -> Bool {
  each.carried.has(layer_name) or (each.carries_others and not each.has_fill(layer_name))
}

fn run_at(frame: Int, runs: Notation) -> Link? {
  claim result == carry_rules.run_at(frame, runs.links)

  runs.first_link_in(try Size.of(frame), frame + 1)
}

fn lead_after(carry: Carry, each: Edit, patterns: [Pattern]) -> Lead {
  run = carry.later
  frames = carry.place + each.added() - run.place_at(each.end())
  Lead { run, frames: frames.floor_mod(patterns[run.pattern].drawings.size) }
}

fn lead_at(frame: Size, latest: Lead?) -> Size {
  if latest is some(lead) and lead.run.has(frame) { lead.frames } else { 0 }
}

// The first `count` edits haven't gone past the frame.
pub spec fn is_to_come(frame: Int, edits: [Edit], count: Int) -> Bool {
  0 <= count <= edits.size
    and (count == 0
      or later_frame(edits[count - 1]) <= frame
      or (count < edits.size and earlier_frame(edits, count) <= frame))
}

// Returns how far ahead the first `count` edits have brought the frame.
pub fn Course.lead(self, frame: Size, count: Size) -> Size {
  proved require is_to_come(frame, @edits, count)
  claim result == @strip().lead_at(frame, count)

  lead_at(frame, @leads[count])
}

// Returns what the frame then shows.
pub fn Course.drawing(self, frame: Size, count: Size) -> Str {
  proved require is_to_come(frame, @edits, count)
  claim @strip().shown(frame, count) == result

  if @leads[count] is some(lead) and lead.run.has(frame) {
    lead.run.drawing_at(frame + lead.frames, @patterns)
  } else {
    @layer.drawings[frame]
  }
}
