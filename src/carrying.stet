// Works out how far carrying brings each of a layer's runs round its cycle.
import ./edits { Edit, Refusal }
import ./sheets { Layer, Link, Notation, Pattern }

// An edit carries a cycle on from the place where the earlier run left off, and the later one
// follows on. They're the same run, unless the edit is a cut that joins two.
pub data Carry { earlier: Link, later: Link, place: Size }

// What's left of the run is this many frames further round its cycle than the input had it.
data Lead { run: Link, frames: Size }

// Each edit has its place in `carries`. Once n edits have taken effect, leads[n] is that of the run
// that was carried last. Any run before that is over, and none after it has been carried yet.
pub type Course { pub readonly carries: List<Carry?>, leads: List<Lead?> }

// The edits are in frame order, and have been checked against the sheet.
pub fn Course.new(
  layer_name: Text,
  notation: Notation,
  patterns: [Pattern],
  edits: [Edit],
) -> Course {
  runs = runs_of(notation, patterns)
  var carries = List<Carry?>(), leads: List<Lead?> = [none]
  for index, each in edits {
    carry = carry_through(layer_name, runs, taking_effect(edits, index), leads[index])
    carries.push(carry)
    leads.push(if carry is some(made) { lead_after(made, each, patterns) } else { leads[index] })
  }

  Course { carries, leads }
}

// Returns a link for each run: loops of one cycle that are side by side and in step are joined.
fn runs_of(notation: Notation, patterns: [Pattern]) -> Notation {
  var runs = List<Link>()
  for link in notation.links {
    if patterns[link.pattern].kind != :cycle { continue }
    if runs.last() is some(run) and is_in_step(run, link, patterns) {
      runs[runs.size - 1] = Link { ..run, end: link.end }
    } else {
      runs.push(link)
    }
  }

  Notation { links: runs }
}

fn is_in_step(run: Link, next: Link, patterns: [Pattern]) -> Bool {
  size = patterns[run.pattern].drawings.size
  next.pattern == run.pattern
    and next.start == run.end
    and next.phase % size == run.place_at(run.end) % size
}

// Returns the edits that take effect with this one. Cuts that touch all do so with the last of
// them.
fn taking_effect(edits: [Edit], index: Size) -> [Edit] {
  if index + 1 < edits.size and touch(edits[index], edits[index + 1]) { return edits[..0] }

  var first = index
  while first > 0 and touch(edits[first - 1], edits[first]) { first -= 1 }
  edits[first..index + 1]
}

fn touch(one: Edit, next: Edit) -> Bool {
  one.change is :cut(a) and next.change is :cut(b) and a.end == b.start
}

// Returns how edits that count as one carry the layer, if they do.
fn carry_through(layer_name: Text, runs: Notation, joined: [Edit], lead: Lead?) -> Carry? {
  if not joined.any(each => asks_to_carry(each, layer_name)) { return none }

  start = joined[0].start()
  end = joined[joined.size - 1].end()
  (before, after) = match joined[0].change {
    :cut(_) => (start - 1, end)
    :insert(insertion) => (Int(insertion.frame), insertion.frame)
  }

  if run_at(before, runs) is some(earlier)
      and run_at(after, runs) is some(later)
      and earlier.pattern == later.pattern {
    return Carry { earlier, later, place: earlier.place_at(start) + lead_at(before, lead) }
  }

  // A bare `carry` passes over the layers that can't be carried.
  line = try joined.filter_map(each => each.carried.get(layer_name)).first()
  if joined[0].change is :cut(_) { fail Refusal.not_between_runs(line, layer_name) }
  fail Refusal.not_in_a_run(line, layer_name)
}

fn asks_to_carry(each: Edit, layer_name: Text) -> Bool {
  (each.carries_others or each.carried.has(layer_name)) and not each.has_fill(layer_name)
}

fn run_at(frame: Int, runs: Notation) -> Link? { runs.first_link_in(try Size.of(frame), frame + 1) }

fn lead_after(carry: Carry, each: Edit, patterns: [Pattern]) -> Lead {
  run = carry.later
  frames = carry.place + each.added() - run.place_at(each.end())
  Lead { run, frames: frames.floor_mod(patterns[run.pattern].drawings.size) }
}

fn lead_at(frame: Size, latest: Lead?) -> Size {
  if latest is some(lead) and lead.run.has(frame) { lead.frames } else { 0 }
}

// Returns how far ahead the first `count` edits have brought a frame that they haven't passed.
pub fn Course.lead(self, frame: Size, count: Size) -> Size { lead_at(frame, @leads[count]) }

// Returns what such a frame then shows.
pub fn Course.drawing(self, layer: Layer, patterns: [Pattern], frame: Size, count: Size) -> Str {
  if @leads[count] is some(lead) and lead.run.has(frame) {
    lead.run.drawing_at(frame + lead.frames, patterns)
  } else {
    layer.drawings[frame]
  }
}
