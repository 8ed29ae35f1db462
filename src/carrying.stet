// Works out how far carrying brings each of a layer's runs round its cycle.
import ./edits { Edit, Refusal }
import ./sheets { Layer, Link, Notation, Pattern }

// An edit carries the run on from this place in its cycle.
pub data Carry { run: Link, place: Size }

// What's left of the run is this many frames further round its cycle than the input had it.
data Lead { run: Link, frames: Size }

// Each edit has its place in `carries`. Once n edits have taken effect, leads[n] is that of the run
// that was carried last. Any run before that is over, and none after it has been carried yet.
pub type Course { pub readonly carries: List<Carry?>, leads: List<Lead?> }

// The edits are in frame order, and have been checked against the sheet.
pub fn Course.new(
  layer_name: Text,
  notation: Notation,
  patterns: [Pattern],
  edits: [Edit],
) -> Course {
  runs = runs_of(notation, patterns)
  var carries = List<Carry?>(), leads: List<Lead?> = [none]
  for index, each in edits {
    lead = leads[index]
    run = carried_run(layer_name, runs, each) else {
      carries.push(none)
      leads.push(lead)
      continue
    }

    frames = lead_at(run.start, lead)
    carries.push(Carry { run, place: run.place_at(each.start()) + frames })
    leads.push(Lead { run, frames: frames + each.added() })
  }

  Course { carries, leads }
}

// Returns a link for each run: loops of one cycle that are side by side and in step are joined.
fn runs_of(notation: Notation, patterns: [Pattern]) -> Notation {
  var runs = List<Link>()
  for link in notation.links {
    if patterns[link.pattern].kind != :cycle { continue }
    if runs.last() is some(run) and is_in_step(run, link, patterns) {
      runs[runs.size - 1] = Link { ..run, end: link.end }
    } else {
      runs.push(link)
    }
  }

  Notation { links: runs }
}

fn is_in_step(run: Link, next: Link, patterns: [Pattern]) -> Bool {
  size = patterns[run.pattern].drawings.size
  next.pattern == run.pattern
    and next.start == run.end
    and next.phase % size == run.place_at(run.end) % size
}

fn carried_run(layer_name: Text, runs: Notation, each: Edit) -> Link? {
  :insert(insertion) = each.change else return none
  line = try each.carried.get(layer_name)
  runs.first_link_in(insertion.frame, insertion.frame + 1)
    else fail Refusal.not_in_a_run(line, layer_name)
}

fn lead_at(frame: Size, latest: Lead?) -> Size {
  if latest is some(lead) and lead.run.has(frame) { lead.frames } else { 0 }
}

// Returns how far ahead the first `count` edits have brought a frame that they haven't passed.
pub fn Course.lead(self, frame: Size, count: Size) -> Size { lead_at(frame, @leads[count]) }

// Returns what such a frame then shows.
pub fn Course.drawing(self, layer: Layer, patterns: [Pattern], frame: Size, count: Size) -> Str {
  if @leads[count] is some(lead) and lead.run.has(frame) {
    lead.run.drawing_at(frame + lead.frames, patterns)
  } else {
    layer.drawings[frame]
  }
}
