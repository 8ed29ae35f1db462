// Applies a director's edits. Every edit counts frames as they were before any of them.
import ./sheets { Frames, Layer, Lock, Sheet, max_frames }

pub data Cut { start: Frames, end: Frames } where start < end

pub type Side = after | before
pub data Fill { drawings: List<Text> } where drawings.size > 0

// New frames on one side of an existing one. A layer that has a fill goes round its drawings, and
// any other holds what it shows in that frame.
pub data Insertion { length: Frames, side: Side, frame: Frames, fills: Map<Text, Fill> }

pub type Change = cut(Cut) | insert(Insertion)

// The line is where the edit list asks for the change.
pub data Edit { line: Size, change: Change }

pub type Refusal =
  | splits_dialogue(line: Size, lock: Lock)
  | overlaps(line: Size, other_line: Size)
  | beside_a_cut_frame(line: Size, cut_line: Size)
  | past_the_end(line: Size)
  | no_such_layer(line: Size, name: Text)
  | too_long

// Either kind of edit replaces the frames in start..end with `added` new ones.
fn Edit.start(self) -> Size {
  match @change {
    :cut(cut) => cut.start
    :insert(insertion) => if insertion.side == :after {
      insertion.frame + 1
    } else {
      insertion.frame
    }
  }
}

fn Edit.end(self) -> Size {
  if @change is :cut(cut) { cut.end } else { @start() }
}

fn Edit.added(self) -> Frames {
  if @change is :insert(insertion) { insertion.length } else { 0 }
}

fn Edit.growth(self) -> Int { @added() - (@end() - @start()) }

fn Edit.splits(self, lock: Lock) -> Bool {
  lock.start < @start() < lock.end or lock.start < @end() < lock.end
}

fn Edit.removes(self, lock: Lock) -> Bool { @start() <= lock.start and lock.end <= @end() }

// Between two frames, what's inserted after the first comes ahead of what's inserted before the
// second. Other ties keep their order.
pub fn in_frame_order(edits: [Edit]) -> List<Edit> {
  edits.sorted_by(each => {
    (each.start(), each.end(), each.change is :insert(insertion) and insertion.side == :before)
  })
}

// Returns the edited sheet. The edits have to be in the order of their frames.
pub fn apply(sheet: Sheet, edits: [Edit]) -> Sheet {
  for index, each in edits {
    if each.end() > sheet.length { fail Refusal.past_the_end(each.line) }
    if each.change is :insert(insertion) { check_insertion(sheet, edits, each.line, insertion) }
    if index > 0 and each.start() < edits[index - 1].end() {
      fail Refusal.overlaps(each.line, edits[index - 1].line)
    }

    if sheet.locks.first_where(lock => each.splits(lock)) is some(lock) {
      fail Refusal.splits_dialogue(each.line, lock)
    }
  }

  length = Frames.of(sheet.length + edits.sum(each => each.growth())) else fail Refusal.too_long
  kept_locks = sheet.locks.filter(lock => not edits.any(each => each.removes(lock)))
  Sheet {
    length,
    layers: sheet.layers.map(layer => edited_layer(layer, edits)),
    locks: kept_locks.map(lock => moved_lock(lock, edits)),
  }
}

fn check_insertion(sheet: Sheet, edits: [Edit], line: Size, insertion: Insertion) {
  if insertion.frame >= sheet.length { fail Refusal.past_the_end(line) }

  // Holding that frame would bring back drawings that the director has cut.
  if edits.first_where(each => each.start() <= insertion.frame < each.end()) is some(cut) {
    fail Refusal.beside_a_cut_frame(line, cut.line)
  }

  for name, _ in insertion.fills {
    if not sheet.layers.any(layer => layer.name == name) { fail Refusal.no_such_layer(line, name) }
  }
}

fn edited_layer(layer: Layer, edits: [Edit]) -> Layer {
  var drawings = List<Text>(), next = 0
  for each in edits {
    drawings.extend(layer.drawings[next..each.start()])
    if each.change is :insert(insertion) { drawings.append(inserted_drawings(layer, insertion)) }
    next = each.end()
  }

  drawings.extend(layer.drawings[next..])
  Layer { name: layer.name, drawings }
}

fn inserted_drawings(layer: Layer, insertion: Insertion) -> List<Text> {
  fill = insertion.fills.get(layer.name)
    else return List.filled(insertion.length, layer.drawings[insertion.frame])

  List.filled_by(insertion.length, step => fill.drawings[step % fill.drawings.size])
}

fn moved_lock(lock: Lock, edits: [Edit]) -> Lock {
  shift = edits.sum(each => if each.end() <= lock.start { each.growth() } else { 0 })
  Lock { name: lock.name, start: lock.start + shift, end: lock.end + shift }
}
