// Applies a director's edits. Every edit counts frames as they were before any of them.
import ./sheets { Frames, Layer, Lock, Sheet }

// Removes the frames in start..end. The line is where the edit list asks for that.
pub data Edit { line: Size, start: Frames, end: Frames } where start <= end

pub type Refusal =
  | splits_dialogue(line: Size, lock: Lock)
  | overlaps(line: Size, other_line: Size)
  | past_the_end(line: Size)

fn Edit.growth(self) -> Int { @start - @end }

fn Edit.splits(self, lock: Lock) -> Bool {
  lock.start < @start < lock.end or lock.start < @end < lock.end
}

pub fn Edit.removes(self, lock: Lock) -> Bool { @start <= lock.start and lock.end <= @end }

// Returns the edited sheet. The edits have to be in the order of their frames.
pub fn apply(sheet: Sheet, edits: [Edit]) -> Sheet {
  for index, each in edits {
    if each.end > sheet.length { fail Refusal.past_the_end(each.line) }
    if index > 0 and each.start < edits[index - 1].end {
      fail Refusal.overlaps(each.line, edits[index - 1].line)
    }

    if sheet.locks.first_where(lock => each.splits(lock)) is some(lock) {
      fail Refusal.splits_dialogue(each.line, lock)
    }
  }

  kept_locks = sheet.locks.filter(lock => not edits.any(each => each.removes(lock)))
  Sheet {
    length: sheet.length + edits.sum(each => each.growth()),
    layers: sheet.layers.map(layer => edited_layer(layer, edits)),
    locks: kept_locks.map(lock => moved_lock(lock, edits)),
  }
}

fn edited_layer(layer: Layer, edits: [Edit]) -> Layer {
  var drawings = List<Text>(), next = 0
  for each in edits {
    drawings.extend(layer.drawings[next..each.start])
    next = each.end
  }

  drawings.extend(layer.drawings[next..])
  Layer { name: layer.name, drawings }
}

fn moved_lock(lock: Lock, edits: [Edit]) -> Lock {
  shift = edits.sum(each => if each.end <= lock.start { each.growth() } else { 0 })
  Lock { name: lock.name, start: lock.start + shift, end: lock.end + shift }
}
