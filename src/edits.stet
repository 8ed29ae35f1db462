// A director's cuts and insertions. Every edit counts frames as they were before any of them.
import ./sheets { Frames, Lock }

pub data Cut { start: Frames, end: Frames } where start < end

pub type Side = after | before

// A fill's holds aren't spelled out until the edits have been accepted, since a count may be huge.
pub data Hold { drawing: Text, length: Frames } where length > 0
pub type Holds = List<Hold> where it.size > 0

// A `show` line gives holds, and a `loop` line a cycle and the frame of it that's shown first.
pub type Content = holds(Holds) | cycle(name: Text, phase: Frames)
pub data Fill { line: Size, content: Content }

// New frames on one side of an existing one. A layer that has a fill goes round its drawings, one
// that's carried goes on round its cycle, and any other holds what it shows in that frame.
pub data Insertion { length: Frames, side: Side, frame: Frames, fills: Map<Text, Fill> }

pub type Change = cut(Cut) | insert(Insertion)

// The line is where the edit list asks for the change.
pub data Edit {
  line: Size,
  change: Change,
  carried: Map<Text, Size> = Map(),  // Each layer that `carry` names, with that line.
  carries_others: Bool = false,      // It has a bare `carry`.
}

// Either kind of edit replaces the frames in start..end with `added` new ones.
pub fn Edit.start(self) -> Size {
  match @change {
    :cut(cut) => cut.start
    :insert(insertion) => if insertion.side == :after {
      insertion.frame + 1
    } else {
      insertion.frame
    }
  }
}

pub fn Edit.end(self) -> Size {
  if @change is :cut(cut) { cut.end } else { @start() }
}

pub fn Edit.added(self) -> Frames {
  if @change is :insert(insertion) { insertion.length } else { 0 }
}

pub fn Edit.has_fill(self, layer_name: Str) -> Bool {
  @change is :insert(insertion) and insertion.fills.has(layer_name)
}

pub fn Edit.growth(self) -> Int { @added() - (@end() - @start()) }

pub fn Edit.splits(self, lock: Lock) -> Bool {
  lock.start < @start() < lock.end or lock.start < @end() < lock.end
}

pub fn Edit.removes(self, lock: Lock) -> Bool { @start() <= lock.start and lock.end <= @end() }
