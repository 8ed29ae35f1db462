// Finds what the animator has to check after carrying: runs that never repeated, and last poses.
import ./carrying { Course }
import ./edit_rules { is_in_order }
import ./edits { Edit }
import ./frame_order { count_before }
import ./sheets { Layer, Link }

// A run of the cycle ends at this new frame, on another drawing than its last kept frame had.
pub data Ending { layer: Text, cycle: Text, frame: Size, drawing: Text, old_drawing: Text }

// A carried run that's no longer than a round of its cycle, so it may be an action that happens
// once. Its frames are the input's.
pub data OneOff { layer: Text, cycle: Text, start: Size, end: Size }

pub fn one_offs(course: Course) -> List<OneOff> {
  var runs = course.carries.filter_map(carry => carry?.later)
  runs.dedup()
  runs.filter_map(run => {
    cycle = course.patterns[run.pattern]
    if run.end - run.start > cycle.drawings.size { return none }
    OneOff { layer: course.layer.name, cycle: cycle.name, start: run.start, end: run.end }
  })
}

// Returns the carried runs that now end on another drawing. Takes the edited layer, and how far the
// first n edits move a frame.
pub fn changed_endings(course: Course, after: Layer, shifts: [Int]) -> List<Ending> {
  proved require is_in_order(course.edits)

  edits = course.edits
  last_carries(course).filter_map(((index, run)) => {
    kept = last_kept_frame(run, edits)

    // The run goes on past that frame if it's carried through an insertion after it.
    frame =
      max(kept + shifts[count_before(edits, kept)], edits[index].end() + shifts[index + 1] - 1)
    drawing = after.drawings[frame]
    old_drawing = course.layer.drawings[kept]
    if drawing == old_drawing { return none }
    Ending {
      layer: after.name,
      cycle: course.patterns[run.pattern].name,
      frame,
      drawing,
      old_drawing,
    }
  })
}

// Returns each carried run with the last edit that carries it, unless that's on into a second run.
fn last_carries(course: Course) -> List<(Size, Link)> {
  var lasts = List<(Size, Link)>()
  for index, maybe in course.carries {
    carry = maybe else continue
    if lasts.last()?.1 == carry.earlier { _ = lasts.pop() }
    lasts.push((index, carry.later))
  }

  lasts
}

// A run that's carried always has one.
fn last_kept_frame(run: Link, edits: [Edit]) -> Size {
  proved require is_in_order(edits)

  var frame = run.end - 1
  while edits.get(count_before(edits, frame)) is some(cut) and cut.start() <= frame {
    frame = cut.start() - 1
  }

  frame
}
