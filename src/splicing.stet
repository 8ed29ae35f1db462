// Applies a director's edits to a document's drawings, links and locks.
import ./carry_rules
import ./carry_warnings { Ending, OneOff }
import ./carrying { Course }
import ./edit_rules {
  are_acceptable, are_cycles, are_running_gains, edits_before, follows, has_insertion,
  has_kept_frames, has_moved_links, is_arranged, is_edited, is_gone, is_in_order, is_inserted_loop,
  is_kept, is_layer_outcome, is_moved, is_outcome, is_unbroken, names_the_uncarriable, new_frame,
  next_frame, splits, total_gain,
}
import ./edits { Edit, Insertion }
import ./frame_order { count_before, in_frame_order, running_growth }
import ./refusals
import ./sheets { Document, Layer, Link, Lock, Notation, Pattern, Sheet }

pub data Edited {
  document: Document,
  one_offs: List<OneOff>,
  endings: List<Ending>,
  growth_at_end: Int = 0,  // The frames that `length` has added, or below 0, has dropped.
}

// The edits may be in any order.
pub fn apply(document: Document, listed: [Edit], max_cells: Size = Size.max_items()) -> Edited {
  claim if fails {
    not are_acceptable(listed, document, max_cells) or any edits: List<Edit> {
      is_arranged(edits, listed) and names_the_uncarriable(edits, document)
    }
  }

  claim if succeeds { are_acceptable(listed, document, max_cells) }
  claim if succeeds { is_outcome(result.document, document, listed) }

  sheet = document.sheet
  patterns = document.patterns
  edits = in_frame_order(listed)
  proof edit_rules.order_is_no_obstacle(edits, listed, sheet)
  cycles = cycles_by_name(patterns)
  refusals.check(document, listed, edits, cycles, max_cells)

  shifts = running_growth(edits)
  length = sheet.length + shifts[edits.size]
  var layers = List<Layer>(), notations = List<Notation>()
  var one_offs = List<OneOff>(), endings = List<Ending>()
  for at, layer in sheet.layers {
    invariant layers.size == at and notations.size == at
    invariant every done in 0..at {
      is_layer_outcome(layers[done], notations[done], document, done, edits)
    }

    notation = document.notations[at]
    course = Course(layer, notation, sheet.locks, patterns, edits)
    loops = List.filled_by(edits.size, index => inserted_loop(course, index, shifts, cycles))
    layers.push(edited_layer(course, loops))
    notations.push(edited_notation(notation, course, shifts, loops))
    one_offs.append(carry_warnings.one_offs(course))
    endings.append(carry_warnings.changed_endings(course, layers[at], shifts))
  }

  locks = sheet.locks.filter_map(lock => moved_lock(lock, edits, shifts))
  edited = Document { sheet: Sheet { length, layers, locks }, patterns, notations }
  prove edit_rules.has_moved_locks(edited.sheet, sheet, edits)
  prove every at, layer in edited.sheet.layers {
    is_layer_outcome(layer, edited.notations[at], document, at, edits)
  }

  Edited { document: edited, one_offs, endings }
}

// Returns each cycle's index among the patterns.
fn cycles_by_name(patterns: [Pattern]) -> Map<Text, Size> {
  claim are_cycles(result, patterns)

  var cycles = Map<Text, Size>()
  for index, pattern in patterns {
    if pattern.kind == :cycle and not cycles.has(pattern.name) { cycles[pattern.name] = index }
  }

  cycles
}

// If the edit at this index inserts frames of a cycle in the layer, this returns their link.
fn inserted_loop(course: Course, index: Size, shifts: [Int], cycles: Map<Text, Size>) -> Link? {
  proved require are_running_gains(shifts, course.edits), are_cycles(cycles, course.patterns)
  claim is_inserted_loop(result, course.strip(), index)

  each = course.edits[index]
  :insert(insertion) = each.change else return none
  start = each.start() + shifts[index]
  end = start + insertion.length
  if course.carries[index] is some(carry) {
    return Link { pattern: carry.later.pattern, phase: carry.place, start, end }
  }

  :cycle(name, phase) = (try insertion.fills.get(course.layer.name)).content else return none
  Link { pattern: cycles[name], phase, start, end }
}

spec fn are_inserted_loops(loops: [Link?], course: Course) -> Bool {
  loops.size == course.edits.size
    and every at, maybe in loops { is_inserted_loop(maybe, course.strip(), at) }
}

fn edited_layer(course: Course, loops: [Link?]) -> Layer {
  proved require is_in_order(course.edits), are_inserted_loops(loops, course)
  claim is_edited(result, course.strip())

  edits = course.edits
  var drawings = List<Text>(), next = 0
  for index, each in edits {
    invariant next == if index == 0 { 0 } else { next_frame(edits[index - 1]) }
    invariant drawings.size == next + total_gain(edits[..index])
    invariant has_kept_frames(drawings, course.strip(), next)
    invariant every at in 0..index { has_insertion(drawings, course.strip(), at) }

    prove every frame in next..each.start() {
      new_frame(frame, edits) == frame + total_gain(edits[..index])
        and edits_before(frame, edits) == index
    } by {
      edit_rules.moves_between(edits, index, frame)
    }

    drawings.append(kept_drawings(course, next, each.start(), index))
    prove every frame in next..each.start() {
      drawings.get(frame + total_gain(edits[..index])) == course.strip().shown(frame, index)
    }

    prove has_kept_frames(drawings, course.strip(), each.start())

    if each.change is :insert(insertion) {
      drawings.append(inserted_drawings(course, index, insertion, loops[index]))
    }

    next = each.end()
  }

  length = course.layer.drawings.size
  prove every frame in next..length {
    new_frame(frame, edits) == frame + total_gain(edits)
      and edits_before(frame, edits) == edits.size
  } by {
    edit_rules.moves_between(edits, edits.size, frame)
  }

  drawings.append(kept_drawings(course, next, length, edits.size))
  Layer { name: course.layer.name, drawings }
}

// The frames in start..end lie between the first `count` edits and the rest.
fn kept_drawings(course: Course, start: Size, end: Size, count: Size) -> List<Text> {
  proved require carrying.is_to_come(start, course.edits, count)
  claim result.size == end - start
  claim every step, drawing in result { course.strip().shown(start + step, count) == drawing }

  List.filled_by(end - start, step => course.drawing(start + step, count))
}

fn inserted_drawings(
  course: Course,
  index: Size,
  insertion: Insertion,
  looped: Link?,
) -> List<Text> {
  proved require index < course.edits.size,
    course.edits[index].change is :insert(listed) and identical(listed, insertion)
  proved require is_inserted_loop(looped, course.strip(), index)
  claim result.size == insertion.length
  claim every step, drawing in result {
    edit_rules.inserted(course.strip(), index, insertion, step) == drawing
  }

  if looped is some(link) {
    return List.filled_by(
      insertion.length,
      step => link.drawing_at(link.start + step, course.patterns),
    )
  }

  some(:holds(holds)) = insertion.fills.get(course.layer.name)?.content
    else return List<Text>.filled(insertion.length, course.drawing(insertion.frame, index))

  round = holds.flat_map(hold => List.filled(hold.length, hold.drawing))
  List.filled_by(insertion.length, step => round[step % round.size])
}

// Returns none if the line is cut out whole.
fn moved_lock(lock: Lock, edits: [Edit], shifts: [Int]) -> Lock? {
  proved require is_in_order(edits), are_running_gains(shifts, edits)
  proved require every each in edits { not splits(each, lock) }
  claim match result {
    none => is_gone(lock, edits)
    some(moved) => moved.name == lock.name and follows(moved, lock, edits)
  }

  count = count_before(edits, lock.start)
  if edits.get(count) is some(next) and next.removes(lock) { return none }

  Lock { name: lock.name, start: lock.start + shifts[count], end: lock.end + shifts[count] }
}

// A loop stays linked in however many pieces, but a play only if it's whole.
fn edited_notation(notation: Notation, course: Course, shifts: [Int], loops: [Link?]) -> Notation {
  proved require is_in_order(course.edits),
    are_running_gains(shifts, course.edits),
    are_inserted_loops(loops, course)
  proved require carry_rules.are_runs(course.runs.links, notation.links, course.patterns)
  claim has_moved_links(result, notation, course.strip())

  var links = List<Link>()
  for at, link in notation.links {
    invariant every done in notation.links[..at] { is_moved(links, done, course.strip()) }

    proof carry_rules.lies_in_one_run(link, notation, course.strip())
    if course.patterns[link.pattern].kind == :cycle or is_untouched(link, course.edits) {
      links.append(moved_pieces(link, course, shifts))
    }
  }

  spec moved = links
  links.append(loops.filter_map(link => link))
  links.sort_by_int(link => link.start)
  prove every link in moved { links.has(link) }
  prove every maybe in loops {
    if maybe is some(link) { links.has(link) }
  }

  Notation { links, used: notation.used }
}

fn is_untouched(link: Link, edits: [Edit]) -> Bool {
  proved require is_in_order(edits)
  claim result == is_unbroken(link, edits)

  next = edits.get(count_before(edits, link.start)) else return true
  link.end <= next.start()
}

// Returns the stretches of the link that lie between edits, each at its new frames.
fn moved_pieces(link: Link, course: Course, shifts: [Int]) -> List<Link> {
  proved require is_in_order(course.edits), are_running_gains(shifts, course.edits)
  proved require every frame in link.start..link.end {
    carry_rules.run_at(frame, course.runs.links)
      == carry_rules.run_at(link.start, course.runs.links)
  }

  claim is_kept(result, link, link.end, course.strip())

  edits = course.edits
  var pieces = List<Link>(), start: Size = link.start, count = count_before(edits, link.start)
  while start < link.end {
    // The pieces so far keep the frames so far, and the first `count` edits are behind them.
    invariant link.start <= start and is_kept(pieces, link, start, course.strip())
    invariant count <= edits.size and every each in edits[..count] { next_frame(each) <= start }

    end = min(edits.get(count)?.start() else link.end, link.end)
    prove every frame in start..end {
      new_frame(frame, edits) == frame + shifts[count] and edits_before(frame, edits) == count
    } by {
      edit_rules.moves_between(edits, count, frame)
    }

    if start < end {
      pieces.push(Link {
        pattern: link.pattern,
        phase: link.place_at(start) + course.lead(start, count),
        start: start + shifts[count],
        end: end + shifts[count],
      })
    }

    next = edits.get(count) else break
    start = next.end()
    count += 1
  }

  pieces
}
