// Applies a director's edits. Every edit counts frames as they were before any of them.
import ./carry_rules
import ./carrying { Course }
import ./edit_rules {
  are_acceptable, are_allowed, carries_only_layers, cycle_named, edits_before, fits, follows,
  has_insertion, has_kept_frames, has_moved_links, has_room, is_arranged, is_cut, is_edited,
  is_gone, is_in_order, is_inserted_loop, is_kept, is_layer_outcome, is_moved, is_no_drawing,
  is_outcome, is_unbroken, loops_only_cycles, names_the_uncarriable, new_frame, next_frame,
  shows_only_drawings, splits, total_gain,
}
import ./carry_warnings { Ending, OneOff }
import ./sheets { Document, Frames, Layer, Link, Lock, Notation, Pattern, Sheet, max_frames }

pub data Cut { start: Frames, end: Frames } where start < end

pub type Side = after | before

// A fill's holds aren't spelled out until the edits have been accepted, since a count may be huge.
pub data Hold { drawing: Text, length: Frames } where length > 0
pub type Holds = List<Hold> where it.size > 0

// A `show` line gives holds, and a `loop` line a cycle and the frame of it that's shown first.
pub type Content = holds(Holds) | cycle(name: Text, phase: Frames)
pub data Fill { line: Size, content: Content }

// New frames on one side of an existing one. A layer that has a fill goes round its drawings, one
// that's carried goes on round its cycle, and any other holds what it shows in that frame.
pub data Insertion { length: Frames, side: Side, frame: Frames, fills: Map<Text, Fill> }

pub type Change = cut(Cut) | insert(Insertion)

// The line is where the edit list asks for the change.
pub data Edit {
  line: Size,
  change: Change,
  carried: Map<Text, Size> = Map(),  // Each layer that `carry` names, with that line.
  carries_others: Bool = false,      // It has a bare `carry`.
}

pub type Refusal =
  | splits_dialogue(line: Size, lock: Lock)
  | overlaps(line: Size, other_line: Size)
  | beside_a_cut_frame(line: Size, cut_line: Size)
  | past_the_end(line: Size)
  | no_such_layer(line: Size, name: Text)
  | not_a_drawing(line: Size, word: Text, layer: Text)
  | not_a_cycle(line: Size, word: Text)
  | past_the_cycle(line: Size, cycle: Text, phase: Frames)
  | not_in_a_run(line: Size, layer: Text)
  | not_between_runs(line: Size, layer: Text)
  | nothing_to_hold(line: Size)
  | ends_in_dialogue(line: Size, lock: Lock)  // The lock is where the other edits have put it.
  | too_long
  | too_big(max_cells: Size)

// Either kind of edit replaces the frames in start..end with `added` new ones.
pub fn Edit.start(self) -> Size {
  match @change {
    :cut(cut) => cut.start
    :insert(insertion) => if insertion.side == :after {
      insertion.frame + 1
    } else {
      insertion.frame
    }
  }
}

pub fn Edit.end(self) -> Size {
  if @change is :cut(cut) { cut.end } else { @start() }
}

pub fn Edit.added(self) -> Frames {
  if @change is :insert(insertion) { insertion.length } else { 0 }
}

pub fn Edit.has_fill(self, layer_name: Str) -> Bool {
  @change is :insert(insertion) and insertion.fills.has(layer_name)
}

fn Edit.growth(self) -> Int { @added() - (@end() - @start()) }

fn Edit.splits(self, lock: Lock) -> Bool {
  lock.start < @start() < lock.end or lock.start < @end() < lock.end
}

fn Edit.removes(self, lock: Lock) -> Bool { @start() <= lock.start and lock.end <= @end() }

pub data Edited {
  document: Document,
  one_offs: List<OneOff>,
  endings: List<Ending>,
  growth_at_end: Int = 0,  // The frames that `length` has added, or below 0, has dropped.
}

// The edits may be in any order.
pub fn apply(document: Document, listed: [Edit], max_cells: Size = Size.max_items()) -> Edited {
  claim if fails {
    not are_acceptable(listed, document, max_cells) or any edits: List<Edit> {
      is_arranged(edits, listed) and names_the_uncarriable(edits, document)
    }
  }

  claim if succeeds { are_acceptable(listed, document, max_cells) }
  claim if succeeds { is_outcome(result.document, document, listed) }

  sheet = document.sheet
  patterns = document.patterns
  edits = in_frame_order(listed)
  proof edit_rules.order_is_no_obstacle(edits, listed, sheet)
  check(sheet, edits)
  length = new_length(sheet, edits, max_cells)
  check_show_lines(document, listed)
  cycles = cycles_by_name(patterns)
  check_loop_lines(listed, patterns, cycles)
  check_carry_lines(listed, sheet)

  shifts = running_growth(edits)
  var layers = List<Layer>(), notations = List<Notation>()
  var one_offs = List<OneOff>(), endings = List<Ending>()
  for at, layer in sheet.layers {
    invariant layers.size == at and notations.size == at
    invariant every done in 0..at {
      is_layer_outcome(layers[done], notations[done], document, done, edits)
    }

    notation = document.notations[at]
    course = Course(layer, notation, sheet.locks, patterns, edits)
    loops = List.filled_by(edits.size, index => inserted_loop(course, index, shifts, cycles))
    layers.push(edited_layer(course, loops))
    notations.push(edited_notation(notation, course, shifts, loops))
    one_offs.append(carry_warnings.one_offs(course))
    endings.append(carry_warnings.changed_endings(course, layers[at], shifts))
  }

  locks = sheet.locks.filter_map(lock => moved_lock(lock, edits, shifts))
  edited = Document { sheet: Sheet { length, layers, locks }, patterns, notations }
  prove edit_rules.has_moved_locks(edited.sheet, sheet, edits)
  prove every at, layer in edited.sheet.layers {
    is_layer_outcome(layer, edited.notations[at], document, at, edits)
  }

  Edited { document: edited, one_offs, endings }
}

// Between two frames, what's inserted after the first comes ahead of what's inserted before the
// second. Other ties keep their order.
fn in_frame_order(edits: [Edit]) -> List<Edit> {
  claim is_arranged(result, edits)

  edits.sorted_by(each => {
    (each.start(), each.end(), each.change is :insert(insertion) and insertion.side == :before)
  })
}

fn new_length(sheet: Sheet, edits: [Edit], max_cells: Size) -> Frames {
  proved require sheet.length + total_gain(edits) >= 0
  claim succeeds == has_room(edits, sheet, max_cells)
  claim if succeeds { result == sheet.length + total_gain(edits) }

  length = Frames.of(sheet.length + edits.sum(each => each.growth())) else fail Refusal.too_long
  if i128(length) * sheet.layers.size > max_cells { fail Refusal.too_big(max_cells) }
  length
}

// Returns how many of the edits come before the frame. Only the next one can cut it.
pub fn count_before(edits: [Edit], frame: Frames) -> Size {
  proved require is_in_order(edits)
  claim result <= edits.size
  claim every at, each in edits { (next_frame(each) <= frame) == (at < result) }

  edits.partition_point(each => each.end() <= frame)
}

fn check(sheet: Sheet, edits: [Edit]) {
  claim succeeds == (is_in_order(edits) and are_allowed(edits, sheet))
  claim if succeeds { sheet.length + total_gain(edits) >= 0 }

  check_order(sheet, edits)
  for each in edits { check_insertion(sheet, edits, each) }
  for lock in sheet.locks { check_lock(lock, edits) }
}

fn check_order(sheet: Sheet, edits: [Edit]) {
  claim succeeds
    == (is_in_order(edits) and every each in edits { next_frame(each) <= sheet.length })
  claim if succeeds { sheet.length + total_gain(edits) >= 0 }

  for index, each in edits {
    // The edits so far are in order and end within the sheet.
    invariant is_in_order(edits[..index])
    invariant index == 0 or next_frame(edits[index - 1]) + total_gain(edits[..index]) >= 0

    if each.end() > sheet.length { fail Refusal.past_the_end(each.line) }
    if index > 0 and each.start() < edits[index - 1].end() {
      cut_line = edits[index - 1].line
      if each.change is :cut(_) { fail Refusal.overlaps(each.line, cut_line) }
      fail Refusal.beside_a_cut_frame(each.line, cut_line)
    }
  }
}

fn check_lock(lock: Lock, edits: [Edit]) {
  proved require is_in_order(edits)
  claim succeeds == every each in edits { not splits(each, lock) }

  if edits.get(count_before(edits, lock.start)) is some(next) and next.splits(lock) {
    fail Refusal.splits_dialogue(next.line, lock)
  }
}

fn check_insertion(sheet: Sheet, edits: [Edit], each: Edit) {
  proved require is_in_order(edits), next_frame(each) <= sheet.length
  claim succeeds == fits(each, sheet, edits)

  :insert(insertion) = each.change else return
  line = each.line
  if insertion.frame >= sheet.length { fail Refusal.past_the_end(line) }

  // Holding that frame would bring back drawings that the director has cut.
  next = edits.get(count_before(edits, insertion.frame))
  if next is some(cut) and cut.start() <= insertion.frame {
    fail Refusal.beside_a_cut_frame(line, cut.line)
  }

  for name, fill in insertion.fills {
    if not sheet.layers.any(layer => layer.name == name) {
      fail Refusal.no_such_layer(fill.line, name)
    }
  }
}

// A `show` line's words are drawings, so a cycle's or a track's name there is a mistake, unless the
// layer has a drawing of that name.
fn check_show_lines(document: Document, edits: [Edit]) {
  claim succeeds == shows_only_drawings(edits, document)

  names = Set.of(document.patterns.map(pattern => pattern.name))
  namesakes = Set.of(document.sheet.layers.flat_map(layer => {
    layer.drawings.filter(drawing => names.has(drawing)).map(drawing => (layer.name, drawing))
  }))

  for each in edits {
    :insert(insertion) = each.change else continue
    for layer, fill in insertion.fills {
      :holds(holds) = fill.content else continue
      for hold in holds {
        if names.has(hold.drawing) and not namesakes.has((layer, hold.drawing)) {
          prove is_no_drawing(hold.drawing, layer, document)
          fail Refusal.not_a_drawing(fill.line, hold.drawing, layer)
        }
      }
    }
  }
}

// Returns each cycle's index among the patterns.
fn cycles_by_name(patterns: [Pattern]) -> Map<Text, Size> {
  claim are_cycles(result, patterns)

  var cycles = Map<Text, Size>()
  for index, pattern in patterns {
    if pattern.kind == :cycle and not cycles.has(pattern.name) { cycles[pattern.name] = index }
  }

  cycles
}

spec fn are_cycles(cycles: Map<Text, Size>, patterns: [Pattern]) -> Bool {
  every name: Text { cycles.get(name) == cycle_named(name, patterns) }
}

fn check_loop_lines(edits: [Edit], patterns: [Pattern], cycles: Map<Text, Size>) {
  proved require are_cycles(cycles, patterns)
  claim succeeds == loops_only_cycles(edits, patterns)

  for each in edits {
    :insert(insertion) = each.change else continue
    for _, fill in insertion.fills {
      :cycle(name, phase) = fill.content else continue
      index = cycles.get(name) else fail Refusal.not_a_cycle(fill.line, name)
      if phase >= patterns[index].drawings.size {
        fail Refusal.past_the_cycle(fill.line, name, phase)
      }
    }
  }
}

fn check_carry_lines(edits: [Edit], sheet: Sheet) {
  claim succeeds == carries_only_layers(edits, sheet)

  names = Set.of(sheet.layers.map(layer => layer.name))
  for each in edits {
    for name, line in each.carried {
      if not names.has(name) { fail Refusal.no_such_layer(line, name) }
    }
  }
}

// If the edit at this index inserts frames of a cycle in the layer, this returns their link.
fn inserted_loop(course: Course, index: Size, shifts: [Int], cycles: Map<Text, Size>) -> Link? {
  proved require are_running_gains(shifts, course.edits), are_cycles(cycles, course.patterns)
  claim is_inserted_loop(result, course.strip(), index)

  each = course.edits[index]
  :insert(insertion) = each.change else return none
  start = each.start() + shifts[index]
  end = start + insertion.length
  if course.carries[index] is some(carry) {
    return Link { pattern: carry.later.pattern, phase: carry.place, start, end }
  }

  :cycle(name, phase) = (try insertion.fills.get(course.layer.name)).content else return none
  Link { pattern: cycles[name], phase, start, end }
}

spec fn are_inserted_loops(loops: [Link?], course: Course) -> Bool {
  loops.size == course.edits.size
    and every at, maybe in loops { is_inserted_loop(maybe, course.strip(), at) }
}

fn edited_layer(course: Course, loops: [Link?]) -> Layer {
  proved require is_in_order(course.edits), are_inserted_loops(loops, course)
  claim is_edited(result, course.strip())

  edits = course.edits
  var drawings = List<Text>(), next = 0
  for index, each in edits {
    invariant next == if index == 0 { 0 } else { next_frame(edits[index - 1]) }
    invariant drawings.size == next + total_gain(edits[..index])
    invariant has_kept_frames(drawings, course.strip(), next)
    invariant every at in 0..index { has_insertion(drawings, course.strip(), at) }

    prove every frame in next..each.start() {
      new_frame(frame, edits) == frame + total_gain(edits[..index])
        and edits_before(frame, edits) == index
    } by {
      edit_rules.moves_between(edits, index, frame)
    }

    drawings.append(kept_drawings(course, next, each.start(), index))
    prove every frame in next..each.start() {
      drawings.get(frame + total_gain(edits[..index])) == course.strip().shown(frame, index)
    }

    prove has_kept_frames(drawings, course.strip(), each.start())

    if each.change is :insert(insertion) {
      drawings.append(inserted_drawings(course, index, insertion, loops[index]))
    }

    next = each.end()
  }

  length = course.layer.drawings.size
  prove every frame in next..length {
    new_frame(frame, edits) == frame + total_gain(edits)
      and edits_before(frame, edits) == edits.size
  } by {
    edit_rules.moves_between(edits, edits.size, frame)
  }

  drawings.append(kept_drawings(course, next, length, edits.size))
  Layer { name: course.layer.name, drawings }
}

// The frames in start..end lie between the first `count` edits and the rest.
fn kept_drawings(course: Course, start: Size, end: Size, count: Size) -> List<Text> {
  proved require carrying.is_to_come(start, course.edits, count)
  claim result.size == end - start
  claim every step, drawing in result { course.strip().shown(start + step, count) == drawing }

  List.filled_by(end - start, step => course.drawing(start + step, count))
}

fn inserted_drawings(
  course: Course,
  index: Size,
  insertion: Insertion,
  looped: Link?,
) -> List<Text> {
  proved require index < course.edits.size,
    course.edits[index].change is :insert(listed) and identical(listed, insertion)
  proved require is_inserted_loop(looped, course.strip(), index)
  claim result.size == insertion.length
  claim every step, drawing in result {
    edit_rules.inserted(course.strip(), index, insertion, step) == drawing
  }

  if looped is some(link) {
    return List.filled_by(
      insertion.length,
      step => link.drawing_at(link.start + step, course.patterns),
    )
  }

  some(:holds(holds)) = insertion.fills.get(course.layer.name)?.content
    else return List<Text>.filled(insertion.length, course.drawing(insertion.frame, index))

  round = holds.flat_map(hold => List.filled(hold.length, hold.drawing))
  List.filled_by(insertion.length, step => round[step % round.size])
}

// Returns how much longer the first n edits make the sheet, for each n.
fn running_growth(edits: [Edit]) -> List<Int> {
  claim are_running_gains(result, edits)

  var totals: List<Int> = [0]
  for index, each in edits { totals.push(totals[index] + each.growth()) }

  totals
}

spec fn are_running_gains(totals: [Int], edits: [Edit]) -> Bool {
  totals.size == edits.size + 1
    and every count, total in totals { total == total_gain(edits[..count]) }
}

// Returns none if the line is cut out whole.
fn moved_lock(lock: Lock, edits: [Edit], shifts: [Int]) -> Lock? {
  proved require is_in_order(edits), are_running_gains(shifts, edits)
  proved require every each in edits { not splits(each, lock) }
  claim match result {
    none => is_gone(lock, edits)
    some(moved) => moved.name == lock.name and follows(moved, lock, edits)
  }

  count = count_before(edits, lock.start)
  if edits.get(count) is some(next) and next.removes(lock) { return none }

  Lock { name: lock.name, start: lock.start + shifts[count], end: lock.end + shifts[count] }
}

// A loop stays linked in however many pieces, but a play only if it's whole.
fn edited_notation(notation: Notation, course: Course, shifts: [Int], loops: [Link?]) -> Notation {
  proved require is_in_order(course.edits),
    are_running_gains(shifts, course.edits),
    are_inserted_loops(loops, course)
  proved require carry_rules.are_runs(course.runs.links, notation.links, course.patterns)
  claim has_moved_links(result, notation, course.strip())

  var links = List<Link>()
  for at, link in notation.links {
    invariant every done in notation.links[..at] { is_moved(links, done, course.strip()) }

    proof carry_rules.lies_in_one_run(link, notation, course.strip())
    if course.patterns[link.pattern].kind == :cycle or is_untouched(link, course.edits) {
      links.append(moved_pieces(link, course, shifts))
    }
  }

  spec moved = links
  links.append(loops.filter_map(link => link))
  links.sort_by_int(link => link.start)
  prove every link in moved { links.has(link) }
  prove every maybe in loops {
    if maybe is some(link) { links.has(link) }
  }

  Notation { links, used: notation.used }
}

fn is_untouched(link: Link, edits: [Edit]) -> Bool {
  proved require is_in_order(edits)
  claim result == is_unbroken(link, edits)

  next = edits.get(count_before(edits, link.start)) else return true
  link.end <= next.start()
}

// Returns the stretches of the link that lie between edits, each at its new frames.
fn moved_pieces(link: Link, course: Course, shifts: [Int]) -> List<Link> {
  proved require is_in_order(course.edits), are_running_gains(shifts, course.edits)
  proved require every frame in link.start..link.end {
    carry_rules.run_at(frame, course.runs.links)
      == carry_rules.run_at(link.start, course.runs.links)
  }

  claim is_kept(result, link, link.end, course.strip())

  edits = course.edits
  var pieces = List<Link>(), start: Size = link.start, count = count_before(edits, link.start)
  while start < link.end {
    // The pieces so far keep the frames so far, and the first `count` edits are behind them.
    invariant link.start <= start and is_kept(pieces, link, start, course.strip())
    invariant count <= edits.size and every each in edits[..count] { next_frame(each) <= start }

    end = min(edits.get(count)?.start() else link.end, link.end)
    prove every frame in start..end {
      new_frame(frame, edits) == frame + shifts[count] and edits_before(frame, edits) == count
    } by {
      edit_rules.moves_between(edits, count, frame)
    }

    if start < end {
      pieces.push(Link {
        pattern: link.pattern,
        phase: link.place_at(start) + course.lead(start, count),
        start: start + shifts[count],
        end: end + shifts[count],
      })
    }

    next = edits.get(count) else break
    start = next.end()
    count += 1
  }

  pieces
}
