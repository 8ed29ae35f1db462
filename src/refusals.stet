// Why a list of edits can be refused. Whether a layer can be carried depends on its runs, so
// carrying.stet finds that out afterward, and running_time.stet then checks any `length` line.
import ./edit_rules {
  are_acceptable, are_allowed, are_cycles, are_layer_names, carries_only_layers, fits, has_room,
  is_arranged, is_in_order, is_no_drawing, loops_only_cycles, next_frame, shows_only_drawings,
  splits, total_gain,
}
import ./edits { Edit }
import ./frame_order { count_before }
import ./sheets { Document, Frames, Lock, Pattern, Sheet }

pub type Refusal =
  | splits_dialogue(line: Size, lock: Lock)
  | overlaps(line: Size, other_line: Size)
  | beside_a_cut_frame(line: Size, cut_line: Size)
  | past_the_end(line: Size)
  | no_such_layer(line: Size, name: Text)
  | not_a_drawing(line: Size, word: Text, layer: Text)
  | not_a_cycle(line: Size, word: Text)
  | past_the_cycle(line: Size, cycle: Text, phase: Frames)
  | not_in_a_run(line: Size, layer: Text)
  | not_between_runs(line: Size, layer: Text)
  | nothing_to_hold(line: Size)
  | ends_in_dialogue(line: Size, lock: Lock)  // The lock is where the other edits have put it.
  | too_long
  | too_big(max_cells: Size)

// Takes the edits both as they're listed and in frame order. If several are wrong, the order of
// these checks decides which one is reported.
pub fn check(
  document: Document,
  listed: [Edit],
  edits: [Edit],
  cycles: Map<Text, Size>,
  max_cells: Size,
) {
  proved require is_arranged(edits, listed), are_cycles(cycles, document.patterns)
  claim succeeds == are_acceptable(listed, document, max_cells)
  claim if succeeds { is_in_order(edits) and are_allowed(edits, document.sheet) }

  sheet = document.sheet
  proof edit_rules.order_is_no_obstacle(edits, listed, sheet)
  layer_names = Set.of(sheet.layers.map(layer => layer.name))
  check_places(sheet, edits, layer_names)
  check_room(sheet, edits, max_cells)
  check_show_lines(document, listed)
  check_loop_lines(listed, document.patterns, cycles)
  check_carry_lines(listed, sheet, layer_names)
}

fn check_places(sheet: Sheet, edits: [Edit], layer_names: Set<Text>) {
  proved require are_layer_names(layer_names, sheet)
  claim succeeds == (is_in_order(edits) and are_allowed(edits, sheet))
  claim if succeeds { sheet.length + total_gain(edits) >= 0 }

  check_order(sheet, edits)
  for each in edits { check_insertion(sheet, edits, each, layer_names) }
  for lock in sheet.locks { check_lock(lock, edits) }
}

fn check_order(sheet: Sheet, edits: [Edit]) {
  claim succeeds
    == (is_in_order(edits) and every each in edits { next_frame(each) <= sheet.length })
  claim if succeeds { sheet.length + total_gain(edits) >= 0 }

  for index, each in edits {
    // The edits so far are in order and end within the sheet.
    invariant is_in_order(edits[..index])
    invariant index == 0 or next_frame(edits[index - 1]) + total_gain(edits[..index]) >= 0

    if each.end() > sheet.length { fail Refusal.past_the_end(each.line) }
    if index > 0 and each.start() < edits[index - 1].end() {
      cut_line = edits[index - 1].line
      if each.change is :cut(_) { fail Refusal.overlaps(each.line, cut_line) }
      fail Refusal.beside_a_cut_frame(each.line, cut_line)
    }
  }
}

fn check_insertion(sheet: Sheet, edits: [Edit], each: Edit, layer_names: Set<Text>) {
  proved require are_layer_names(layer_names, sheet)
  proved require is_in_order(edits), next_frame(each) <= sheet.length
  claim succeeds == fits(each, sheet, edits)

  :insert(insertion) = each.change else return
  line = each.line
  if insertion.frame >= sheet.length { fail Refusal.past_the_end(line) }

  // Holding that frame would bring back drawings that the director has cut.
  next = edits.get(count_before(edits, insertion.frame))
  if next is some(cut) and cut.start() <= insertion.frame {
    fail Refusal.beside_a_cut_frame(line, cut.line)
  }

  for name, fill in insertion.fills { check_layer(name, fill.line, layer_names) }
}

fn check_layer(name: Text, line: Size, layer_names: Set<Text>) {
  if not layer_names.has(name) { fail Refusal.no_such_layer(line, name) }
}

fn check_lock(lock: Lock, edits: [Edit]) {
  proved require is_in_order(edits)
  claim succeeds == every each in edits { not splits(each, lock) }

  if edits.get(count_before(edits, lock.start)) is some(next) and next.splits(lock) {
    fail Refusal.splits_dialogue(next.line, lock)
  }
}

fn check_room(sheet: Sheet, edits: [Edit], max_cells: Size) {
  proved require sheet.length + total_gain(edits) >= 0
  claim succeeds == has_room(edits, sheet, max_cells)

  length = Frames.of(sheet.length + edits.sum(each => each.growth())) else fail Refusal.too_long
  if i128(length) * sheet.layers.size > max_cells { fail Refusal.too_big(max_cells) }
}

// A `show` line's words are drawings, so a cycle's or a track's name there is a mistake, unless the
// layer has a drawing of that name.
fn check_show_lines(document: Document, edits: [Edit]) {
  claim succeeds == shows_only_drawings(edits, document)

  names = Set.of(document.patterns.map(pattern => pattern.name))
  namesakes = Set.of(document.sheet.layers.flat_map(layer => {
    layer.drawings.filter(drawing => names.has(drawing)).map(drawing => (layer.name, drawing))
  }))

  for each in edits {
    :insert(insertion) = each.change else continue
    for layer, fill in insertion.fills {
      :holds(holds) = fill.content else continue
      for hold in holds {
        if names.has(hold.drawing) and not namesakes.has((layer, hold.drawing)) {
          prove is_no_drawing(hold.drawing, layer, document)
          fail Refusal.not_a_drawing(fill.line, hold.drawing, layer)
        }
      }
    }
  }
}

fn check_loop_lines(edits: [Edit], patterns: [Pattern], cycles: Map<Text, Size>) {
  proved require are_cycles(cycles, patterns)
  claim succeeds == loops_only_cycles(edits, patterns)

  for each in edits {
    :insert(insertion) = each.change else continue
    for _, fill in insertion.fills {
      :cycle(name, phase) = fill.content else continue
      index = cycles.get(name) else fail Refusal.not_a_cycle(fill.line, name)
      if phase >= patterns[index].drawings.size {
        fail Refusal.past_the_cycle(fill.line, name, phase)
      }
    }
  }
}

fn check_carry_lines(edits: [Edit], sheet: Sheet, layer_names: Set<Text>) {
  proved require are_layer_names(layer_names, sheet)
  claim succeeds == carries_only_layers(edits, sheet)

  for each in edits {
    for name, line in each.carried { check_layer(name, line, layer_names) }
  }
}
