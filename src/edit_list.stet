// Reads a director's list of edits. README.md describes the format.
import ./edit_words {
  gains_carry, gains_fill, has_one_length_line, is_fill_line, is_hold, is_listed, is_name,
  is_number, stands_alone, takes_line, words_of,
}
import ./edits { Content, Cut, Edit, Fill, Hold, Insertion, Side }
import ./running_time { Target }
import ./sheets { Frames, max_frames }

pub data BadEdit { line: Size, message: Text }

data Mistake { message: Text }

// The cuts and insertions in the order that they're listed, and what any `length` line asks for.
pub data EditList { edits: List<Edit> = [], target: Target? = none }

pub fn parse(text: Str) -> EditList {
  claim if succeeds { is_listed(result.edits, result.target, text.lines()) }

  // Well-formed cuts and insertions are accepted, and so is one `length` line among them. That the
  // lines under an edit are is only tested.
  claim if every line in text.lines() { stands_alone(line) } { succeeds }
  claim if any at in 0..text.lines().size { has_one_length_line(text.lines(), at) } { succeeds }

  var list = EditList {}
  lines = text.lines()
  for index, whole_line in lines {
    // The edits so far are what the lines so far ask for.
    invariant is_listed(list.edits, list.target, lines[..index])
    invariant if list.target is some(target) {
      1 <= target.line <= index and edit_words.is_length_line(words_of(lines[target.line - 1]))
    }

    spec before = list
    line = index + 1
    read_line(edit list, line, split_words(whole_line)) catch e {
      fail BadEdit { line, message: e.message }
    }

    proof edit_words.one_more_line(list, before, lines, index)
  }

  list
}

fn split_words(whole_line: Str) -> List<Str> {
  claim if succeeds { result == words_of(whole_line) }

  content = whole_line.cut('#').0

  // `words` would take it for a space, and a sheet doesn't.
  if content.has('\x0c') {
    fail Mistake { message: "a form feed can only be in a comment" }
  }

  content.words().list()
}

fn read_line(edit list: EditList, line: Size, words: [Str]) {
  claim if succeeds { takes_line(list, old list, line, words) }

  match words {
    [] => {}
    ["cut", first, last] => list.edits.push(Edit { line, change: :cut(parse_cut(first, last)) })
    ["insert", count, side, frame] => {
      list.edits.push(Edit { line, change: :insert(parse_insertion(count, side, frame)) })
    }
    ["length", count] => {
      if list.target is some(first) {
        fail Mistake { message: "line {first.line} already gives the length" }
      }

      list.target = Target { line, length: parse_number(count) }
    }
    ["show", _, _, ..] | ["loop", _, _] | ["loop", _, _, "from", _] => {
      if not list.ends_with_an_edit() { fail outside_an_insertion(words[0]) }
      add_fill(edit list.edits[list.edits.size - 1], line, words)
    }
    ["carry", ..] => {
      if not list.ends_with_an_edit() {
        fail Mistake { message: "'carry' has to follow a 'cut' or an 'insert'" }
      }

      add_carry(edit list.edits[list.edits.size - 1], line, words)
    }
    [keyword, ..] => fail Mistake { message: "expected {expected_form(keyword)}" }
  }
}

// There's a cut or an insertion for the next line to belong to, with no `length` line since.
fn EditList.ends_with_an_edit(self) -> Bool {
  last = @edits.last() else return false
  if @target is some(target) { target.line < last.line } else { true }
}

fn outside_an_insertion(keyword: Str) -> Mistake {
  Mistake { message: "'{keyword}' has to follow an 'insert'" }
}

table expected_form(keyword: Str) -> Str {
  "cut"    => "'cut FIRST LAST'"
  "insert" => "'insert COUNT after FRAME' or 'insert COUNT before FRAME'"
  "length" => "'length COUNT'"
  "show"   => "'show LAYER DRAWING[*COUNT]...'"
  "loop"   => "'loop LAYER CYCLE [from FRAME]'"
  else     => "'cut', 'insert', 'length', 'show', 'loop' or 'carry'"
}

fn parse_cut(first: Str, last: Str) -> Cut {
  start = parse_number(first) - 1
  end = parse_number(last)
  if start >= end { fail Mistake { message: "the cut ends before it begins" } }
  Cut { start, end }
}

fn parse_insertion(count: Str, side: Str, frame: Str) -> Insertion {
  Insertion {
    length: parse_number(count),
    side: Side.from_name(side) else fail Mistake { message: "expected {expected_form("insert")}" },
    frame: parse_number(frame) - 1,
    fills: Map(),
  }
}

// Only one word under an edit may name each layer.
fn check_new_layer(layer: Str, is_filled: Bool, is_carried: Bool) {
  check_name(layer)
  if is_carried {
    fail Mistake { message: "this edit already carries {layer}" }
  }

  if is_filled {
    fail Mistake { message: "this insertion already has drawings for {layer}" }
  }
}

fn add_carry(edit above: Edit, line: Size, words: [Str]) {
  require words.size > 0
  claim if succeeds and words[0] == "carry" { gains_carry(above, old above, words) }

  if words.size == 1 {
    if above.carries_others {
      fail Mistake { message: "this edit already has a bare 'carry'" }
    }

    above.carries_others = true
  }

  for layer in words[1..] {
    check_new_layer(layer, above.has_fill(layer), above.carried.has(layer))
    above.carried[layer] = line
  }
}

fn add_fill(edit above: Edit, line: Size, words: [Str]) {
  require words.size > 2
  claim if succeeds and is_fill_line(words) { gains_fill(above, old above, words) }

  :insert(insertion) = edit above.change else fail outside_an_insertion(words[0])
  layer = words[1]
  check_new_layer(layer, insertion.fills.has(layer), above.carried.has(layer))
  content = if words[0] == "show" {
    parse_holds(words[2..], insertion.length)
  } else {
    parse_loop(words[2], words.get(4))
  }

  insertion.fills[layer] = Fill { line, content }
}

fn parse_holds(exposures: [Str], inserted: Frames) -> Content {
  require exposures.size > 0

  holds = exposures.map(exposure => parse_hold(exposure))
  if holds.sum(hold => hold.length) > inserted {
    fail Mistake { message: "the drawings take more frames than are inserted" }
  }

  :holds(holds)
}

fn parse_loop(cycle: Str, first: Str?) -> Content {
  check_name(cycle)
  :cycle(cycle, if first is some(word) { parse_number(word) - 1 } else { 0 })
}

fn parse_hold(exposure: Str) -> Hold {
  claim if succeeds { is_hold(exposure, result) }

  (drawing, digits) = exposure.cut('*')
  check_name(drawing)
  Hold { drawing, length: if digits is some(count) { parse_number(count) } else { 1 } }
}

fn check_name(word: Str) {
  claim succeeds == is_name(word)

  if word.is_empty() or word.bytes.any(byte => byte < ' ' or byte == 0x7f or byte == '*') {
    fail Mistake { message: "'{word}' isn't a name" }
  }
}

fn parse_number(word: Str) -> Frames {
  claim succeeds == is_number(word)
  claim if succeeds { result >= 1 and result == edit_words.number(word) }

  if word.size <= 9 and word.parse_digits(10) is some(number) and 1 <= number <= max_frames {
    return Frames(number)
  }

  fail Mistake { message: "'{word}' isn't a number from 1 to {max_frames}" }
}
