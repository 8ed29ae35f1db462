// Reads a director's list of edits. README.md describes the format.
import ./edits { Cut, Edit, Fill, Hold, Insertion, Side }
import ./sheets { Frames, max_frames }

pub data BadEdit { line: Size, message: Text }

data Mistake { message: Text }

// Returns the edits in the order that they're listed.
pub fn parse(text: Str) -> List<Edit> {
  var list = List<Edit>()
  for index, whole_line in text.lines() {
    line = index + 1
    read_line(edit list, line, split_words(whole_line)) catch e {
      fail BadEdit { line, message: e.message }
    }
  }

  list
}

fn split_words(whole_line: Str) -> List<Str> {
  content = whole_line.cut('#').0

  // `words` would take it for a space, and a sheet doesn't.
  if content.has('\x0c') {
    fail Mistake { message: "a form feed can only be in a comment" }
  }

  content.words().list()
}

fn read_line(edit list: List<Edit>, line: Size, words: [Str]) {
  match words {
    [] => {}
    ["cut", first, last] => list.push(Edit { line, change: :cut(parse_cut(first, last)) })
    ["insert", count, side, frame] => {
      list.push(Edit { line, change: :insert(parse_insertion(count, side, frame)) })
    }
    ["show", layer, _, ..] => {
      if list.size > 0 and edit list[list.size - 1].change is :insert(insertion) {
        add_fill(edit insertion, layer, words[2..])
      } else {
        fail Mistake { message: "'show' has to follow an 'insert'" }
      }
    }
    [keyword, ..] => fail Mistake { message: "expected {expected_form(keyword)}" }
  }
}

table expected_form(keyword: Str) -> Str {
  "cut"    => "'cut FIRST LAST'"
  "insert" => "'insert COUNT after FRAME' or 'insert COUNT before FRAME'"
  "show"   => "'show LAYER DRAWING[*COUNT]...'"
  else     => "'cut', 'insert' or 'show'"
}

fn parse_cut(first: Str, last: Str) -> Cut {
  start = parse_number(first) - 1
  end = parse_number(last)
  if start >= end { fail Mistake { message: "the cut ends before it begins" } }
  Cut { start, end }
}

fn parse_insertion(count: Str, side: Str, frame: Str) -> Insertion {
  Insertion {
    length: parse_number(count),
    side: Side.from_name(side) else fail Mistake { message: "expected {expected_form("insert")}" },
    frame: parse_number(frame) - 1,
    fills: Map(),
  }
}

fn add_fill(edit insertion: Insertion, layer: Str, exposures: [Str]) {
  require exposures.size > 0

  check_name(layer)
  if insertion.fills.has(layer) {
    fail Mistake { message: "this insertion already has drawings for {layer}" }
  }

  var holds = List<Hold>(), total = 0
  for exposure in exposures {
    (drawing, digits) = exposure.cut('*')
    check_name(drawing)
    length = parse_number(digits else "1")
    total += length
    if total > insertion.length {
      fail Mistake { message: "the drawings take more frames than are inserted" }
    }

    holds.push(Hold { drawing, length })
  }

  insertion.fills[layer] = Fill { holds }
}

fn check_name(word: Str) {
  if word.is_empty() or word.bytes.any(byte => byte < ' ' or byte == 0x7f or byte == '*') {
    fail Mistake { message: "'{word}' isn't a name" }
  }
}

fn parse_number(word: Str) -> Frames {
  claim if succeeds { result >= 1 }

  if word.size <= 9 and word.parse_digits(10) is some(number) and 1 <= number <= max_frames {
    return Frames(number)
  }

  fail Mistake { message: "'{word}' isn't a number from 1 to {max_frames}" }
}
