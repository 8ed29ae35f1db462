// What the words of an edit list mean, as README.md gives it, in the terms that the claims in
// edit_list.stet use. None of this runs, and it shares no helper with the parser.
import ./edit_list { EditList }
import ./edit_rules { is_cut }
import ./edits { Edit, Fill, Hold }
import ./running_time { Target }

pub spec fn words_of(line: [u8]) -> List<List<u8>> { line.cut('#').0.word_list() }

pub spec fn number(word: [u8]) -> Int { value_of_digits(word, 10) }

pub spec fn is_number(word: [u8]) -> Bool {
  word.size <= 9 and every digit in word { '0' <= digit <= '9' } and number(word) >= 1
}

pub spec fn is_name(word: [u8]) -> Bool {
  word.size > 0 and every byte in word { byte >= ' ' and byte != 0x7f and byte != '*' }
}

pub spec fn is_cut_line(words: [List<u8>]) -> Bool {
  words.size == 3
    and words[0] == "cut"
    and is_number(words[1])
    and is_number(words[2])
    and number(words[1]) <= number(words[2])
}

pub spec fn is_insert_line(words: [List<u8>]) -> Bool {
  words.size == 4
    and words[0] == "insert"
    and is_number(words[1])
    and (words[2] == "after" or words[2] == "before")
    and is_number(words[3])
}

pub spec fn is_length_line(words: [List<u8>]) -> Bool {
  words.size == 2 and words[0] == "length" and is_number(words[1])
}

pub spec fn sets(words: [List<u8>], target: Target) -> Bool {
  is_length_line(words) and target.length == number(words[1])
}

// The words count frames from 1, and a cut includes its last. An Edit counts them from 0.
pub spec fn asks_for(words: [List<u8>], each: Edit) -> Bool {
  match each.change {
    :cut(cut) => {
      is_cut_line(words) and cut.start + 1 == number(words[1]) and cut.end == number(words[2])
    }
    :insert(insertion) => {
      is_insert_line(words)
        and insertion.length == number(words[1])
        and (insertion.side == :after) == (words[2] == "after")
        and insertion.frame + 1 == number(words[3])
    }
  }
}

// The word is DRAWING or DRAWING*COUNT.
pub spec fn is_hold(word: [u8], hold: Hold) -> Bool {
  (drawing, count) = word.cut('*')
  is_name(drawing) and hold.drawing == drawing and match count {
    none => hold.length == 1
    some(digits) => is_number(digits) and hold.length == number(digits)
  }
}

// The line has the keywords of `show LAYER DRAWING...` or `loop LAYER CYCLE [from FRAME]`.
pub spec fn is_fill_line(words: [List<u8>]) -> Bool {
  (words.size > 2 and words[0] == "show")
    or ((words.size == 3 or (words.size == 5 and words[3] == "from")) and words[0] == "loop")
}

// The words are a `show` or `loop` line that gives the layer this fill.
pub spec fn gives(words: [List<u8>], layer: Text, fill: Fill) -> Bool {
  is_fill_line(words) and words[1] == layer and match fill.content {
    :holds(holds) => {
      words[0] == "show"
        and words.size == 2 + holds.size
        and every at, hold in holds { is_hold(words[2 + at], hold) }
    }
    :cycle(name, phase) => {
      words[0] == "loop"
        and words[2] == name
        and if words.size == 3 {
          phase == 0
        } else {
          is_number(words[4]) and phase + 1 == number(words[4])
        }
    }
  }
}

pub spec fn is_blank(line: [u8]) -> Bool { words_of(line).is_empty() }

// The line is blank, or a well-formed `cut` or `insert`.
pub spec fn stands_alone(line: [u8]) -> Bool {
  not line.cut('#').0.has('\x0c')
    and (is_blank(line) or is_cut_line(words_of(line)) or is_insert_line(words_of(line)))
}

// The line at this index is a well-formed `length`, and all the others stand alone.
pub spec fn has_one_length_line(lines: [Str], index: Int) -> Bool {
  every at, line in lines {
    if at == index {
      not line.cut('#').0.has('\x0c') and is_length_line(words_of(line))
    } else {
      stands_alone(line)
    }
  }
}

// The words are a `carry` line that names the layer.
pub spec fn names_for_carrying(words: [List<u8>], layer: Text) -> Bool {
  words.size > 1 and words[0] == "carry" and any at in 1..words.size { words[at] == layer }
}

pub spec fn is_bare_carry(words: [List<u8>]) -> Bool { words.size == 1 and words[0] == "carry" }

// The words are a `show`, `loop` or `carry` line, and the edit has all that they ask for.
pub spec fn is_heeded(words: [List<u8>], each: Edit) -> Bool {
  if words.size > 0 and words[0] == "carry" {
    return (words.size > 1 or each.carries_others) and every at in 1..words.size {
      any layer, _ in each.carried { words[at] == layer }
    }
  }

  each.change is :insert(insertion)
    and any layer, fill in insertion.fills { gives(words, layer, fill) }
}

// No layer is both filled and carried.
pub spec fn is_consistent(each: Edit) -> Bool {
  if each.change is :insert(insertion) {
    every layer, _ in each.carried { not insertion.fills.has(layer) }
  } else {
    true
  }
}

// The lines below an edit's own give just its fills, and what it carries.
pub spec fn has_lines(each: Edit, below: [Str]) -> Bool {
  is_consistent(each)
    and every line in below { is_blank(line) or is_heeded(words_of(line), each) }
    and (not each.carries_others or any line in below { is_bare_carry(words_of(line)) })
    and every layer, _ in each.carried {
      any line in below { names_for_carrying(words_of(line), layer) }
    }
    and if each.change is :insert(insertion) {
      every layer, fill in insertion.fills {
        any line in below { gives(words_of(line), layer, fill) }
      }
    }
}

// No edit is listed below the target's line.
pub spec fn is_last(target: Target, edits: [Edit]) -> Bool {
  if edits.last() is some(last) { last.line <= target.line } else { true }
}

// The edits and the target are just what the lines ask for, in their order. No line is passed over,
// and none belongs to the `length` line.
pub spec fn is_listed(edits: [Edit], maybe: Target?, lines: [Str]) -> Bool {
  decreases lines.size

  if maybe is some(target) and is_last(target, edits) {
    return 1 <= target.line <= lines.size
      and sets(words_of(lines[target.line - 1]), target)
      and every line in lines[target.line..] { is_blank(line) }
      and is_listed(edits, none, lines[..target.line - 1])
  }

  last = edits.last() else return every line in lines { is_blank(line) }
  1 <= last.line <= lines.size
    and asks_for(words_of(lines[last.line - 1]), last)
    and has_lines(last, lines[last.line..])
    and is_listed(edits[..edits.size - 1], maybe, lines[..last.line - 1])
}

// The line is `cut FIRST LAST`, and the frame, counted from 1, is one of those or between them.
pub spec fn names_for_cutting(line: [u8], frame: Int) -> Bool {
  words = words_of(line)
  words.size == 3 and words[0] == "cut" and number(words[1]) <= frame <= number(words[2])
}

// A director loses every frame that they named in a cut, and no other.
pub proof fn cuts_just_the_named_frames(edits: [Edit], maybe: Target?, lines: [Str], frame: Int) {
  require is_listed(edits, maybe, lines)
  claim is_cut(frame - 1, edits) == any line in lines { names_for_cutting(line, frame) }
  decreases lines.size

  if maybe is some(target) and is_last(target, edits) {
    cuts_just_the_named_frames(edits, none, lines[..target.line - 1], frame)
  } else if edits.last() is some(last) {
    cuts_just_the_named_frames(edits[..edits.size - 1], maybe, lines[..last.line - 1], frame)
  }
}

pub spec fn begins_with_length(line: [u8]) -> Bool {
  words_of(line).size > 0 and words_of(line)[0] == "length"
}

// Wherever a `length` line stands, it's the only one and gives the target.
pub proof fn heeds_any_length_line(edits: [Edit], maybe: Target?, lines: [Str]) {
  require is_listed(edits, maybe, lines)
  claim every at, line in lines {
    if begins_with_length(line) {
      maybe is some(target) and target.line == at + 1 and sets(words_of(line), target)
    }
  }

  claim maybe is none or any line in lines { begins_with_length(line) }
  decreases lines.size

  if maybe is some(target) and is_last(target, edits) {
    heeds_any_length_line(edits, none, lines[..target.line - 1])
  } else if edits.last() is some(last) {
    heeds_any_length_line(edits[..edits.size - 1], maybe, lines[..last.line - 1])
  }
}

// The rest describes one step of the parser, for the proof of its loop.

// The only change is one more fill, which the words give.
pub spec fn gains_fill(after: Edit, before: Edit, words: [List<u8>]) -> Bool {
  after.change is :insert(now)
    and before.change is :insert(was)
    and identical(after, Edit { ..before, change: after.change })
    and (now.length, now.side, now.frame) == (was.length, was.side, was.frame)
    and any layer, fill in now.fills { gives(words, layer, fill) }
    and every layer, fill in was.fills { now.fills.get(layer) == fill }
    and every layer, fill in now.fills {
      was.fills.get(layer) == fill or (gives(words, layer, fill) and not before.carried.has(layer))
    }
}

// The only change is that the edit also carries what the words say.
pub spec fn gains_carry(after: Edit, before: Edit, words: [List<u8>]) -> Bool {
  words.size > 0
    and words[0] == "carry"
    and after.line == before.line
    and identical(after.change, before.change)
    and after.carries_others == (before.carries_others or words.size == 1)
    and every at in 1..words.size {
      any layer, _ in after.carried { words[at] == layer }
    }
    and every layer, _ in before.carried { after.carried.has(layer) }
    and every layer, _ in after.carried {
      before.carried.has(layer) or names_for_carrying(words, layer)
    }
    and (is_consistent(after) or not is_consistent(before))
}

// The words of one more line add an edit, with nothing under it yet.
pub spec fn adds_edit(after: [Edit], before: [Edit], line: Int, words: [List<u8>]) -> Bool {
  after.last() is some(last)
    and identical(after[..after.size - 1], before)
    and last.line == line
    and asks_for(words, last)
    and last.carried.is_empty()
    and not last.carries_others
    and if last.change is :insert(insertion) { insertion.fills.is_empty() }
}

// The words of one more line add to the last edit.
pub spec fn adds_to_last(after: [Edit], before: [Edit], words: [List<u8>]) -> Bool {
  after.last() is some(last)
    and before.last() is some(was)
    and identical(after[..after.size - 1], before[..before.size - 1])
    and (gains_fill(last, was, words) or gains_carry(last, was, words))
}

// The words of one more line give the list its first target.
pub spec fn adds_target(after: EditList, before: EditList, line: Int, words: [List<u8>]) -> Bool {
  identical(after.edits, before.edits)
    and before.target is none
    and after.target is some(target)
    and target.line == line
    and sets(words, target)
}

pub spec fn takes_line(after: EditList, before: EditList, line: Int, words: [List<u8>]) -> Bool {
  if words.is_empty() { return identical(after, before) }
  if after.target != before.target { return adds_target(after, before, line, words) }
  is_under_length = before.target is some(target) and is_last(target, before.edits)
  adds_edit(after.edits, before.edits, line, words)
    or (adds_to_last(after.edits, before.edits, words) and not is_under_length)
}

pub proof fn one_more_line(after: EditList, before: EditList, lines: [Str], index: Int) {
  require 0 <= index < lines.size, is_listed(before.edits, before.target, lines[..index])
  require takes_line(after, before, index + 1, words_of(lines[index]))
  claim is_listed(after.edits, after.target, lines[..index + 1])

  if after.edits.last() is some(last)
      and not (after.target is some(target) and is_last(target, after.edits)) {
    prove has_lines(last, lines[last.line..index + 1])
  }
}
