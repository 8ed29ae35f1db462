// Compares the command with a slow model of cuts, insertions and `length`, on generated edit lists.
import server/scenarios { CommandResult, read_file, run_command, write_file }
import ../edits
import ../main { with_tool }
import ./runs { remarks, xsheet }

// A small world, where edits often touch, overlap, tie, split the lock or pass the end.
const last_frame = 7

type FrameNumber = Int where 1 <= it <= last_frame + 1
type Few = Int where 1 <= it <= 4
type Note = cut(FrameNumber, Few) | insert(Few, edits.Side, FrameNumber, has_show: Bool)
type Notes = List<Note> where it.size <= 4

fn Note.cuts(self, frame: Int) -> Bool {
  self is :cut(first, count) and first <= frame < first + count
}

// A plain reading of README.md and NOTES.md. Frames 3 to 5 are locked.
fn is_refused(notes: [Note]) -> Bool {
  notes.any(note => match note {
    :cut(first, count) => {
      frames = List.filled_by(count, step => first + step)
      frames.any(frame => frame > last_frame or notes.count(other => other.cuts(frame)) > 1)
        or frames.count(frame => 3 <= frame <= 5) is 1 | 2
    }
    :insert(_, side, frame, _) => {
      frame > last_frame
        or notes.any(other => other.cuts(frame))
        or (side, frame) is (:after, 3 | 4) | (:before, 4 | 5)
    }
  })
}

// Returns the hero's drawing and the park's, for each frame that's inserted on this side.
fn inserted_at(notes: [Note], wanted: edits.Side, frame: Int) -> List<(Text, Text)> {
  var rows = List<(Text, Text)>()
  for index, note in notes {
    :insert(count, side, beside, has_show) = note else continue
    if side != wanted or beside != frame { continue }
    for step in 0..count {
      shown = if step % 3 < 2 { "A{index}" } else { "B{index}" }
      rows.push((if has_show { shown } else { "H{frame}" }, "P{frame}"))
    }
  }

  rows
}

fn old_version(rows: [(Text, Text)]) -> Text {
  var text = "xsheet 1\nframes {rows.size}\n"
  if rows.find_where(row => row.1 == "P4") is some(middle) {
    text.add("lock line {middle} {middle + 2}\n")
  }

  hero = rows.map(row => "  hold {row.0} 1\n").join("")
  back = rows.map(row => "  hold {row.1} 1\n").join("")
  "{text}layer hero\n{hero}layer park\n{back}"
}

// Returns each edit's lines.
fn written_notes(notes: [Note]) -> List<Text> {
  List.filled_by(notes.size, index => match notes[index] {
    :cut(first, count) => "cut {first} {first + count - 1}\n"
    :insert(count, side, frame, has_show) => {
      drawings = if count < 3 { "A{index}" } else { "A{index}*2 B{index}" }
      "insert {count} {side} {frame}  # a pause\n\n"
        + if has_show { "  show hero {drawings}\n" } else { "" }
    }
  })
}

fn rows_after(notes: [Note]) -> List<(Text, Text)> {
  var edited = List<(Text, Text)>()
  for frame in 1..=last_frame {
    if notes.any(note => note.cuts(frame)) { continue }
    edited.append(inserted_at(notes, :before, frame))
    edited.push(("H{frame}", "P{frame}"))
    edited.append(inserted_at(notes, :after, frame))
  }

  edited
}

// The file `new` has to end up with these rows, or be left alone if the list is to be refused.
fn expect_rows(list: Str, rows: List<(Text, Text)>?) -> CommandResult {
  write_file("new", "an earlier version")
  outcome = xsheet(old_version(rows_after([])), list, "--out new")
  expect outcome.stdout == ""
  if rows is some(edited) {
    expect outcome.exit_code == 0
    expect run_command("new --frame-by-frame").stdout == old_version(edited)
  } else {
    expect outcome.exit_code == 1 and read_file("new") == "an earlier version"
  }

  outcome
}

test "any edit list is refused or applied as a plain model says" (notes: Notes) with scenarios {
  rows = if is_refused(notes) { none } else { rows_after(notes) }
  with_tool(() => { _ = expect_rows(written_notes(notes).join(""), rows) })
}

type Slot = Int where 1 <= it <= 16

test "an edit list with a length line anywhere in it is refused or applied as the model says" (
  notes: Notes,
  slot: Slot,
  place: u8,
) with scenarios {
  var list = written_notes(notes), rows = rows_after(notes)
  list.insert(place % (list.size + 1), "length {slot}\n")

  // The park shows P4 just once, in the middle of the locked line.
  splits_line = rows.find_where(row => row.1 == "P4") is some(middle) and slot - middle is 0 | 1
  if is_refused(notes) or rows.is_empty() or splits_line {
    return with_tool(() => { _ = expect_rows(list.join(""), none) })
  }

  var dropped = 0, added = 0
  while rows.size > slot {
    _ = rows.pop()
    dropped += 1
  }

  while rows.size < slot {
    rows.push(rows[rows.size - 1])
    added += 1
  }

  var expected = List<Text>()
  if not rows.any(row => row.1 == "P4") { expected.push("the locked line line was cut out whole") }
  if dropped > 0 {
    expected.push("dropped {dropped.with_noun("frame", "frames")} from the end")
  }

  if added > 0 {
    expected.push("added {added.with_noun("frame", "frames")} at the end")
  }

  with_tool(() => { expect remarks(expect_rows(list.join(""), rows)) == expected })
}
