// Draws a layer as an animator would write it, edits it, and looks at the name that each frame is
// written under. The model goes frame by frame, and knows nothing of links.
import ./compact
import ./edit_list
import ./edits { Side }
import ./legacy { Legacy }
import ./samples { drawings }
import ./splicing

// The drawings are numbered, so these often match, overlap and nearly match.
table Named | keyword: Str | words: Str {
  walk      | "cycle"      | "1 1 2 3"
  trot      | "cycle"      | "1 1 2 3"
  pat       | "track"      | "1 2 3"
  bat       | "track"      | "1 2 3"
  run       | "cycle"      | "1 2 3"
  sway      | "cycle"      | "1 2 1 2"
  still     | "cycle"      | "1 1"
  oh        | "track"      | "1 2"
  hum       | "track"      | "3 3"
  hello     | "track"      | "3 1 1 2"
}

fn Named.size(self) -> Size { drawings(@words).size }

fn Named.drawing(self, place: Int) -> Text { drawings(@words)[place.floor_mod(@size())] }

type Few = Int where 1 <= it <= 7
type Edit = cut(Few) | insert(Few, Side)

// Frames of a cycle or a track, by its name or spelled out. The edit is at one of them.
data Passage { named: Named, is_spelled_out: Bool, phase: Few, length: Few, edit_at: (Few, Edit)? }
type Passages = List<Passage> where it.size <= 8

// One frame, and the line of its sheet that shows it. A hold has no name.
data Frame { drawing: Text, line: Size, name: Text? = none, place: Int = 0 }

data Scene { sheet: Text, notes: Text, frames: List<Frame> }

// Returns the input, and the frames as the edits leave them. Only a name that has to stay is given.
fn scene(passages: [Passage]) -> Scene {
  var lines = List<Text>(), frames = List<Frame>(), edit_at = Map<Int, Edit>()
  for line, passage in passages {
    named = passage.named
    is_loop = named.keyword == "cycle"
    phase = if is_loop { passage.phase % named.size() } else { 0 }
    length = if is_loop { Int(passage.length) } else { named.size() }
    if passage.edit_at is some((offset, change)) { edit_at[frames.size + offset % length] = change }

    for place in phase..phase + length {
      held = Frame { drawing: named.drawing(place), line }
      if passage.is_spelled_out {
        lines.push("hold {held.drawing} 1")
        frames.push(held)
      } else {
        frames.push(Frame { ..held, name: "{named}", place: place % named.size() })
      }
    }

    if passage.is_spelled_out { continue }
    lines.push(if is_loop { "loop {named} {length} from {phase + 1}" } else { "play {named}" })
  }

  var notes = "", edited = List<Frame>(), cut_until = 0
  for at, frame in frames {
    if at < cut_until { continue }
    match edit_at.get(at) {
      none => edited.push(frame)
      some(:cut(count)) => {
        cut_until = min(at + count, frames.size)
        notes.add("cut {at + 1} {cut_until}\n")
      }
      some(:insert(count, side)) => {
        notes.add("insert {count} {side} {at + 1}\n")
        if side == :after { edited.push(frame) }
        edited.grow_by(count, Frame { drawing: frame.drawing, line: passages.size })
        if side == :before { edited.push(frame) }
      }
    }
  }

  head = Named.all.map(named => "{named.keyword} {named} {named.words}\n").join("")
  Scene {
    sheet: "xsheet 1\nframes {frames.size}\n{head}layer hero\n{lines.join("\n")}",
    notes,
    frames: without_split_plays(edited),
  }
}

fn named_in(frame: Frame) -> Named? { Named.from_name(try frame.name) }

fn without_split_plays(frames: [Frame]) -> List<Frame> {
  frames.chunks_by(frame => frame.line).flat_map(piece => {
    is_split =
      named_in(piece[0]) is some(named) and named.keyword == "track" and piece.size < named.size()
    piece.map(frame => if is_split { Frame { ..frame, name: none } } else { frame })
  })
}

// Returns the frames of what the new writer makes of the scene.
fn written(given: Scene) -> List<Frame> {
  text = compact.write(
    splicing.apply(Legacy.read(given.sheet), edit_list.parse(given.notes).edits).document
  )
  rounds = Map.of(Legacy.read(text).patterns, pattern => (pattern.name, pattern.drawings))
  var frames = List<Frame>()
  for line, whole in text.lines() {
    words = whole.words().list()
    count = words.get(2)?.to_int()
    match words {
      ["hold", drawing, _] => frames.grow_by(count else panic("no count"), Frame { drawing, line })
      ["loop" | "play", name, ..] => {
        round = rounds[name]
        first = words.get(4)?.to_int() else 1
        for step in 0..(count else round.size) {
          place = (first - 1 + step) % round.size
          frames.push(Frame { drawing: round[place], line, name: "{name}", place })
        }
      }
      else => {}
    }
  }

  frames
}

// Returns the written lines that have a frame whose name had to stay.
fn lines_kept(frames: [Frame], given: Scene) -> Set<Size> {
  var lines = Set<Size>()
  for at, wanted in given.frames {
    if wanted.name is not none { lines.add(frames[at].line) }
  }

  lines
}

test "a frame of a loop, or of a play that no edit splits, keeps its name and its place" (
  passages: Passages,
) {
  given = scene(passages)
  frames = written(given)
  expect frames.map(frame => frame.drawing) == given.frames.map(frame => frame.drawing)
  for at, wanted in given.frames {
    if wanted.name is none { continue }
    expect (frames[at].name, frames[at].place) == (wanted.name, wanted.place)
  }
}

test "loops in step are one line, and every loop takes in the holds that fit" (passages: Passages) {
  frames = written(scene(passages))
  for at, frame in frames {
    cycle = named_in(frame) else continue
    if cycle.keyword == "track" { continue }

    for step in [-1, 1] {
      beside = frames.get(at + step) else continue
      if beside.name == frame.name
          and beside.place == (frame.place + step).floor_mod(cycle.size()) {
        expect beside.line == frame.line
      }

      if beside.name is none { expect beside.drawing != cycle.drawing(frame.place + step) }
    }
  }
}

test "holds only become a cycle or a track that shows three drawings in a row" (
  passages: Passages,
) {
  given = scene(passages)
  frames = written(given)
  own_lines = lines_kept(frames, given)
  for piece in frames.chunks_by(frame => frame.line) {
    if piece[0].name is none or own_lines.has(piece[0].line) { continue }
    expect piece.chunks_by(frame => frame.drawing).size >= 3
  }
}

fn Named.could_show(self, frames: [Frame]) -> Bool {
  shown = frames.map(frame => frame.drawing)
  if @keyword == "track" { return shown == drawings(@words) }
  List
    .filled_by(@size(), phase => List.filled_by(shown.size, step => @drawing(phase + step)))
    .has(shown)
}

// A pattern that the input uses counts even if all its frames are cut.
test "of those that could show the same holds, one that the layer uses wins, and then the earlier" (
  passages: Passages,
) {
  given = scene(passages)
  frames = written(given)
  own_lines = lines_kept(frames, given)
  used = passages.filter(passage => not passage.is_spelled_out).map(passage => passage.named)
  for piece in frames.chunks_by(frame => frame.line) {
    if piece[0].name is none or own_lines.has(piece[0].line) { continue }
    rivals = Named.all.filter(named => named.could_show(piece))
    expect named_in(piece[0]) == (rivals.first_where(named => used.has(named)) else rivals.first())
  }
}
