import ./compact
import ./edit_list
import ./edits { Side }
import ./legacy { Legacy }
import ./refusals { Refusal }
import ./running_time
import ./samples { drawings, pattern }
import ./splicing

fn link(pattern: Size, phase: Size, start: Size, end: Size) -> Link {
  Link { pattern, phase, start, end }
}

test "loops are one run only if they're of one cycle, side by side and in step" {
  patterns = [
    pattern(:cycle, "walk", "1 2 3"),
    pattern(:cycle, "trot", "1 2 3"),
    pattern(:track, "hi", "H"),
  ]
  apart = [link(0, 1, 9, 10), link(1, 2, 10, 11), link(1, 0, 12, 13)]
  links: List<Link> = [link(0, 1, 0, 4), link(0, 2, 4, 5), link(0, 0, 5, 9)]
  expect runs_of(Notation { links: links + [link(0, 0, 9, 10)] }, patterns).links
    == [link(0, 1, 0, 9), link(0, 0, 9, 10)]
  expect runs_of(
    Notation { links: [link(2, 0, 0, 1), apart[0], apart[1], apart[2]] },
    patterns,
  ).links == apart
}

// The rest is a plain reading of README.md. It knows nothing of links or leads: at each edit that
// carries a run, it renumbers all of that run's later frames.
table Cycle | words: Str {
  walk      | "1 1 2 3 4"
  trot      | "1 1 2 3 4"
  sway      | "1 2 1"
}

fn Cycle.size(self) -> Size { drawings(@words).size }

// A run is known by its first frame in the input.
data Frame { drawing: Text, cycle: Cycle? = none, place: Int = 0, run: Size? = none }

fn Cycle.frame(self, place: Int, run: Size? = none) -> Frame {
  within = place % @size()
  Frame { drawing: drawings(@words)[within], cycle: self, place: within, run }
}

fn Frame.ahead(self, steps: Int) -> Frame {
  (@cycle else panic("no cycle")).frame(@place + steps, @run)
}

type Few = Int where 1 <= it <= 4

// Each frame has a line of its own. Most go on in step, so that runs are long enough to edit.
type Shown = next | next_too | next_again | start(Cycle, Few) | hold | play
type Wish = plain | bare | named | show | cycle(Cycle, Few)
data Pause { length: Few, wish: Wish }
type Pauses = List<Pause> where it.size <= 2
type Fate = kept | paused(before: Pauses, after: Pauses) | cut(Wish)
data Mark { shown: Shown, fate: Fate, lock_length: Few? }
type Marks = List<Mark> where it.size <= 16

fn input_frames(marks: [Mark]) -> List<Frame> {
  var frames = List<Frame>()
  for at, mark in marks {
    next = if frames.last() is some(last) and last.run is not none {
      last.ahead(1)
    } else {
      Cycle.walk.frame(0, at)
    }

    frames.push(match mark.shown {
      :next | :next_too | :next_again => next
      :start(cycle, place) => if cycle.frame(place, next.run) == next {
        next
      } else {
        cycle.frame(place, at)
      }
      :hold => Frame { drawing: "2" }
      :play => Frame { drawing: "H" }
    })
  }

  frames
}

// Each lock begins at its mark, and stops early where an edit would split it.
fn input_locks(marks: [Mark]) -> List<Lock> {
  var locks = List<Lock>()
  for start, mark in marks {
    length = mark.lock_length else continue
    var end = start + 1
    while end < min(start + length, marks.size) and stay_together(marks[end - 1], marks[end]) {
      end += 1
    }

    locks.push(Lock { name: "line{start}", start, end })
  }

  locks
}

fn stay_together(one: Mark, next: Mark) -> Bool {
  (one.fate, next.fate) is (:kept | :paused(_, []), :kept | :paused([], _))
}

fn sheet_text(frames: [Frame], locks: [Lock]) -> Text {
  head = Cycle.all.map(cycle => "cycle {cycle} {cycle.words}\n").join("")
    + locks.map(lock => "lock {lock.name} {lock.start + 1} {lock.end}\n").join("")
  lines = frames.map(frame => match frame.cycle {
    some(cycle) => "loop {cycle} 1 from {frame.place + 1}\n"
    none => if frame.drawing == "H" { "play hi\n" } else { "hold {frame.drawing} 1\n" }
  })

  "xsheet 1\nframes {frames.size}\n{head}track hi H\nlayer hero\n{lines.join("")}"
}

// Where a run stops so far, and what the input had in its last kept frame.
data Stop { frame: Size, old_drawing: Text }

// `due` is the input as carrying has left it so far. Each edit has a note, and `uncarriable` lists
// those that would have named the hero, if it could be carried there.
data Model {
  input: List<Frame>,
  locks: List<Lock>,
  due: List<Frame>,
  output: List<Frame> = [],
  mid_line: List<Size> = [],  // The output's frames that go on with a locked line.
  stops: Map<Size, Stop> = Map(),
  carried_runs: Set<Size> = Set(),
  notes: List<Text> = [],
  uncarriable: List<Size> = [],
}

fn Model.show(edit self, take frame: Frame, at: Size) {
  if frame.run is some(run) {
    @stops[run] = Stop { frame: @output.size, old_drawing: @input[at].drawing }
  }

  @output.push(frame)
}

// Frame `at` gets this place in its cycle, and the rest of its run follows on.
fn Model.take_up(edit self, at: Size, place: Int) {
  first = Frame { ..@due[at], place }
  @carried_runs.add(first.run else panic("no run"))
  for later in at..@due.size {
    if @due[later].run == first.run { @due[later] = first.ahead(later - at) }
  }
}

// Frame `at` is in a run, and one lock has every frame of that run.
fn Model.is_locked(self, at: Int) -> Bool {
  run = @input.get(at)?.run else return false
  frames = List.filled_by(@input.size, frame => frame).filter(frame => @input[frame].run == run)
  @locks.any(lock => frames.all(frame => lock.start <= frame < lock.end))
}

fn Model.note(edit self, change: Str, wish: Wish, can_carry: Bool) {
  if wish == :named and not can_carry { @uncarriable.push(@notes.size) }
  is_insertion = change.starts_with("insert")
  @notes.push(match wish {
    :bare => "{change}\ncarry\n"
    :named if can_carry => "{change}\ncarry hero\n"
    :show if is_insertion => "{change}\ncarry\nshow hero 3\n"
    :cycle(cycle, place) if is_insertion =>
      "{change}\nloop hero {cycle} from {place % cycle.size() + 1}\ncarry\n"
    else => "{change}\n"
  })
}

fn Model.insert(edit self, pause: Pause, side: Side, at: Size) {
  frame = @due[at]
  can_carry = frame.run is not none
  is_carried = can_carry and (pause.wish == :named or (pause.wish == :bare and not @is_locked(at)))
  @note("insert {pause.length} {side} {at + 1}", pause.wish, can_carry)
  for step in 0..pause.length {
    @show(
      match pause.wish {
        :show => Frame { drawing: "3" }
        :cycle(cycle, place) => cycle.frame(place + step)
        else => if is_carried {
          frame.ahead(step + if side == :after { 1 } else { 0 })
        } else {
          Frame { drawing: frame.drawing }
        }
      },
      at,
    )
  }

  if is_carried { @take_up(at, frame.place + pause.length) }
}

// Each frame from `start` on has a cut of its own, with that wish.
fn Model.cut(edit self, start: Size, wishes: [Wish]) {
  end = start + wishes.size
  cycle = @due.get(start - 1)?.cycle
  can_carry = cycle is not none and @due.get(end)?.cycle == cycle
  for step, wish in wishes {
    @note("cut {start + step + 1} {start + step + 1}", wish, can_carry)
  }

  is_locked = @is_locked(start - 1) or @is_locked(end)
  if can_carry and (wishes.has(:named) or (wishes.has(:bare) and not is_locked)) {
    left_off = @due[start - 1]
    _ = @stops.swap_remove(left_off.run else panic("no run"))
    @take_up(end, left_off.place + 1)
  }
}

fn modeled(marks: [Mark]) -> Model {
  input = input_frames(marks)
  var model = Model { input, locks: input_locks(marks), due: input }, wishes = List<Wish>()
  for at, mark in marks {
    if mark.fate is :cut(wish) {
      wishes.push(wish)
      continue
    }

    model.cut(at - wishes.size, wishes)
    wishes.clear()
    if mark.fate is :paused(before, _) {
      for pause in before { model.insert(pause, :before, at) }
    }

    if model.locks.any(lock => lock.start < at < lock.end) {
      model.mid_line.push(model.output.size)
    }

    model.show(model.due[at], at)
    if mark.fate is :paused(_, after) {
      for pause in after { model.insert(pause, :after, at) }
    }
  }

  model.cut(marks.size - wishes.size, wishes)
  model
}

fn applied(model: Model, notes: [Text]) -> splicing.Edited {
  list = edit_list.parse(notes.join(""))
  edited = splicing.apply(Legacy.read(sheet_text(model.input, model.locks)), list.edits)
  if list.target is some(target) { running_time.fit(edited, target) } else { edited }
}

fn expect_frames(model: Model) {
  written = Legacy.read(compact.write(applied(model, model.notes).document))
  expect written.sheet.layers[0].drawings == model.output.map(frame => frame.drawing)
  for at, frame in model.output {
    cycle = frame.cycle else continue
    line = written.notations[0].first_link_in(at, at + 1) else panic("frame {at + 1} is a hold")
    expect (written.patterns[line.pattern].name, line.place_at(at) % cycle.size())
      == ("{cycle}", frame.place)
  }
}

test "carrying gives the model's drawings, in loops of the model's cycles" (marks: Marks) {
  expect_frames(modeled(marks))
}

fn expect_poses(model: Model) {
  expected = model.stops.values().sorted_by(stop => stop.frame).filter_map(stop => {
    last = model.output[stop.frame]
    if last.drawing == stop.old_drawing { return none }
    ("{last.cycle else panic("no cycle")}", stop.frame, last.drawing, stop.old_drawing)
  })

  expect applied(model, model.notes).endings
      .map(end => (end.cycle, end.frame, end.drawing, end.old_drawing))
    == expected
}

test "the last poses that are reported are the model's" (marks: Marks) {
  expect_poses(modeled(marks))
}

// A run never repeats if it's at no place in its cycle twice.
fn expect_one_offs(model: Model) {
  expected = model.carried_runs.keys().sorted().filter_map(run => {
    frames = model.input.filter(frame => frame.run == run)
    if Set.of(frames.map(frame => frame.place)).size < frames.size { return none }
    ("{frames[0].cycle else panic("no cycle")}", run, run + frames.size)
  })

  expect applied(model, model.notes).one_offs.map(run => (run.cycle, run.start, Int(run.end)))
    == expected
}

test "each carried run that never repeats is reported once, and no other run is" (marks: Marks) {
  expect_one_offs(modeled(marks))
}

fn Model.fit(edit self, length: Size) {
  @notes.push("length {length}\n")
  @output.truncate(length)
  while @output.size < length {
    @output.push(Frame { drawing: @output[@output.size - 1].drawing })
  }

  @stops.retain((_, stop) => stop.frame < length)
}

test "a length line keeps the loops and last poses of the frames that it keeps" (
  marks: Marks,
  choice: u8,
) {
  var model = modeled(marks)
  if model.output.is_empty() {
    expect applied(model, model.notes + ["length 1"]) fails Refusal.nothing_to_hold(_)
    return
  }

  length = 1 + choice % (model.output.size + 4)
  if model.mid_line.has(length) {
    expect applied(model, model.notes + ["length {length}"]) fails Refusal.ends_in_dialogue(_, _)
    model = modeled(marks.map(mark => Mark { ..mark, lock_length: none }))
  }

  model.fit(length)
  expect_frames(model)
  expect_poses(model)
  expect_one_offs(model)
}

test "a layer is refused wherever the model can't carry it" (marks: Marks) {
  model = modeled(marks)
  for index in model.uncarriable {
    var notes = copy model.notes
    notes[index] += "carry hero\n"
    line = notes[..index + 1].join("").count("\n")
    _ = applied(model, notes) catch Refusal(refusal) {
      expect refusal == :not_in_a_run(line, "hero") or refusal == :not_between_runs(line, "hero")
      continue
    }

    panic("line {line} was accepted")
  }
}
