// The animator's loops and plays keep their names through edits, and holds are matched to them.
import server/scenarios
import ../edits
import ../main { with_tool }
import ./runs { entries_of, xsheet }
import ./scenes { hello, look_alikes, sheet, stroll }

test "a loop keeps its cycle's name, in however short a piece" with scenarios {
  with_tool(() => {
    expect xsheet(stroll()).stdout == stroll()
    expect xsheet(stroll(), "cut 2 5\ncut 9 16\n").stdout == sheet(12, [
      look_alikes,
      "layer hero; loop hero_walk 1; loop hero_walk 11 from 6",
      "layer dog; loop dog_trot 1 from 3; loop dog_trot 11 from 8",
    ])
  })
}

test "a play keeps its track's name, even if the track has one drawing" with scenarios {
  talk = """
    xsheet 1
    frames 20
    cycle chatter A B C D
    track pat M*2 A*3 T
    track bat M*2 A*3 T
    track hi A B C
    track hum M*3
    layer mouth
      play pat
      hold X 2
      play bat
      play hi
      play hum

    """

  with_tool(() => { expect xsheet(talk).stdout == talk })
}

test "a play that a cut splits becomes holds, and the next keeps its name" with scenarios {
  head = "track hullo H*2 E*3 L O*4; {hello}; layer mouth"
  tail = "hold X 2; play hello"
  with_tool(() => {
    expect xsheet(sheet(22, [head, "play hello", tail]), "cut 3 4\n").stdout
      == sheet(20, [head, "hold H 2; hold E 1; hold L 1; hold O 4", tail])
  })
}

test "a short track doesn't break up a walk that's spelled out" with scenarios {
  steps = List.filled(4, "hold 1 1; hold 2 1; hold 3 1; hold 4 1").join("; ")
  mouth = "layer mouth; hold 9 14; play oh"
  with_tool(() => {
    expect xsheet(sheet(16, ["track oh 1 2", "layer hero; {steps}", mouth])).stdout
      == sheet(16, ["track oh 1 2", "cycle hero.1 1 2 3 4", "layer hero; loop hero.1 16", mouth])
  })
}

test "inserted frames become the cycle that their layer uses" with scenarios {
  before = sheet(16, [
    look_alikes,
    "layer hero; loop hero_walk 16",
    "layer dog; loop dog_trot 6; hold 4 2; hold SIT 8",
  ])

  with_tool(() => {
    expect xsheet(before, "insert 8 after 16\n  show dog 1*2 2*2 3*2 4*2\n").stdout == sheet(24, [
      look_alikes,
      "layer hero; loop hero_walk 16; hold 4 8",
      "layer dog; loop dog_trot 8; hold SIT 8; loop dog_trot 8",
    ])
  })
}

// A walk with uneven timing, so that edits fall at the start, middle and end of a drawing.
const uneven_walk: List<Text> = ["W1", "W1", "W2", "W3", "W3", "W3", "W4", "W4"]

type Phase = Int where 0 <= it < 8
type Count = Int where 1 <= it <= 17
type Break = cut(Count) | insert(Count, edits.Side)
data Stride { extra: Phase, then: Break }
type Strides = List<Stride> where it.size <= 6

// What the hero does between two edits. A loop shows `length` frames from the walk's `phase`.
type Move = walking(phase: Int, length: Int) | hopping(Text, length: Int)

// Adds a frame of the walk. It only begins a loop if the one before isn't in step with it.
fn step(edit moves: List<Move>, phase: Int) {
  if moves.last() is some(:walking(first, length))
      and (first + length) % uneven_walk.size == phase {
    moves[moves.size - 1] = :walking(first, length + 1)
  } else {
    moves.push(:walking(phase, 1))
  }
}

fn Move.line(self) -> Text {
  match self {
    :walking(0, length) => "loop walk {length}"
    :walking(phase, length) => "loop walk {length} from {phase + 1}"
    :hopping(drawing, length) => "hold {drawing} {length}"
  }
}

// The hero hops during each insertion, and the twin holds still.
test "a named walk is one loop between edits, and resumes at its phase" (
  first_phase: Phase,
  strides: Strides,
) with scenarios {
  var notes = List<Text>(), moves = List<Move>(), frames = 0, inserted = 0
  for index in 0..=strides.size {
    // Each stretch is longer than the last, or the edits could make a new cycle of their own.
    for _ in 0..(index + 2) * uneven_walk.size + (strides.get(index)?.extra else 0) {
      step(edit moves, (first_phase + frames) % uneven_walk.size)
      frames += 1
    }

    match strides.get(index)?.then {
      none => {}
      some(:cut(count)) => {
        notes.push("cut {frames + 1} {frames + count}")
        frames += count
      }
      some(:insert(count, side)) => {
        frame = if side == :after { frames } else { frames + 1 }
        notes.push("insert {count} {side} {frame}\nshow hero HOP{index}")
        moves.push(:hopping("HOP{index}", count))
        inserted += count
      }
    }
  }

  head = "xsheet 1\nframes {frames}\ncycle walk W1*2 W2 W3*3 W4*2\n"
  whole = "loop walk {frames} from {first_phase + 1}"
  with_tool(() => {
    outcome = xsheet("{head}layer hero\n{whole}\nlayer twin\n{whole}", notes.reversed().join("\n"))
    expect outcome.exit_code == 0
    expect entries_of("hero", outcome.stdout) == moves.map(move => move.line())

    twin = entries_of("twin", outcome.stdout)
    holds = twin.filter(line => not line.starts_with("loop walk "))
    expect twin.size - holds.size <= strides.size + 1
    expect holds.size <= strides.count(stride => stride.then is :insert(_, _))
    expect holds.sum(line => line.cut_last(' ').1?.to_int() else panic("no count")) <= inserted
  })
}
