// The `show` and `loop` lines that fill an insertion.
import server/scenarios { CommandResult }
import ../main { with_tool }
import ./runs { entries_of, refusal, xsheet }
import ./scenes { look_alikes, sheet, street, stroll }

test "a show line goes round its drawings, and the insertions beside it hold still" with scenarios {
  before = sheet(4, ["layer hero; hold A 2; hold B 2", "layer sky; hold DAY 2; hold DUSK 2"])
  list = "insert 1 before 3\ninsert 4 after 2\n  show hero X*2 Y\ninsert 2 after 2\n"
  with_tool(() => {
    expect xsheet(before, list).stdout == sheet(11, [
      "layer hero; hold A 2; hold X 2; hold Y 1; hold X 1; hold A 2; hold B 3",
      "layer sky; hold DAY 8; hold DUSK 3",
    ])
  })
}

fn not_a_drawing(line: Int, word: Str, layer: Str) -> CommandResult {
  refusal("{line}: {word} is a cycle or a track, and not a drawing that {layer} shows")
}

test "a show line can't name a cycle, unless its layer has a drawing of that name" with scenarios {
  with_tool(() => {
    expect xsheet(stroll(), "insert 8 after 8\n  show hero hero_walk\n")
      == not_a_drawing(2, "hero_walk", "hero")

    eyes = "cycle blink open*3 blink; layer eyes; loop blink 8"
    expect xsheet(sheet(8, [eyes]), "insert 2 after 8\n  show eyes blink\n").stdout
      == sheet(10, [eyes, "hold blink 2"])
  })
}

// Only the eyes show `blink`, and only in a frame that's cut. No layer uses the track, and `open`
// is a lock's name too.
test "any word of any show line is refused just if it's a name that its layer doesn't show"
    with scenarios {
  word = each("blink", "hi", "open", "shut", "eyes")
  layer = each("eyes", "mouth")
  words = each("{word}", "open {word}*2")
  other_layer = if layer == "eyes" { "mouth" } else { "eyes" }
  face = sheet(2, [
    "cycle blink open blink; track hi H hi; lock open 1 1",
    "layer eyes; loop blink 2",
    "layer mouth; hold M 2",
  ])

  list =
    "cut 2 2\ninsert 3 after 1\nshow {other_layer} M\n\nshow {layer} {words}\ninsert 1 before 1"
  with_tool(() => {
    outcome = xsheet(face, list)
    if word == "hi" or (word == "blink" and layer == "mouth") {
      expect outcome == not_a_drawing(5, word, layer)
    } else {
      expect outcome.exit_code == 0 and outcome.stdout.contains("hold {word} ")
    }
  })
}

// The hero's walk would show the same drawings, and comes first.
test "a loop line is written as that very cycle, however few its frames" with scenarios {
  before = sheet(4, [look_alikes, "layer hero; loop hero_walk 4", "layer dog; hold SIT 4"])
  list = "insert 1 before 1\nloop dog dog_trot\ninsert 10 after 2\nloop dog dog_trot from 8"
  with_tool(() => {
    expect entries_of("dog", xsheet(before, list).stdout)
      == ["loop dog_trot 1", "hold SIT 2", "loop dog_trot 10 from 8", "hold SIT 2"]
  })
}

test "a loop line needs a layer, a cycle and a frame of it" with scenarios {
  (words, problem) = each(
    ("cat walk", "the sheet has no layer named cat"),
    ("mouth hello", "the sheet has no cycle named hello"),
    ("hero W1", "the sheet has no cycle named W1"),
    ("hero walk from 9", "the cycle walk has no frame 9"),
  )

  with_tool(() => {
    expect xsheet(street(), "insert 10 after 40\n  loop {words}\n") == refusal("2: {problem}")
  })
}
