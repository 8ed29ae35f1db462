// The sheets that the tests of the whole command share, and a short way to write others.

// Returns a sheet's text, laid out as the new writer would have it. Each part is one line after the
// header, or several with "; " between them.
pub fn sheet(frames: Int, parts: [Str]) -> Text {
  var text = "xsheet 1\nframes {frames}\n"
  for line in parts.join("; ").split_text("; ") {
    is_entry = line.cut(' ').0 is "hold" | "loop" | "play"
    text.add(if is_entry { "  {line}\n" } else { "{line}\n" })
  }

  text
}

pub const walk = "cycle walk W1*2 W2*2 W3*2 W4*2"
pub const wave = "cycle wave F1 F2 F3"
pub const haha = "cycle haha H*2 A*2"
pub const hello = "track hello H*2 E*3 L O*4"

// With numbered drawings, these two cycles look just alike.
pub const look_alikes = "cycle hero_walk 1*2 2*2 3*2 4*2; cycle dog_trot 1*2 2*2 3*2 4*2"

pub const still_life = "xsheet 1\nframes 2\nlayer park\n  hold PARK 2\n"

// README.md's example.
pub const park: Str = embed "../../examples/park.sheet"
pub const park_edits: Str = embed "../../examples/park.edits"

// The cut takes the second frame of a W1 and the first of a W2, so the walk resumes at its fourth.
pub const edited_park = """
  xsheet 1
  frames 52
  track hello H*2 E*3 L*2 O*5
  cycle hero.1 W1*2 W2*2 W3*2
  lock greeting 23 34
  layer park
    hold PARK 52
  layer hero
    hold STAND 4
    loop hero.1 13
    loop hero.1 5 from 4
    hold WAVE 16
    hold BOW1 2
    hold BOW2 4
    hold WAVE 8
  layer hero_mouth
    hold REST 22
    play hello
    hold REST 18
  layer twin_mouth
    hold REST 22
    play hello
    hold REST 18

  """

pub fn stroll() -> Text {
  sheet(24, [look_alikes, "layer hero; loop hero_walk 24", "layer dog; loop dog_trot 24 from 3"])
}

pub fn street() -> Text {
  sheet(40, [
    "{walk}; {wave}; {hello}; lock greeting 21 30",
    "layer street; hold STREET 40",
    "layer hero; loop walk 32; hold STAND 8",
    "layer flag; loop wave 40",
    "layer mouth; hold REST 20; play hello; hold REST 10",
  ])
}

pub fn two_walks() -> Text {
  sheet(40, [
    walk,
    "layer hero; loop walk 11; hold STAND 13; loop walk 16",
    "layer sky; hold DAY 18; hold DUSK 22",
  ])
}

pub fn two_greetings() -> Text {
  sheet(24, [
    "{walk}; track hi H A*2 I; lock first 5 8; lock second 17 20",
    "layer hero; loop walk 24",
    "layer mouth; hold REST 4; play hi; hold REST 8; play hi; hold REST 4",
  ])
}
