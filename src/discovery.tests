import ./samples { all_holds, drawings, pattern, solo }
import ./sheets { Lock, Sheet }
import ./exposures

// Returns every row of this many frames that the drawings 1 to `last` can make.
fn all_rows(length: Size, last: Size) -> List<Text> {
  if length == 0 { return [""] }
  all_rows(length - 1, last).flat_map(row => List.filled_by(last, at => "{row} {at + 1}"))
}

// The hold shows what the entry would, this many frames from its start, if that's a loop.
fn fits(hold: Entry, entry: Entry, step: Int, patterns: [Pattern]) -> Bool {
  (:hold(drawing), :pattern(index, phase)) = (hold.source, entry.source) else return false
  round = patterns[index].drawings
  patterns[index].kind == :cycle and round[(phase + step).floor_mod(round.size)] == drawing
}

fn stops_short(found: Layout) -> Bool {
  chosen = found.layers[0]
  any at in 1..chosen.size {
    fits(chosen[at - 1], chosen[at], -1, found.patterns)
      or fits(chosen[at], chosen[at - 1], chosen[at - 1].length, found.patterns)
  }
}

test "no hold is left beside a loop that it fits, whether or not a track is played" {
  var named: List<Pattern> = [
    pattern(:cycle, "idle", "3 2 1"),
    pattern(:cycle, "skip", "2 4 1"),
    pattern(:cycle, "walk", "1 2 3 4"),
  ]

  named.insert(each(0, 3), pattern(:track, "count", "1 2 3"))
  expect all_rows(6, 4).first_where(row => stops_short(layout(all_holds(solo(row), named)))) == none
}

// These share some drawings, so that one often runs on into the next.
table Action | words: Str                        | is_locked: Bool {
  walk       | "1 2 3 4 5 6 7 8 1 2 3 4 5 6 7 8" | false
  run        | "R S T R S T"                     | false
  skip       | "1 K P 1 K P"                     | false
  mumble     | "A M A M A"                       | false
  gape       | "A"                               | false
  hi         | "H A I"                           | true
  madam      | "M A O A M"                       | true
  count      | "1 2 O"                           | true
}

type Actions = List<Action> where 1 <= it.size <= 4
type Takes = Int where 1 <= it <= 3
data Scene { actions: Actions, takes: Takes }
type Scenes = List<Scene> where it.size <= 4

// It's all in holds, and only the walk has a name.
fn film(scenes: [Scene]) -> Document {
  var shown = List<Text>(), locks = List<Lock>()
  for action in scenes.flat_map(scene => scene.actions.repeat(scene.takes)) {
    start = shown.size
    shown.append(drawings(action.words))
    if action.is_locked {
      locks.push(Lock { name: "line{start}", start, end: shown.size })
    }
  }

  all_holds(Sheet { ..solo(shown.join(" ")), locks }, [pattern(:cycle, "walk", "1 2 3 4 5 6 7 8")])
}

// Some held exposures go round twice, and there are five or more, which is enough to save space.
fn leaves_a_cycle(shown: [Text], frames: [entries.Source]) -> Bool {
  parts = exposures.list(shown)
  timed = parts.map(part => (part.drawing, part.length()))
  any period in 2..parts.size {
    count = max(2 * period, 5)
    any first in 0..parts.size - count + 1 {
      last = first + count - 1
      timed[first + period..=last] == timed[first..=last - period]
        and frames[parts[first].start..parts[last].end].all(source => source is :hold(_))
    }
  }
}

// Returns the source of each frame.
fn sources(chosen: [Entry]) -> List<entries.Source> {
  chosen.flat_map(entry => List.filled(entry.length, entry.source))
}

test "no cycle that's worth naming is left in holds, and no line is left there twice" (
  scenes: Scenes,
) {
  document = film(scenes)
  shown = document.sheet.layers[0].drawings
  frames = sources(layout(document).layers[0])
  expect not leaves_a_cycle(shown, frames)

  held_lines = document.sheet.locks
    .filter(lock => frames[lock.start..lock.end].all(source => source is :hold(_)))
    .map(lock => shown[lock.start..lock.end].join(" "))
  expect Set.of(held_lines).size == held_lines.size
}

test "every new cycle is looped, and every new track is played twice" (scenes: Scenes) {
  found = layout(film(scenes))
  for index in 1..found.patterns.size {
    count = found.layers[0].count(entry => entry.source is :pattern(used, _) and used == index)
    expect count >= if found.patterns[index].kind == :track { 2 } else { 1 }
  }
}

test "a scene has no more holds for coming again, even if the walk runs on into its cycle" {
  actions: List<Action> = [:walk, :walk, each(:run, :skip, :mumble)]
  chosen = layout(film([Scene { actions, takes: each(1, 2, 3) }])).layers[0]
  expect chosen.all(entry => entry.source is :pattern(_, _))
}
