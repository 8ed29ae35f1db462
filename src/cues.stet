// Narrows down the patterns that a layer's holds could follow, since thousands may begin alike if
// drawings are numbered. These are only proposals: library.stet compares every frame.
import ./exposures { length_in_round, next_change }
import ./sheets { Kind, Pattern }

// One of a pattern's exposures, from which a layer may follow the pattern. Its start is below 0 if
// the drawing has been up since the end of a cycle's previous round.
pub data Cue { index: Size, start: Int, end: Size } where start < end, end > 0

// Three drawings in a row, and how long the second stays up. That's the least that makes a loop.
pub data Opening { first: Text, second: Text, length: Size, third: Text }

// Cues are filed under their drawing and the next. Where there are many, they branch by how long
// that one stays up and what follows it, and so on.
pub type CueTree {
  roots: Map<(Text, Text), Size> = Map(),
  branches: Map<(Size, Size, Text), Size> = Map(),  // By node, length and next drawing.
  nodes: List<Node> = [],
  cycle_cues: List<Cue> = [],
}

data Node {
  tracks: List<Cue>,  // The tracks that are filed no further down.
  has_tracks: Bool,   // There's a track at or below the node.
  // The cycles that could win, if the holds follow none of them further down.
  finalists: List<Cue>,
  start: Size,  // All the cycles at or below the node are cycle_cues[start..end].
  end: Size,
}

const max_leaf_size = 4

// Cues that are alike for more exposures share a leaf. Parting them could take quadratic time.
const max_levels = 32

// A cue, whose pattern has been followed as far as the exposure that begins at this frame.
data Trail { cue: Cue, frame: Size }

pub fn CueTree.new(patterns: [Pattern]) -> CueTree {
  var groups = Map<(Text, Text), List<Trail>>()
  for index, pattern in patterns {
    round = pattern.drawings
    for cue in cues_of(pattern, index) {
      groups.get_or_insert((round[cue.end - 1], round[cue.end % round.size]), [])
        .push(Trail { cue, frame: cue.end })
    }
  }

  var tree = CueTree {}
  for key, trails in take groups {
    root = tree.add_node(trails, patterns, 1)
    tree.roots[key] = root
  }

  tree
}

fn cues_of(pattern: Pattern, index: Size) -> List<Cue> {
  round = pattern.drawings
  var cues = List<Cue>(), start = 0
  while start < round.size {
    end = next_change(round, start)
    wrapped = if start == 0 and pattern.kind == :cycle { frames_wrapped_around(round) } else { 0 }
    cues.push(Cue { index, start: start - wrapped, end })
    if pattern.kind == :track { break }  // A track only plays from its start.
    start = end
  }

  cues
}

// Returns how many of a cycle's last frames already show its first drawing.
fn frames_wrapped_around(round: [Text]) -> Size {
  last_other = round.find_last_where(drawing => drawing != round[0]) else return 0
  round.size - 1 - last_other
}

// Returns the new node's index. It takes the trails, so that each level doesn't keep a copy of
// them.
fn CueTree.add_node(edit self, take trails: List<Trail>, patterns: [Pattern], level: Int) -> Size {
  is_leaf = trails.size <= max_leaf_size or level == max_levels
  has_tracks = trails.any(trail => patterns[trail.cue.index].kind == :track)
  start = @cycle_cues.size
  var tracks = List<Cue>(), finalists = List<Cue>(), timings = Set<(Int, Size)>()
  var groups = Map<(Size, Text), List<Trail>>()
  for trail in take trails {
    cue = trail.cue
    round = patterns[cue.index].drawings
    is_cycle = patterns[cue.index].kind == :cycle
    length = length_in_round(round, trail.frame)
    next = trail.frame + length

    // Cycles that get no further only differ in their first and last exposures' lengths.
    if is_cycle and (is_leaf or timings.add((cue.end - cue.start, length))) { finalists.push(cue) }

    if not is_leaf and (is_cycle or next < round.size) {
      groups.get_or_insert((length, round[next % round.size]), []).push(Trail { cue, frame: next })
    } else if is_cycle {
      @cycle_cues.push(cue)
    } else {
      tracks.push(cue)
    }
  }

  var children = List<((Size, Text), Size)>()
  for key, group in take groups { children.push((key, @add_node(group, patterns, level + 1))) }

  at = @nodes.size
  @nodes.push(Node { tracks, has_tracks, finalists, start, end: @cycle_cues.size })
  for ((length, drawing), child) in children { @branches[(at, length, drawing)] = child }
  at
}

// Returns a few cues for the first change of drawing, in their patterns' order. They include the
// one that reaches furthest and begins soonest, with a tie going to a used pattern or an earlier.
// With `only`, that goes for the cues of that kind, though there may be others.
pub fn CueTree.shortlist(
  self,
  drawings: [Text],
  change: Size,
  used: Set<Size>,
  only: Kind?,
) -> List<Cue> {
  var at = @roots.get((drawings[0], drawings[change])) else return []
  var cues = List<Cue>(), last_with_cycles = at, frame = change
  loop {
    node = @nodes[at]
    if only == :track and not node.has_tracks { break }
    cues.extend(node.tracks)
    if node.start < node.end { last_with_cycles = at }

    next = next_change(drawings, frame)
    if next == drawings.size { break }
    at = @branches.get((at, next - frame, drawings[next])) else break
    frame = next
  }

  if only != :track { @add_cycles(edit cues, @nodes[last_with_cycles], used) }
  cues.sort_by(cue => (cue.index, cue.end))
  cues
}

// Adds the cycles that could win at this node, which include any below it that the layer has used.
fn CueTree.add_cycles(self, edit cues: List<Cue>, node: Node, used: Set<Size>) {
  cues.extend(node.finalists)
  if not used.is_empty() and node.finalists.size < node.end - node.start {
    cues.append(@cycle_cues[node.start..node.end].filter(cue => used.has(cue.index)))
  }
}
