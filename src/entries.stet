// Chooses the lines that a layer is written as: holds, and uses of cycles and tracks.
import ./cues { Cue, CueTree }
import ./exposures { length_in_round, next_change }
import ./sheets { Link, Notation, Pattern }

pub type Source =
  | hold(drawing: Text)
  | pattern(index: Size, phase: Size)  // The phase is the pattern's frame that's shown first.

pub data Entry { source: Source, length: Size }

// What an entry means to the old reader. It refuses an entry that isn't well formed.
spec fn is_well_formed(entry: Entry, patterns: [Pattern]) -> Bool {
  entry.length > 0 and match entry.source {
    :hold(_) => true
    :pattern(index, phase) => index < patterns.size and match patterns[index].kind {
      :cycle => phase < patterns[index].drawings.size
      :track => phase == 0 and entry.length == patterns[index].drawings.size
    }
  }
}

spec fn shown(entry: Entry, patterns: [Pattern], step: Int) -> Text? {
  match entry.source {
    :hold(drawing) => drawing
    :pattern(index, phase) => {
      pattern = try patterns.get(index)
      pattern.drawings.get((phase + step) % pattern.drawings.size)
    }
  }
}

spec fn shows(entry: Entry, patterns: [Pattern], drawings: [Text], start: Int) -> Bool {
  is_well_formed(entry, patterns)
    and 0 <= start <= drawings.size - entry.length
    and every step in 0..entry.length { shown(entry, patterns, step) == drawings[start + step] }
}

// The entries, one after another, show exactly the drawings before `end`.
pub spec fn spells(entries: [Entry], patterns: [Pattern], drawings: [Text], end: Int) -> Bool {
  last = entries.last() else return end == 0
  shows(last, patterns, drawings, end - last.length)
    and spells(entries[..entries.size - 1], patterns, drawings, end - last.length)
}

// One of the cycles shows the first drawing for a frame, and then the next two that come up.
spec fn could_loop(patterns: [Pattern], drawings: [Text]) -> Bool {
  any cycle in patterns {
    any phase in 0..cycle.drawings.size {
      any last in 2..drawings.size { loops_to(cycle, phase, drawings, last) }
    }
  }
}

spec fn loops_to(cycle: Pattern, phase: Int, drawings: [Text], last: Int) -> Bool {
  cycle.kind == :cycle
    and 0 <= phase < cycle.drawings.size
    and 2 <= last < drawings.size
    and drawings[0] != drawings[1]
    and drawings[last] != drawings[1]
    and every step in 0..=last {
      drawings[step] == cycle.drawings[(phase + step) % cycle.drawings.size]
    }
}

// The drawings begin with the entry's. A hold doesn't take a drawing's last frame if a cycle could
// loop from there, and a loop goes on for as long as its cycle fits.
spec fn loops_if_it_can(entry: Entry, patterns: [Pattern], drawings: [Text]) -> Bool {
  0 < entry.length <= drawings.size and match entry.source {
    :hold(_) => not could_loop(patterns, drawings[entry.length - 1..])
    :pattern(index, _) => {
      index < patterns.size
        and if patterns[index].kind == :cycle {
          shown(entry, patterns, entry.length) != drawings.get(entry.length)
        }
    }
  }
}

// The entry loops if it can, short of running into a link.
spec fn loops_to_a_limit(
  entry: Entry,
  patterns: [Pattern],
  drawings: [Text],
  links: [Link],
  start: Int,
) -> Bool {
  0 <= start and any limit in start + entry.length..=drawings.size {
    (limit == drawings.size or any link in links { link.start == limit })
      and loops_if_it_can(entry, patterns, drawings[start..limit])
  }
}

// So does each entry before `end`.
pub spec fn takes_every_loop(
  entries: [Entry],
  patterns: [Pattern],
  drawings: [Text],
  links: [Link],
  end: Int,
) -> Bool {
  last = entries.last() else return true
  start = end - last.length
  loops_to_a_limit(last, patterns, drawings, links, start)
    and takes_every_loop(entries[..entries.size - 1], patterns, drawings, links, start)
}

// The entry has all of the link's frames, each at the same place in the same pattern.
spec fn covers(entry: Entry, start: Int, link: Link, patterns: [Pattern]) -> Bool {
  entry.source is :pattern(index, phase)
    and index == link.pattern
    and start <= link.start
    and link.end <= start + entry.length
    and patterns.get(index) is some(pattern)
    and (phase + link.start - start) % pattern.drawings.size == link.phase % pattern.drawings.size
}

// One of the entries before `end` covers the link.
pub spec fn keeps(entries: [Entry], patterns: [Pattern], link: Link, end: Int) -> Bool {
  last = entries.last() else return false
  start = end - last.length
  covers(last, start, link, patterns) or keeps(entries[..entries.size - 1], patterns, link, start)
}

// Three drawings in a row, and how long the second stays up. That's the least that makes a loop.
data Opening { first: Text, second: Text, length: Size, third: Text }

// The cycle shows the opening's first drawing at this phase, and then the other two.
spec fn opens(cycle: Pattern, phase: Int, opening: Opening) -> Bool {
  round = cycle.drawings
  end = phase + 1 + opening.length
  cycle.kind == :cycle
    and 0 <= phase < round.size
    and round[phase] == opening.first
    and every held in phase + 1..end { round[held % round.size] == opening.second }
    and round[end % round.size] == opening.third
}

// The tree finds the best cue. Any one cue for each opening makes sure that no loop is missed.
pub type Library { pub readonly patterns: List<Pattern>, tree: CueTree, loops: Map<Opening, Cue> }
  claim are_true_cues(@loops, @patterns)
  claim every pattern in @patterns { has_openings(@loops, pattern, pattern.drawings.size) }

spec fn are_true_cues(loops: Map<Opening, Cue>, patterns: [Pattern]) -> Bool {
  every opening, cue in loops {
    cue.index < patterns.size
      and cue.end == cue.start + 1
      and opens(patterns[cue.index], cue.start, opening)
  }
}

// There's a cue for each opening that the cycle shows from a phase before `end`.
spec fn has_openings(loops: Map<Opening, Cue>, cycle: Pattern, end: Int) -> Bool {
  every phase in 0..end {
    every opening: Opening {
      if opens(cycle, phase, opening)
          and opening.length > 0
          and opening.first != opening.second
          and opening.second != opening.third {
        loops.has(opening)
      }
    }
  }
}

pub fn Library.new(take patterns: List<Pattern>) -> Library {
  var loops = Map<Opening, Cue>()
  for index, pattern in patterns {
    invariant are_true_cues(loops, patterns)
    invariant every done in patterns[..index] { has_openings(loops, done, done.drawings.size) }

    if pattern.kind == :cycle { add_openings(edit loops, patterns, index) }
  }

  tree = CueTree(patterns)
  Library { patterns, tree, loops }
}

fn add_openings(edit loops: Map<Opening, Cue>, patterns: [Pattern], index: Size) {
  proved require index < patterns.size,
    patterns[index].kind == :cycle,
    are_true_cues(loops, patterns)
  claim are_true_cues(loops, patterns)
  claim has_openings(loops, patterns[index], patterns[index].drawings.size)
  claim every opening, _ in old loops { loops.has(opening) }

  round = patterns[index].drawings
  for phase, first in round {
    invariant are_true_cues(loops, patterns) and has_openings(loops, patterns[index], phase)

    second = round[(phase + 1) % round.size]
    if second == first { continue }
    length = length_in_round(round, phase + 1)
    third = round[(phase + 1 + length) % round.size]
    loops[Opening { first, second, length, third }] = Cue { index, start: phase, end: phase + 1 }
  }
}

// Returns entries that spell out exactly these drawings, and keep to the notation's links. Those
// are played even if it doesn't find tracks.
pub fn Library.entries_for(
  self,
  drawings: [Text],
  notation: Notation = Notation {},
  finds_tracks: Bool = true,
) -> List<Entry> {
  proved require every link in notation.links { link.is_true_of(drawings, @patterns) }
  claim spells(result, @patterns, drawings, drawings.size)
  claim takes_every_loop(result, @patterns, drawings, notation.links, drawings.size)
  claim every link in notation.links { keeps(result, @patterns, link, drawings.size) }

  links = notation.links
  var entries = List<Entry>(), frame = 0, next = 0
  while frame < drawings.size {
    // The entries so far show the frames so far, and miss no loop.
    invariant frame <= drawings.size and spells(entries, @patterns, drawings, frame)
    invariant takes_every_loop(entries, @patterns, drawings, links, frame)

    // They keep the links so far, and haven't reached into the next.
    invariant 0 <= next <= links.size and (next == links.size or frame <= links[next].start)
    invariant every link in links[..next] { keeps(entries, @patterns, link, frame) }

    entry = if links.get(next) is some(link) and link.start == frame {
      next += 1
      limit = links.get(next)?.start else drawings.size
      @linked_entry(drawings[..limit], link)
    } else {
      limit = links.get(next)?.start else drawings.size
      @lead_in(drawings[..limit], frame, links.get(next))
        else @first_entry(drawings[frame..limit], notation.used, finds_tracks)
    }

    spec before = entries
    add(edit entries, entry, @patterns)
    proof one_more_entry(entries, before, entry, @patterns, drawings, links, frame)
    frame += entry.length
  }

  entries
}

// Returns a link to whichever pattern wins the holds in start..end, which show a track. If that's a
// cycle, the track is out of the way, so the loop that reaches furthest in the drawings takes them.
pub fn Library.winning_link(
  self,
  drawings: [Text],
  start: Size,
  end: Size,
  notation: Notation,
) -> Link {
  claim result.start == start and result.is_true_of(drawings, @patterns)

  if @lead_in(drawings[..end], start, notation.first_link_in(end, end + 1)) is some(entry)
      and link_from(start, entry) is some(link) {
    return link
  }

  winner = link_from(start, @first_entry(drawings[start..end], notation.used))
    else panic("those holds show no track")
  if @patterns[winner.pattern].kind == :track { return winner }
  link_from(start, @first_entry(drawings[start..], notation.used)) else winner
}

fn link_from(start: Size, entry: Entry) -> Link? {
  :pattern(pattern, phase) = entry.source else return none
  Link { pattern, phase, start, end: start + entry.length }
}

// Loops of one cycle that are side by side and in step become one.
fn add(edit entries: List<Entry>, take entry: Entry, patterns: [Pattern]) {
  claim is_added(entries, old entries, old entry, patterns)

  if entries.last() is some(last) and is_in_step(last, entry, patterns) {
    entries[entries.size - 1].length += entry.length
  } else {
    entries.push(entry)
  }
}

// The entry follows the others, or else makes the last of them longer.
spec fn is_added(after: [Entry], before: [Entry], entry: Entry, patterns: [Pattern]) -> Bool {
  last = after.last() else return false
  others = after[..after.size - 1]
  (identical(others, before) and last == entry)
    or (before.last() is some(was)
      and identical(others, before[..before.size - 1])
      and is_joined(last, was, entry, patterns))
}

spec fn is_joined(whole: Entry, first: Entry, second: Entry, patterns: [Pattern]) -> Bool {
  whole.source == first.source
    and whole.length == first.length + second.length
    and first.source is :pattern(index, phase)
    and second.source is :pattern(same_index, next_phase)
    and same_index == index
    and patterns.get(index) is some(cycle)
    and cycle.kind == :cycle
    and next_phase == (phase + first.length) % cycle.drawings.size
}

// Whether or not it's joined to the last, an entry does for the layer what it would do alone.
proof fn one_more_entry(
  after: [Entry],
  before: [Entry],
  entry: Entry,
  patterns: [Pattern],
  drawings: [Text],
  links: [Link],
  frame: Int,
) {
  require is_added(after, before, entry, patterns)
  require spells(before, patterns, drawings, frame), shows(entry, patterns, drawings, frame)
  require takes_every_loop(before, patterns, drawings, links, frame)
  require loops_to_a_limit(entry, patterns, drawings, links, frame)
  claim spells(after, patterns, drawings, frame + entry.length)
  claim takes_every_loop(after, patterns, drawings, links, frame + entry.length)
  claim every link in links {
    if keeps(before, patterns, link, frame) or covers(entry, frame, link, patterns) {
      keeps(after, patterns, link, frame + entry.length)
    }
  }

  // A joined loop goes on just as the entry would have.
  if after.size == before.size {
    whole = after[after.size - 1]
    first = before[before.size - 1]
    prove every step in first.length..=whole.length {
      shown(whole, patterns, step) == shown(entry, patterns, step - first.length)
    }
  }
}

fn is_in_step(first: Entry, second: Entry, patterns: [Pattern]) -> Bool {
  :pattern(index, phase) = first.source else return false
  patterns[index].kind == :cycle
    and second.source == :pattern(index, (phase + first.length) % patterns[index].drawings.size)
}

// A linked loop also takes in as many of the drawings after it as fit its cycle.
fn Library.linked_entry(self, drawings: [Text], link: Link) -> Entry {
  proved require link.is_true_of(drawings, @patterns)
  claim shows(result, @patterns, drawings, link.start)
    and covers(result, link.start, link, @patterns)
  claim loops_if_it_can(result, @patterns, drawings[link.start..])

  pattern = @patterns[link.pattern]
  phase = link.phase % pattern.drawings.size
  length = usable_length(drawings[link.start..], pattern, phase)
  Entry { source: :pattern(link.pattern, phase), length }
}

// A linked loop takes in the holds before it too. If it can reach back to the drawing that's up at
// this frame, this returns the loop that leads into it, or else a hold until that can begin.
fn Library.lead_in(self, drawings: [Text], frame: Size, next: Link?) -> Entry? {
  require frame < drawings.size
  claim if result is some(entry) {
    shows(entry, @patterns, drawings, frame)
      and loops_if_it_can(entry, @patterns, drawings[frame..])
  }

  link = try next
  cycle = @patterns[link.pattern]
  if cycle.kind != :cycle or link.start != drawings.size { return none }

  change = next_change(drawings, frame)
  var start = change
  while start > frame and cycle.drawings[phase_at(start - 1, link, cycle)] == drawings[frame] {
    start -= 1
  }

  phase = phase_at(start, link, cycle)
  length = usable_length(drawings[start..], cycle, phase)
  if start == change or start + length < link.start { return none }
  if start > frame {
    return Entry { source: :hold(drawings[frame]), length: start - frame }
  }

  Entry { source: :pattern(link.pattern, phase), length }
}

// Returns where the link's cycle would be at this frame, if it had always been running.
fn phase_at(frame: Size, link: Link, cycle: Pattern) -> Size {
  (link.phase + frame - link.start).floor_mod(cycle.drawings.size)
}

// Follows whichever pattern reaches furthest, or else holds. A tie goes to the one that begins
// soonest, then to one that the layer has used, and then to the earlier pattern.
pub fn Library.first_entry(
  self,
  drawings: [Text],
  used: Set<Size>,
  finds_tracks: Bool = true,
) -> Entry {
  require drawings.size > 0
  claim shows(result, @patterns, drawings, 0)
  claim loops_if_it_can(result, @patterns, drawings)

  change = next_change(drawings, 0)
  var best = Entry { source: :hold(drawings[0]), length: change }
  if change == drawings.size { return best }

  second_change = next_change(drawings, change)
  third = drawings.get(second_change) else return best
  opening = Opening {
    first: drawings[0],
    second: drawings[change],
    length: second_change - change,
    third,
  }

  proof has_a_cue(self, drawings[change - 1..], opening)

  var shortlist = @tree.shortlist(drawings, change, used)
  if not finds_tracks { shortlist.retain(cue => @patterns[cue.index].kind == :cycle) }
  if @loops.get(opening) is some(sure) { shortlist.push(sure) }

  var reach = change, best_start = 0, best_is_used = false
  for at, cue in shortlist {
    // A hold is never longer than the first drawing, and a loop is never cut short.
    invariant if best.source is :hold(_) {
      0 < best.length <= change
    } else {
      loops_if_it_can(best, @patterns, drawings)
    }

    // The whole drawing is only held if none of the cues so far is the opening's.
    invariant if best.source is :hold(_) and best.length == change {
      reach == change and every tried in shortlist[..at] { @loops.get(opening) != tried }
    }

    // Line the cue's end up with the change of drawing.
    lead = min(cue.end - cue.start, change)
    start = change - lead
    pattern = @patterns[cue.index]
    phase = cue.end - lead + if lead > cue.end { pattern.drawings.size } else { 0 }
    length = usable_length(drawings[start..], pattern, phase)

    // Two drawings in a row are too little to call a cycle or a track.
    if start + length <= second_change { continue }

    is_used = used.has(cue.index)
    if (start + length, -start, is_used) <= (reach, -best_start, best_is_used) { continue }

    // If the first drawing is up for longer than the pattern has it, the extra frames are a hold,
    // and the next entry finds the pattern again.
    reach = start + length
    best_start = start
    best_is_used = is_used
    best = if start > 0 {
      Entry { source: :hold(drawings[0]), length: start }
    } else {
      Entry { source: :pattern(cue.index, phase), length }
    }
  }

  best
}

// If a cycle could loop, there's a cue for the opening that the drawings begin with.
proof fn has_a_cue(library: Library, drawings: [Text], opening: Opening) {
  require 0 < opening.length < drawings.size - 1, opening.second != opening.third
  require drawings[0] == opening.first, drawings[opening.length + 1] == opening.third
  require every held in 1..=opening.length { drawings[held] == opening.second }
  claim if could_loop(library.patterns, drawings) { library.loops.has(opening) }
}

// Returns how many of the first drawings the pattern can stand for. A track only plays whole, so
// that a few mouth shapes never tie a layer to a line that it doesn't speak.
fn usable_length(drawings: [Text], pattern: Pattern, phase: Size) -> Size {
  require phase < pattern.drawings.size
  claim result <= drawings.size
  claim every step in 0..result {
    drawings[step] == pattern.drawings[(phase + step) % pattern.drawings.size]
  }

  claim if pattern.kind == :track and result > 0 { phase == 0 and result == pattern.drawings.size }
  claim if pattern.kind == :cycle and result < drawings.size {
    drawings[result] != pattern.drawings[(phase + result) % pattern.drawings.size]
  }

  size = pattern.drawings.size
  match pattern.kind {
    :cycle => {
      var length = 0
      while length < drawings.size
          and drawings[length] == pattern.drawings[(phase + length) % size] {
        length += 1
      }

      length
    }
    :track => if phase == 0 and size <= drawings.size and drawings[..size] == pattern.drawings {
      size
    } else {
      0
    }
  }
}
