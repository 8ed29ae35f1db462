// Chooses the lines that a layer is written as: holds, and uses of cycles and tracks.
import ./exposures { next_change }
import ./sheets { Link, Notation, Pattern }

pub type Source =
  | hold(drawing: Text)
  | pattern(index: Size, phase: Size)  // The phase is the pattern's frame that's shown first.

pub data Entry { source: Source, length: Size }

// What an entry means to the old reader. It refuses an entry that isn't well formed.
spec fn is_well_formed(entry: Entry, patterns: [Pattern]) -> Bool {
  entry.length > 0 and match entry.source {
    :hold(_) => true
    :pattern(index, phase) => index < patterns.size and match patterns[index].kind {
      :cycle => phase < patterns[index].drawings.size
      :track => phase == 0 and entry.length == patterns[index].drawings.size
    }
  }
}

spec fn shown(entry: Entry, patterns: [Pattern], step: Int) -> Text? {
  match entry.source {
    :hold(drawing) => drawing
    :pattern(index, phase) => {
      pattern = try patterns.get(index)
      pattern.drawings.get((phase + step) % pattern.drawings.size)
    }
  }
}

spec fn shows(entry: Entry, patterns: [Pattern], drawings: [Text], start: Int) -> Bool {
  is_well_formed(entry, patterns)
    and 0 <= start <= drawings.size - entry.length
    and every step in 0..entry.length { shown(entry, patterns, step) == drawings[start + step] }
}

// The entries, one after another, show exactly the drawings before `end`.
pub spec fn spells(entries: [Entry], patterns: [Pattern], drawings: [Text], end: Int) -> Bool {
  last = entries.last() else return end == 0
  shows(last, patterns, drawings, end - last.length)
    and spells(entries[..entries.size - 1], patterns, drawings, end - last.length)
}

// One of the cycles shows the first drawing for a frame, and then the next two that come up.
spec fn could_loop(patterns: [Pattern], drawings: [Text]) -> Bool {
  any cycle in patterns {
    any phase in 0..cycle.drawings.size {
      any last in 2..drawings.size { loops_to(cycle, phase, drawings, last) }
    }
  }
}

spec fn loops_to(cycle: Pattern, phase: Int, drawings: [Text], last: Int) -> Bool {
  cycle.kind == :cycle
    and 0 <= phase < cycle.drawings.size
    and 2 <= last < drawings.size
    and drawings[0] != drawings[1]
    and drawings[last] != drawings[1]
    and every step in 0..=last {
      drawings[step] == cycle.drawings[(phase + step) % cycle.drawings.size]
    }
}

// The drawings begin with the entry's. A hold doesn't take a drawing's last frame if a cycle could
// loop from there, and a loop goes on for as long as its cycle fits.
spec fn loops_if_it_can(entry: Entry, patterns: [Pattern], drawings: [Text]) -> Bool {
  0 < entry.length <= drawings.size and match entry.source {
    :hold(_) => not could_loop(patterns, drawings[entry.length - 1..])
    :pattern(index, _) => {
      index < patterns.size
        and if patterns[index].kind == :cycle {
          shown(entry, patterns, entry.length) != drawings.get(entry.length)
        }
    }
  }
}

// The entry loops if it can, short of running into a link.
spec fn loops_to_a_limit(
  entry: Entry,
  patterns: [Pattern],
  drawings: [Text],
  links: [Link],
  start: Int,
) -> Bool {
  0 <= start and any limit in start + entry.length..=drawings.size {
    (limit == drawings.size or any link in links { link.start == limit })
      and loops_if_it_can(entry, patterns, drawings[start..limit])
  }
}

// So does each entry before `end`.
pub spec fn takes_every_loop(
  entries: [Entry],
  patterns: [Pattern],
  drawings: [Text],
  links: [Link],
  end: Int,
) -> Bool {
  last = entries.last() else return true
  start = end - last.length
  loops_to_a_limit(last, patterns, drawings, links, start)
    and takes_every_loop(entries[..entries.size - 1], patterns, drawings, links, start)
}

// The entry has all of the link's frames, each at the same place in the same pattern.
spec fn covers(entry: Entry, start: Int, link: Link, patterns: [Pattern]) -> Bool {
  entry.source is :pattern(index, phase)
    and index == link.pattern
    and start <= link.start
    and link.end <= start + entry.length
    and patterns.get(index) is some(pattern)
    and (phase + link.start - start) % pattern.drawings.size == link.phase % pattern.drawings.size
}

// One of the entries before `end` covers the link.
pub spec fn keeps(entries: [Entry], patterns: [Pattern], link: Link, end: Int) -> Bool {
  last = entries.last() else return false
  start = end - last.length
  covers(last, start, link, patterns) or keeps(entries[..entries.size - 1], patterns, link, start)
}

// One of a pattern's exposures, from which a layer may follow the pattern. Its start is below 0 if
// the drawing has been up since the end of a cycle's previous round.
data Cue { index: Size, start: Int, end: Size } where start < end, end > 0

// Patterns, with their cues filed under the cue's drawing and the one that follows it.
pub type Library { pub readonly patterns: List<Pattern>, cues: Map<(Text, Text), List<Cue>> }
  // A layer can join a cycle at any of its changes of drawing.
  claim every index, pattern in @patterns {
    if pattern.kind == :cycle {
      has_cues(@cues, index, pattern.drawings, pattern.drawings.size)
    }
  }

// Each change of drawing that follows one of the frames before `end` has its cue.
spec fn has_cues(cues: Map<(Text, Text), List<Cue>>, index: Int, round: [Text], end: Int) -> Bool {
  every frame in 0..min(end, round.size) {
    key = (round[frame], round[(frame + 1) % round.size])
    key.0 == key.1
      or (cues.get(key) is some(filed)
        and any cue in filed { cue.index == index and is_cue_for(cue, round, frame) })
  }
}

spec fn is_cue_for(cue: Cue, round: [Text], frame: Int) -> Bool {
  cue.end == frame + 1 <= round.size
    and -round.size <= cue.start
    and every held in max(cue.start, 0)..cue.end { round[held] == round[frame] }
    and every carried in cue.start + round.size..round.size { round[carried] == round[frame] }
}

// The cue's cycle could loop from the cue's last frame.
spec fn leads_to_loop(cue: Cue, patterns: [Pattern], drawings: [Text]) -> Bool {
  patterns.get(cue.index) is some(cycle)
    and is_cue_for(cue, cycle.drawings, cue.end - 1)
    and any last in 2..drawings.size { loops_to(cycle, cue.end - 1, drawings, last) }
}

// A library that doesn't find tracks still plays those that a layer is linked to.
pub fn Library.new(take patterns: List<Pattern>, finds_tracks: Bool = true) -> Library {
  var cues = Map<(Text, Text), List<Cue>>()
  for index, pattern in patterns {
    invariant every done in 0..index {
      if patterns[done].kind == :cycle {
        has_cues(cues, done, patterns[done].drawings, patterns[done].drawings.size)
      }
    }

    if pattern.kind == :track and not finds_tracks { continue }

    round = pattern.drawings
    var start = 0
    while start < round.size {
      invariant has_cues(cues, index, round, start)
      invariant every done in 0..index {
        if patterns[done].kind == :cycle {
          has_cues(cues, done, patterns[done].drawings, patterns[done].drawings.size)
        }
      }

      end = next_change(round, start)
      carried = if start == 0 and pattern.kind == :cycle { frames_carried_over(round) } else { 0 }
      cues.get_or_insert((round[start], round[end % round.size]), [])
        .push(Cue { index, start: start - carried, end })
      if pattern.kind == :track { break }  // A track only plays from its start.
      start = end
    }
  }

  Library { patterns, cues }
}

// Returns how many of a cycle's last frames already show its first drawing.
fn frames_carried_over(round: [Text]) -> Size {
  last_other = round.find_last_where(drawing => drawing != round[0]) else return 0
  round.size - 1 - last_other
}

// Returns entries that spell out exactly these drawings, and keep to the notation's links.
pub fn Library.entries_for(
  self,
  drawings: [Text],
  notation: Notation = Notation {},
) -> List<Entry> {
  proved require every link in notation.links { link.is_true_of(drawings, @patterns) }
  claim spells(result, @patterns, drawings, drawings.size)
  claim takes_every_loop(result, @patterns, drawings, notation.links, drawings.size)
  claim every link in notation.links { keeps(result, @patterns, link, drawings.size) }

  links = notation.links
  var entries = List<Entry>(), frame = 0, next = 0
  while frame < drawings.size {
    // The entries so far show the frames so far.
    invariant frame <= drawings.size and spells(entries, @patterns, drawings, frame)
    invariant takes_every_loop(entries, @patterns, drawings, links, frame)

    // They keep the links so far, and haven't reached into the next.
    invariant 0 <= next <= links.size and (next == links.size or frame <= links[next].start)
    invariant every link in links[..next] { keeps(entries, @patterns, link, frame) }

    entry = if links.get(next) is some(link) and link.start == frame {
      next += 1
      limit = links.get(next)?.start else drawings.size
      @linked_entry(drawings[..limit], link)
    } else {
      limit = links.get(next)?.start else drawings.size
      @lead_in(drawings[..limit], frame, links.get(next))
        else @first_entry(drawings[frame..limit], notation.used)
    }

    spec before = entries
    add(edit entries, entry, @patterns)
    proof one_more_entry(entries, before, entry, @patterns, drawings, links, frame)
    frame += entry.length
  }

  entries
}

// Returns a link to whichever pattern wins the holds in start..end, which show a track. If that's a
// cycle, the track is out of the way, so the loop that reaches furthest in the drawings takes them.
pub fn Library.winning_link(
  self,
  drawings: [Text],
  start: Size,
  end: Size,
  notation: Notation,
) -> Link {
  claim result.start == start and result.is_true_of(drawings, @patterns)

  if @lead_in(drawings[..end], start, notation.first_link_in(end, end + 1)) is some(entry)
      and link_from(start, entry) is some(link) {
    return link
  }

  winner = link_from(start, @first_entry(drawings[start..end], notation.used))
    else panic("those holds show no track")
  if @patterns[winner.pattern].kind == :track { return winner }
  link_from(start, @first_entry(drawings[start..], notation.used)) else winner
}

fn link_from(start: Size, entry: Entry) -> Link? {
  :pattern(pattern, phase) = entry.source else return none
  Link { pattern, phase, start, end: start + entry.length }
}

// Loops of one cycle that are side by side and in step become one.
fn add(edit entries: List<Entry>, take entry: Entry, patterns: [Pattern]) {
  claim is_added(entries, old entries, old entry, patterns)

  if entries.last() is some(last) and is_in_step(last, entry, patterns) {
    entries[entries.size - 1].length += entry.length
  } else {
    entries.push(entry)
  }
}

// The entry follows the others, or else makes the last of them longer.
spec fn is_added(after: [Entry], before: [Entry], entry: Entry, patterns: [Pattern]) -> Bool {
  last = after.last() else return false
  others = after[..after.size - 1]
  (identical(others, before) and last == entry)
    or (before.last() is some(was)
      and identical(others, before[..before.size - 1])
      and is_joined(last, was, entry, patterns))
}

spec fn is_joined(whole: Entry, first: Entry, second: Entry, patterns: [Pattern]) -> Bool {
  whole.source == first.source
    and whole.length == first.length + second.length
    and first.source is :pattern(index, phase)
    and second.source is :pattern(same_index, next_phase)
    and same_index == index
    and patterns.get(index) is some(cycle)
    and cycle.kind == :cycle
    and next_phase == (phase + first.length) % cycle.drawings.size
}

// Whether or not it's joined to the last, an entry does for the layer what it would do alone.
proof fn one_more_entry(
  after: [Entry],
  before: [Entry],
  entry: Entry,
  patterns: [Pattern],
  drawings: [Text],
  links: [Link],
  frame: Int,
) {
  require is_added(after, before, entry, patterns)
  require spells(before, patterns, drawings, frame), shows(entry, patterns, drawings, frame)
  require takes_every_loop(before, patterns, drawings, links, frame)
  require loops_to_a_limit(entry, patterns, drawings, links, frame)
  claim spells(after, patterns, drawings, frame + entry.length)
  claim takes_every_loop(after, patterns, drawings, links, frame + entry.length)
  claim every link in links {
    if keeps(before, patterns, link, frame) or covers(entry, frame, link, patterns) {
      keeps(after, patterns, link, frame + entry.length)
    }
  }

  // A joined loop goes on just as the entry would have.
  if after.size == before.size {
    whole = after[after.size - 1]
    first = before[before.size - 1]
    prove every step in first.length..=whole.length {
      shown(whole, patterns, step) == shown(entry, patterns, step - first.length)
    }
  }
}

fn is_in_step(first: Entry, second: Entry, patterns: [Pattern]) -> Bool {
  :pattern(index, phase) = first.source else return false
  patterns[index].kind == :cycle
    and second.source == :pattern(index, (phase + first.length) % patterns[index].drawings.size)
}

// A linked loop also takes in as many of the drawings after it as fit its cycle.
fn Library.linked_entry(self, drawings: [Text], link: Link) -> Entry {
  proved require link.is_true_of(drawings, @patterns)
  claim shows(result, @patterns, drawings, link.start)
    and covers(result, link.start, link, @patterns)
  claim loops_if_it_can(result, @patterns, drawings[link.start..])

  pattern = @patterns[link.pattern]
  phase = link.phase % pattern.drawings.size
  length = usable_length(drawings[link.start..], pattern, phase)
  Entry { source: :pattern(link.pattern, phase), length }
}

// A linked loop takes in the holds before it too. If it can reach back to the drawing that's up at
// this frame, this returns the loop that leads into it, or else a hold until that can begin.
fn Library.lead_in(self, drawings: [Text], frame: Size, next: Link?) -> Entry? {
  require frame < drawings.size
  claim if result is some(entry) {
    shows(entry, @patterns, drawings, frame)
      and loops_if_it_can(entry, @patterns, drawings[frame..])
  }

  link = try next
  cycle = @patterns[link.pattern]
  if cycle.kind != :cycle or link.start != drawings.size { return none }

  change = next_change(drawings, frame)
  var start = change
  while start > frame and cycle.drawings[phase_at(start - 1, link, cycle)] == drawings[frame] {
    start -= 1
  }

  phase = phase_at(start, link, cycle)
  length = usable_length(drawings[start..], cycle, phase)
  if start == change or start + length < link.start { return none }
  if start > frame {
    return Entry { source: :hold(drawings[frame]), length: start - frame }
  }

  Entry { source: :pattern(link.pattern, phase), length }
}

// Returns where the link's cycle would be at this frame, if it had always been running.
fn phase_at(frame: Size, link: Link, cycle: Pattern) -> Size {
  (link.phase + frame - link.start).floor_mod(cycle.drawings.size)
}

// Follows whichever pattern reaches furthest, or else holds. A tie goes to the one that begins
// soonest, then to one that the layer has used, and then to the earlier pattern.
pub fn Library.first_entry(self, drawings: [Text], used: Set<Size>) -> Entry {
  require drawings.size > 0
  claim shows(result, @patterns, drawings, 0)
  claim loops_if_it_can(result, @patterns, drawings)

  change = next_change(drawings, 0)
  proof has_a_cue(self, drawings[change - 1..])
  var best = Entry { source: :hold(drawings[0]), length: change }
  if change == drawings.size { return best }

  cues = @cues.get((drawings[0], drawings[change])) else return best
  second_change = next_change(drawings, change)
  var reach = change, best_start = 0, best_is_used = false
  for at, cue in cues {
    // A hold is never longer than the first drawing, and a loop is never cut short.
    invariant if best.source is :hold(_) {
      0 < best.length <= change
    } else {
      loops_if_it_can(best, @patterns, drawings)
    }

    // The whole drawing is only held if none of the cues so far leads to a loop.
    invariant if best.source is :hold(_) and best.length == change {
      reach == change and every tried in cues[..at] {
        not leads_to_loop(tried, @patterns, drawings[change - 1..])
      }
    }

    // Line the cue's end up with the change of drawing.
    lead = min(cue.end - cue.start, change)
    start = change - lead
    pattern = @patterns[cue.index]
    phase = cue.end - lead + if lead > cue.end { pattern.drawings.size } else { 0 }
    length = usable_length(drawings[start..], pattern, phase)
    proof lines_up(cue, pattern.drawings, lead, phase, length)

    // Two drawings in a row are too little to call a cycle or a track.
    if start + length <= second_change { continue }

    is_used = used.has(cue.index)
    if (start + length, -start, is_used) <= (reach, -best_start, best_is_used) { continue }

    // If the first drawing is up for longer than the pattern has it, the extra frames are a hold,
    // and the next entry finds the pattern again.
    reach = start + length
    best_start = start
    best_is_used = is_used
    best = if start > 0 {
      Entry { source: :hold(drawings[0]), length: start }
    } else {
      Entry { source: :pattern(cue.index, phase), length }
    }
  }

  best
}

// From this phase, a cycle shows the cue's drawing for `lead` frames, and then what follows it.
proof fn lines_up(cue: Cue, round: [Text], lead: Int, phase: Int, step: Int) {
  require 0 < lead <= cue.end - cue.start, 0 <= phase < round.size, step >= 0
  require phase == cue.end - lead or phase == cue.end - lead + round.size
  claim if is_cue_for(cue, round, cue.end - 1) and step < lead {
    round[(phase + step) % round.size] == round[cue.end - 1]
  }

  claim if step >= lead {
    (phase + step) % round.size == (cue.end + step - lead) % round.size
  }
}

// If a cycle could loop, the cue for that is filed under the first two drawings.
proof fn has_a_cue(library: Library, drawings: [Text]) {
  claim if could_loop(library.patterns, drawings) {
    library.cues.get((drawings[0], drawings[1])) is some(filed)
      and any cue in filed { leads_to_loop(cue, library.patterns, drawings) }
  }
}

// Returns how many of the first drawings the pattern can stand for. A track only plays whole, so
// that a few mouth shapes never tie a layer to a line that it doesn't speak.
fn usable_length(drawings: [Text], pattern: Pattern, phase: Size) -> Size {
  require phase < pattern.drawings.size
  claim result <= drawings.size
  claim every step in 0..result {
    drawings[step] == pattern.drawings[(phase + step) % pattern.drawings.size]
  }

  claim if pattern.kind == :track and result > 0 { phase == 0 and result == pattern.drawings.size }
  claim if pattern.kind == :cycle and result < drawings.size {
    drawings[result] != pattern.drawings[(phase + result) % pattern.drawings.size]
  }

  size = pattern.drawings.size
  match pattern.kind {
    :cycle => {
      var length = 0
      while length < drawings.size
          and drawings[length] == pattern.drawings[(phase + length) % size] {
        length += 1
      }

      length
    }
    :track => if phase == 0 and size <= drawings.size and drawings[..size] == pattern.drawings {
      size
    } else {
      0
    }
  }
}
