// A library of cycles and tracks, which chooses the entries that a layer is written as.
import ./cues { Cue, CueTree, Opening }
import ./entries { Entry }
import ./entry_rules {
  are_true_cues, begins_with, covers, has_openings, is_added, keeps, loops_if_it_can, shows, spells,
  takes_every_loop,
}
import ./exposures { length_in_round, next_change }
import ./sheets { Kind, Link, Notation, Pattern }

// The patterns have two indexes. `tree` quickly shortlists the cues that could fit some holds best,
// but nothing is proved of it. `openings` keeps just one cue for each opening that a cycle has.
// That may not be the best, but always trying it too is what proves that no loop is missed.
pub type Library {
  pub readonly patterns: List<Pattern>,
  tree: CueTree,
  openings: Map<Opening, Cue>,
}
  claim are_true_cues(@openings, @patterns)
  claim every pattern in @patterns { has_openings(@openings, pattern, pattern.drawings.size) }

pub fn Library.new(take patterns: List<Pattern>) -> Library {
  var openings = Map<Opening, Cue>()
  for index, pattern in patterns {
    invariant are_true_cues(openings, patterns)
    invariant every done in patterns[..index] { has_openings(openings, done, done.drawings.size) }

    if pattern.kind == :cycle { add_openings(edit openings, patterns, index) }
  }

  tree = CueTree(patterns)
  Library { patterns, tree, openings }
}

fn add_openings(edit openings: Map<Opening, Cue>, patterns: [Pattern], index: Size) {
  proved require index < patterns.size,
    patterns[index].kind == :cycle,
    are_true_cues(openings, patterns)
  claim are_true_cues(openings, patterns)
  claim has_openings(openings, patterns[index], patterns[index].drawings.size)
  claim every opening, _ in old openings { openings.has(opening) }

  round = patterns[index].drawings
  for phase, first in round {
    invariant are_true_cues(openings, patterns) and has_openings(openings, patterns[index], phase)

    second = round[(phase + 1) % round.size]
    if second == first { continue }
    length = length_in_round(round, phase + 1)
    third = round[(phase + 1 + length) % round.size]
    openings[Opening { first, second, length, third }] = Cue { index, start: phase, end: phase + 1 }
  }
}

// Returns entries that spell out exactly these drawings, and keep to the notation's links. With
// `only: :cycle`, no track is looked for in the holds.
pub fn Library.entries_for(
  self,
  drawings: [Text],
  notation: Notation = Notation {},
  only: Kind? = none,
) -> List<Entry> {
  proved require every link in notation.links { link.is_true_of(drawings, @patterns) }
  proved require only != :track
  claim spells(result, @patterns, drawings, drawings.size)
  claim takes_every_loop(result, @patterns, drawings, notation.links, drawings.size)
  claim every link in notation.links { keeps(result, @patterns, link, drawings.size) }

  links = notation.links
  var entries = List<Entry>(), frame = 0, next = 0
  while frame < drawings.size {
    // The entries so far show the frames so far.
    invariant frame <= drawings.size and spells(entries, @patterns, drawings, frame)

    // They miss no loop.
    invariant takes_every_loop(entries, @patterns, drawings, links, frame)

    // They keep the links so far, and haven't reached into the next.
    invariant 0 <= next <= links.size and (next == links.size or frame <= links[next].start)
    invariant every link in links[..next] { keeps(entries, @patterns, link, frame) }

    entry = if links.get(next) is some(link) and link.start == frame {
      next += 1
      limit = links.get(next)?.start else drawings.size
      @linked_entry(drawings[..limit], link)
    } else {
      limit = links.get(next)?.start else drawings.size
      @lead_in(drawings[..limit], frame, links.get(next))
        else @first_entry(drawings[frame..limit], notation.used, only)
    }

    spec before = entries
    add(edit entries, entry, @patterns)
    proof entry_rules.one_more_entry(entries, before, entry, @patterns, drawings, links, frame)
    frame += entry.length
  }

  entries
}

// Loops of one cycle that are side by side and in step become one.
fn add(edit entries: List<Entry>, take entry: Entry, patterns: [Pattern]) {
  claim is_added(entries, old entries, old entry, patterns)

  if entries.last() is some(last) and is_in_step(last, entry, patterns) {
    entries[entries.size - 1].length += entry.length
  } else {
    entries.push(entry)
  }
}

fn is_in_step(first: Entry, second: Entry, patterns: [Pattern]) -> Bool {
  :pattern(index, phase) = first.source else return false
  patterns[index].kind == :cycle
    and second.source == :pattern(index, (phase + first.length) % patterns[index].drawings.size)
}

// A linked loop also takes in as many of the drawings after it as fit its cycle.
fn Library.linked_entry(self, drawings: [Text], link: Link) -> Entry {
  proved require link.is_true_of(drawings, @patterns)
  claim shows(result, @patterns, drawings, link.start)
    and covers(result, link.start, link, @patterns)
  claim loops_if_it_can(result, @patterns, drawings[link.start..])

  pattern = @patterns[link.pattern]
  phase = link.phase % pattern.drawings.size
  length = usable_length(drawings[link.start..], pattern, phase)
  Entry { source: :pattern(link.pattern, phase), length }
}

// A linked loop takes in the holds before it too. If it can reach back to the drawing that's up at
// this frame, this returns the loop that leads into it, or else a hold until that can begin.
pub fn Library.lead_in(self, drawings: [Text], frame: Size, next: Link?) -> Entry? {
  require frame < drawings.size
  claim if result is some(entry) {
    shows(entry, @patterns, drawings, frame)
      and loops_if_it_can(entry, @patterns, drawings[frame..])
  }

  link = try next
  cycle = @patterns[link.pattern]
  if cycle.kind != :cycle or link.start != drawings.size { return none }

  change = next_change(drawings, frame)
  var start = change
  while start > frame and cycle.drawings[phase_at(start - 1, link, cycle)] == drawings[frame] {
    start -= 1
  }

  phase = phase_at(start, link, cycle)
  length = usable_length(drawings[start..], cycle, phase)
  if start == change or start + length < link.start { return none }
  if start > frame {
    return Entry { source: :hold(drawings[frame]), length: start - frame }
  }

  Entry { source: :pattern(link.pattern, phase), length }
}

// Returns where the link's cycle would be at this frame, if it had always been running.
fn phase_at(frame: Size, link: Link, cycle: Pattern) -> Size {
  (link.phase + frame - link.start).floor_mod(cycle.drawings.size)
}

// Follows the pattern that best fits the first drawings, or else holds the first of them. With
// `only`, patterns of the other kind are passed over.
pub fn Library.first_entry(self, drawings: [Text], used: Set<Size>, only: Kind? = none) -> Entry {
  require drawings.size > 0
  claim shows(result, @patterns, drawings, 0)
  claim only == :track or loops_if_it_can(result, @patterns, drawings)
  claim if result.source is :pattern(index, _) { only is none or only == @patterns[index].kind }

  change = next_change(drawings, 0)
  if opening_at(drawings, change) is some(opening) {
    proof entry_rules.has_a_cue(@openings, @patterns, drawings[change - 1..], opening)
    cues = @cues_to_try(drawings, change, opening, used, only)
    if @best_fit(cues, drawings, change, opening, used) is some(fit) { return fit.entry(drawings) }
  }

  Entry { source: :hold(drawings[0]), length: change }
}

// Takes the frame where the second drawing comes up. Returns none if there's no third.
fn opening_at(drawings: [Text], change: Size) -> Opening? {
  if change == drawings.size { return none }
  second_change = next_change(drawings, change)
  third = try drawings.get(second_change)
  Opening { first: drawings[0], second: drawings[change], length: second_change - change, third }
}

// The opening's own cue goes last, so that it never takes a tie from one of the tree's.
fn Library.cues_to_try(
  self,
  drawings: [Text],
  change: Size,
  opening: Opening,
  used: Set<Size>,
  only: Kind?,
) -> List<Cue> {
  claim if only != :track and @openings.get(opening) is some(sure) { result.has(sure) }
  claim only is none or every cue in result { @patterns.get(cue.index)?.kind == only }

  var cues = @tree.shortlist(drawings, change, used, only)
  if only is some(kind) { cues.retain(cue => @patterns[cue.index].kind == kind) }
  if only != :track and @openings.get(opening) is some(sure) { cues.push(sure) }
  cues
}

// The pattern at this index shows the drawings in start..end, from this phase.
data Fit { index: Size, phase: Size, start: Size, end: Size }

// If the first drawing is up for longer than the pattern has it, the extra frames are a hold, and
// the next entry finds the pattern again.
fn Fit.entry(self, drawings: [Text]) -> Entry {
  if @start > 0 { return Entry { source: :hold(drawings[0]), length: @start } }
  Entry { source: :pattern(@index, @phase), length: @end }
}

// The fit that reaches furthest wins. A tie goes to the one that begins soonest, and then to a
// pattern that the layer has used.
fn Fit.beats(self, rival: Fit, used: Set<Size>) -> Bool {
  if @end != rival.end { return @end > rival.end }
  if @start != rival.start { return @start < rival.start }
  used.has(@index) and not used.has(rival.index)
}

// Two drawings in a row are too little to call a cycle or a track, so a fit has to reach the
// opening's third. If none beats the others, the earlier cue wins.
fn Library.best_fit(
  self,
  cues: [Cue],
  drawings: [Text],
  change: Size,
  opening: Opening,
  used: Set<Size>,
) -> Fit? {
  proved require begins_with(drawings, change, opening)
  claim if result is some(fit) {
    any cue in cues { cue.index == fit.index }
      and shows(fit.entry(drawings), @patterns, drawings, 0)
      and loops_if_it_can(fit.entry(drawings), @patterns, drawings)
  } else {
    every cue in cues { @openings.get(opening) != cue }
  }

  var best: Fit? = none
  for at, cue in cues {
    // There's a fit once the opening's own cue has been tried.
    invariant best is not none or every tried in cues[..at] { @openings.get(opening) != tried }

    fit = @fit_of(cue, drawings, change)

    // That cue's cycle shows all three drawings, so it's never passed over as too short.
    prove if @openings.get(opening) == cue {
      entry_rules.opens(@patterns[cue.index], cue.start, opening)
    }

    if fit.end <= change + opening.length { continue }
    if best is some(rival) and not fit.beats(rival, used) { continue }
    best = fit
  }

  best
}

// Lines the cue's end up with the first change of drawing, and follows its pattern from there.
fn Library.fit_of(self, cue: Cue, drawings: [Text], change: Size) -> Fit {
  lead = min(cue.end - cue.start, change)
  start = change - lead
  pattern = @patterns[cue.index]
  phase = cue.end - lead + if lead > cue.end { pattern.drawings.size } else { 0 }
  end = start + usable_length(drawings[start..], pattern, phase)
  Fit { index: cue.index, phase, start, end }
}

// Returns how many of the first drawings the pattern can stand for. A track only plays whole, so
// that a few mouth shapes never tie a layer to a line that it doesn't speak.
fn usable_length(drawings: [Text], pattern: Pattern, phase: Size) -> Size {
  require phase < pattern.drawings.size
  claim result <= drawings.size
  claim every step in 0..result {
    drawings[step] == pattern.drawings[(phase + step) % pattern.drawings.size]
  }

  claim if pattern.kind == :track and result > 0 { phase == 0 and result == pattern.drawings.size }
  claim if pattern.kind == :cycle and result < drawings.size {
    drawings[result] != pattern.drawings[(phase + result) % pattern.drawings.size]
  }

  size = pattern.drawings.size
  match pattern.kind {
    :cycle => {
      var length = 0
      while length < drawings.size
          and drawings[length] == pattern.drawings[(phase + length) % size] {
        length += 1
      }

      length
    }
    :track => if phase == 0 and size <= drawings.size and drawings[..size] == pattern.drawings {
      size
    } else {
      0
    }
  }
}
