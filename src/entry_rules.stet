// What a layer's entries mean, in the terms that the new writer's claims use.
// None of this runs, and it shares no helper with the code that it describes.
import ./cues { Cue, Opening }
import ./entries { Entry }
import ./sheets { Document, Link, Notation, Pattern }

// What an entry means to the old reader. It refuses an entry that isn't well formed.
spec fn is_well_formed(entry: Entry, patterns: [Pattern]) -> Bool {
  entry.length > 0 and match entry.source {
    :hold(_) => true
    :pattern(index, phase) => index < patterns.size and match patterns[index].kind {
      :cycle => phase < patterns[index].drawings.size
      :track => phase == 0 and entry.length == patterns[index].drawings.size
    }
  }
}

spec fn shown(entry: Entry, patterns: [Pattern], step: Int) -> Text? {
  match entry.source {
    :hold(drawing) => drawing
    :pattern(index, phase) => {
      pattern = try patterns.get(index)
      pattern.drawings.get((phase + step) % pattern.drawings.size)
    }
  }
}

pub spec fn shows(entry: Entry, patterns: [Pattern], drawings: [Text], start: Int) -> Bool {
  is_well_formed(entry, patterns)
    and 0 <= start <= drawings.size - entry.length
    and every step in 0..entry.length { shown(entry, patterns, step) == drawings[start + step] }
}

// The entries, one after another, show exactly the drawings before `end`.
pub spec fn spells(entries: [Entry], patterns: [Pattern], drawings: [Text], end: Int) -> Bool {
  last = entries.last() else return end == 0
  shows(last, patterns, drawings, end - last.length)
    and spells(entries[..entries.size - 1], patterns, drawings, end - last.length)
}

// One of the cycles shows the first drawing for a frame, and then the next two that come up.
spec fn could_loop(patterns: [Pattern], drawings: [Text]) -> Bool {
  any cycle in patterns {
    any phase in 0..cycle.drawings.size {
      any last in 2..drawings.size { loops_to(cycle, phase, drawings, last) }
    }
  }
}

spec fn loops_to(cycle: Pattern, phase: Int, drawings: [Text], last: Int) -> Bool {
  cycle.kind == :cycle
    and 0 <= phase < cycle.drawings.size
    and 2 <= last < drawings.size
    and drawings[0] != drawings[1]
    and drawings[last] != drawings[1]
    and every step in 0..=last {
      drawings[step] == cycle.drawings[(phase + step) % cycle.drawings.size]
    }
}

// The drawings begin with the entry's. A hold doesn't take a drawing's last frame if a cycle could
// loop from there, and a loop goes on for as long as its cycle fits.
pub spec fn loops_if_it_can(entry: Entry, patterns: [Pattern], drawings: [Text]) -> Bool {
  0 < entry.length <= drawings.size and match entry.source {
    :hold(_) => not could_loop(patterns, drawings[entry.length - 1..])
    :pattern(index, _) => {
      index < patterns.size
        and if patterns[index].kind == :cycle {
          shown(entry, patterns, entry.length) != drawings.get(entry.length)
        }
    }
  }
}

// The entry loops if it can, short of running into a link.
spec fn loops_to_a_limit(
  entry: Entry,
  patterns: [Pattern],
  drawings: [Text],
  links: [Link],
  start: Int,
) -> Bool {
  0 <= start and any limit in start + entry.length..=drawings.size {
    (limit == drawings.size or any link in links { link.start == limit })
      and loops_if_it_can(entry, patterns, drawings[start..limit])
  }
}

// So does each entry before `end`.
pub spec fn takes_every_loop(
  entries: [Entry],
  patterns: [Pattern],
  drawings: [Text],
  links: [Link],
  end: Int,
) -> Bool {
  last = entries.last() else return true
  start = end - last.length
  loops_to_a_limit(last, patterns, drawings, links, start)
    and takes_every_loop(entries[..entries.size - 1], patterns, drawings, links, start)
}

// The entry has all of the link's frames, each at the same place in the same pattern.
pub spec fn covers(entry: Entry, start: Int, link: Link, patterns: [Pattern]) -> Bool {
  entry.source is :pattern(index, phase)
    and index == link.pattern
    and start <= link.start
    and link.end <= start + entry.length
    and patterns.get(index) is some(pattern)
    and (phase + link.start - start) % pattern.drawings.size == link.phase % pattern.drawings.size
}

// One of the entries before `end` covers the link.
pub spec fn keeps(entries: [Entry], patterns: [Pattern], link: Link, end: Int) -> Bool {
  last = entries.last() else return false
  start = end - last.length
  covers(last, start, link, patterns) or keeps(entries[..entries.size - 1], patterns, link, start)
}

// Each layer has a notation, whose links show the document's own patterns.
pub spec fn are_true_of(notations: [Notation], document: Document) -> Bool {
  notations.size == document.sheet.layers.size and every at, notation in notations {
    every link in notation.links {
      link.is_true_of(document.sheet.layers[at].drawings, document.patterns)
    }
  }
}

// Each of the links is the notation's, or begins where the whole of one of the tracks does.
pub spec fn adds_links_only_at_tracks(
  links: [Link],
  notation: Notation,
  patterns: [Pattern],
  drawings: [Text],
) -> Bool {
  every link in links {
    notation.links.has(link) or is_track_start(link.start, patterns, drawings)
  }
}

pub spec fn is_track_start(start: Int, patterns: [Pattern], drawings: [Text]) -> Bool {
  any track in patterns { track.kind == :track and is_shown_at(track, drawings, start) }
}

spec fn is_shown_at(track: Pattern, drawings: [Text], start: Int) -> Bool {
  0 <= start and every step, drawing in track.drawings { drawings.get(start + step) == drawing }
}

// The rest is for the proof. These describe a library's index of openings.

// The cycle shows the opening's first drawing at this phase, and then the other two.
pub spec fn opens(cycle: Pattern, phase: Int, opening: Opening) -> Bool {
  round = cycle.drawings
  end = phase + 1 + opening.length
  cycle.kind == :cycle
    and 0 <= phase < round.size
    and round[phase] == opening.first
    and every held in phase + 1..end { round[held % round.size] == opening.second }
    and round[end % round.size] == opening.third
}

// The drawings begin with the opening's, and its second comes up at the frame `change`.
pub spec fn begins_with(drawings: [Text], change: Int, opening: Opening) -> Bool {
  end = change + opening.length
  0 < change < end < drawings.size
    and every held in 0..change { drawings[held] == opening.first }
    and every held in change..end { drawings[held] == opening.second }
    and drawings[end] == opening.third
}

pub spec fn are_true_cues(openings: Map<Opening, Cue>, patterns: [Pattern]) -> Bool {
  every opening, cue in openings {
    cue.index < patterns.size
      and cue.end == cue.start + 1
      and opens(patterns[cue.index], cue.start, opening)
  }
}

// There's a cue for each opening that the cycle shows from a phase before `end`.
pub spec fn has_openings(openings: Map<Opening, Cue>, cycle: Pattern, end: Int) -> Bool {
  every phase in 0..end {
    every opening: Opening {
      if opens(cycle, phase, opening)
          and opening.length > 0
          and opening.first != opening.second
          and opening.second != opening.third {
        openings.has(opening)
      }
    }
  }
}

// If a cycle could loop, there's a cue for the opening that the drawings begin with.
pub proof fn has_a_cue(
  openings: Map<Opening, Cue>,
  patterns: [Pattern],
  drawings: [Text],
  opening: Opening,
) {
  require every pattern in patterns { has_openings(openings, pattern, pattern.drawings.size) }
  require 0 < opening.length < drawings.size - 1, opening.second != opening.third
  require drawings[0] == opening.first, drawings[opening.length + 1] == opening.third
  require every held in 1..=opening.length { drawings[held] == opening.second }
  claim if could_loop(patterns, drawings) { openings.has(opening) }
}

// These describe one step in laying a layer out.

// The entry follows the others, or else makes the last of them longer.
pub spec fn is_added(after: [Entry], before: [Entry], entry: Entry, patterns: [Pattern]) -> Bool {
  last = after.last() else return false
  others = after[..after.size - 1]
  (identical(others, before) and last == entry)
    or (before.last() is some(was)
      and identical(others, before[..before.size - 1])
      and is_joined(last, was, entry, patterns))
}

spec fn is_joined(whole: Entry, first: Entry, second: Entry, patterns: [Pattern]) -> Bool {
  whole.source == first.source
    and whole.length == first.length + second.length
    and first.source is :pattern(index, phase)
    and second.source is :pattern(same_index, next_phase)
    and same_index == index
    and patterns.get(index) is some(cycle)
    and cycle.kind == :cycle
    and next_phase == (phase + first.length) % cycle.drawings.size
}

// Whether or not it's joined to the last, an entry does for the layer what it would do alone.
pub proof fn one_more_entry(
  after: [Entry],
  before: [Entry],
  entry: Entry,
  patterns: [Pattern],
  drawings: [Text],
  links: [Link],
  frame: Int,
) {
  require is_added(after, before, entry, patterns)
  require spells(before, patterns, drawings, frame), shows(entry, patterns, drawings, frame)
  require takes_every_loop(before, patterns, drawings, links, frame)
  require loops_to_a_limit(entry, patterns, drawings, links, frame)
  claim spells(after, patterns, drawings, frame + entry.length)
  claim takes_every_loop(after, patterns, drawings, links, frame + entry.length)
  claim every link in links {
    if keeps(before, patterns, link, frame) or covers(entry, frame, link, patterns) {
      keeps(after, patterns, link, frame + entry.length)
    }
  }

  // A joined loop goes on just as the entry would have.
  if after.size == before.size {
    whole = after[after.size - 1]
    first = before[before.size - 1]
    prove every step in first.length..=whole.length {
      shown(whole, patterns, step) == shown(entry, patterns, step - first.length)
    }
  }
}
