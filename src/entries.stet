// Chooses the lines that a layer is written as: holds, and uses of cycles and tracks.
import ./exposures { next_change }
import ./sheets { Pattern }

pub type Source =
  | hold(drawing: Text)
  | pattern(index: Size, phase: Size)  // The phase is the pattern's frame that's shown first.

pub data Entry { source: Source, length: Size }

// What an entry means to the old reader. It refuses an entry that isn't well formed.
spec fn is_well_formed(entry: Entry, patterns: [Pattern]) -> Bool {
  entry.length > 0 and match entry.source {
    :hold(_) => true
    :pattern(index, phase) => index < patterns.size and match patterns[index].kind {
      :cycle => phase < patterns[index].drawings.size
      :track => phase == 0 and entry.length == patterns[index].drawings.size
    }
  }
}

spec fn shown(entry: Entry, patterns: [Pattern], step: Int) -> Text? {
  match entry.source {
    :hold(drawing) => drawing
    :pattern(index, phase) => {
      pattern = try patterns.get(index)
      pattern.drawings.get((phase + step) % pattern.drawings.size)
    }
  }
}

spec fn shows(entry: Entry, patterns: [Pattern], drawings: [Text], start: Int) -> Bool {
  is_well_formed(entry, patterns)
    and 0 <= start <= drawings.size - entry.length
    and every step in 0..entry.length { shown(entry, patterns, step) == drawings[start + step] }
}

// The entries, one after another, show exactly the drawings before `end`.
pub spec fn spells(entries: [Entry], patterns: [Pattern], drawings: [Text], end: Int) -> Bool {
  last = entries.last() else return end == 0
  shows(last, patterns, drawings, end - last.length)
    and spells(entries[..entries.size - 1], patterns, drawings, end - last.length)
}

// One of a pattern's exposures, from which a layer may follow the pattern.
data Cue { index: Size, start: Size, end: Size } where start < end

// Patterns, with their cues filed under the cue's drawing and the one that follows it.
pub type Library { pub readonly patterns: List<Pattern>, cues: Map<(Text, Text), List<Cue>> }

pub fn Library.new(take patterns: List<Pattern>) -> Library {
  var cues = Map<(Text, Text), List<Cue>>()
  for index, pattern in patterns {
    parts = exposures.list(pattern.drawings)
    ways_in = match pattern.kind {
      :cycle => parts.size
      :track => 1
    }

    for at, part in parts[..ways_in] {
      key = (part.drawing, parts[(at + 1) % parts.size].drawing)
      cues.get_or_insert(key, []).push(Cue { index, start: part.start, end: part.end })
    }
  }

  Library { patterns, cues }
}

// Returns entries that spell out exactly these drawings. No entry runs across one of the breaks,
// which are frames in rising order.
pub fn Library.entries_for(self, drawings: [Text], breaks: [Size] = []) -> List<Entry> {
  claim spells(result, @patterns, drawings, drawings.size)

  var entries = List<Entry>(), frame = 0
  while frame < drawings.size {
    // The entries so far show the frames so far.
    invariant frame <= drawings.size and spells(entries, @patterns, drawings, frame)

    limit = breaks.get(breaks.partition_point(at => at <= frame)) else drawings.size
    entry = @first_entry(drawings[frame..limit])
    frame += entry.length
    entries.push(entry)
  }

  entries
}

// Follows whichever pattern reaches furthest, or else holds. Earlier patterns win a tie.
fn Library.first_entry(self, drawings: [Text]) -> Entry {
  require drawings.size > 0
  claim shows(result, @patterns, drawings, 0)

  change = next_change(drawings, 0)
  var best = Entry { source: :hold(drawings[0]), length: change }
  if change == drawings.size { return best }

  cues = @cues.get((drawings[0], drawings[change])) else return best
  second_change = next_change(drawings, change)
  var reach = change
  for cue in cues {
    // Line the cue's end up with the change of drawing.
    lead = min(cue.end - cue.start, change)
    start = change - lead
    phase = cue.end - lead
    pattern = @patterns[cue.index]
    length = usable_length(drawings[start..], pattern, phase)

    // Two drawings in a row are too little to call a cycle.
    is_chance = pattern.kind == :cycle and start + length <= second_change
    if start + length <= reach or is_chance { continue }

    // If the first drawing is up for longer than the pattern has it, the extra frames are a hold,
    // and the next entry finds the pattern again.
    reach = start + length
    best = if start > 0 {
      Entry { source: :hold(drawings[0]), length: start }
    } else {
      Entry { source: :pattern(cue.index, phase), length }
    }
  }

  best
}

// Returns how many of the first drawings the pattern can stand for. A track only plays whole, so
// that a few mouth shapes never tie a layer to a line that it doesn't speak.
fn usable_length(drawings: [Text], pattern: Pattern, phase: Size) -> Size {
  require phase < pattern.drawings.size
  claim result <= drawings.size
  claim every step in 0..result {
    drawings[step] == pattern.drawings[(phase + step) % pattern.drawings.size]
  }

  claim if pattern.kind == :track and result > 0 { phase == 0 and result == pattern.drawings.size }

  size = pattern.drawings.size
  match pattern.kind {
    :cycle => {
      var length = 0
      while length < drawings.size
          and drawings[length] == pattern.drawings[(phase + length) % size] {
        length += 1
      }

      length
    }
    :track => if phase == 0 and size <= drawings.size and drawings[..size] == pattern.drawings {
      size
    } else {
      0
    }
  }
}
