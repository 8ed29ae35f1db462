// What carrying means, in the terms that the claims in carrying.stet and splicing.stet use. None of
// this runs, and it shares no helper with the code that it describes.
import ./edit_rules { first_frame, next_frame }
import ./edits { Edit }
import ./sheets { Layer, Link, Lock, Notation, Pattern }

// How many frames of its cycle the link has run before this one, in the input.
pub spec fn place_in(link: Link, frame: Int) -> Int { link.phase + frame - link.start }

// What a cycle shows after it has run for this many frames.
pub spec fn drawing_in(patterns: [Pattern], cycle: Int, place: Int) -> Text? {
  round = (try patterns.get(cycle)).drawings
  round.get(place % round.size)
}

pub spec fn is_loop(link: Link, patterns: [Pattern]) -> Bool {
  patterns.get(link.pattern)?.kind == :cycle
}

// The link begins just where the run's cycle would be by then.
pub spec fn is_in_step(link: Link, run: Link, patterns: [Pattern]) -> Bool {
  link.pattern == run.pattern
    and patterns.get(run.pattern) is some(cycle)
    and link.phase % cycle.drawings.size == place_in(run, link.start) % cycle.drawings.size
}

pub spec fn is_part_of(link: Link, run: Link, patterns: [Pattern]) -> Bool {
  run.start <= link.start and link.end <= run.end and is_in_step(link, run, patterns)
}

// Each loop is part of a run, a run is made of nothing else, and no run could take in the next.
pub spec fn are_runs(runs: [Link], links: [Link], patterns: [Pattern]) -> Bool {
  every link in links {
    if is_loop(link, patterns) {
      any run in runs { is_part_of(link, run, patterns) }
    }
  }
    and every run in runs { is_made_of(run, links, patterns) }
    and every at in 1..runs.size {
      runs[at - 1].end < runs[at].start
        or (runs[at - 1].end == runs[at].start and not is_in_step(runs[at], runs[at - 1], patterns))
    }
}

pub spec fn is_made_of(run: Link, links: [Link], patterns: [Pattern]) -> Bool {
  is_loop(run, patterns) and every frame in run.start..run.end {
    any link in links {
      link.start <= frame < link.end and is_part_of(link, run, patterns)
    }
  }
}

pub spec fn run_at(frame: Int, runs: [Link]) -> Link? {
  claim if result is some(run) {
    runs.has(run) and run.start <= frame < run.end
  } else {
    every run in runs { not run.start <= frame < run.end }
  }

  runs[try runs.find_where(run => run.start <= frame < run.end)]
}

// edits[at] is a cut that begins just where the one before it ends.
pub spec fn joins(edits: [Edit], at: Int) -> Bool {
  0 < at < edits.size
    and edits[at - 1].change is :cut(one)
    and edits[at].change is :cut(next)
    and one.end == next.start
}

// Cuts that touch count as one. This is the first of those that lead up to edits[at].
pub spec fn first_joined(edits: [Edit], at: Int) -> Int {
  claim result <= at and (result >= 0 or at < 0)
  claim not joins(edits, result) and every later in result + 1..at + 1 { joins(edits, later) }
  decreases at

  if joins(edits, at) { first_joined(edits, at - 1) } else { at }
}

// The frame that an insertion names, or the kept frame before a cut.
pub spec fn earlier_frame(edits: [Edit], at: Int) -> Int {
  first = edits.get(first_joined(edits, at)) else return -1
  if first.change is :insert(insertion) { insertion.frame } else { first_frame(first) - 1 }
}

// The frame that an insertion names, or the frame after a cut.
pub spec fn later_frame(each: Edit) -> Int {
  if each.change is :insert(insertion) { insertion.frame } else { next_frame(each) }
}

pub spec fn added(each: Edit) -> Int {
  if each.change is :insert(insertion) { insertion.length } else { 0 }
}

// A `carry` under the edit names the layer, or else one is bare and no other line names it.
pub spec fn asks_for(each: Edit, layer_name: Text) -> Bool {
  is_filled = each.change is :insert(insertion) and insertion.fills.has(layer_name)
  each.carried.has(layer_name) or (each.carries_others and not is_filled)
}

// One layer of the input with its runs and locks, and the edits in frame order.
pub spec data Strip {
  layer: Layer,
  runs: [Link],
  locks: [Lock],
  patterns: [Pattern],
  edits: [Edit],
}

// Cuts that touch take effect with the last of them. These are the edits that do so with this one.
pub spec fn joined(edits: [Edit], at: Int) -> [Edit] {
  if 0 <= at < edits.size and not joins(edits, at + 1) {
    edits[first_joined(edits, at)..at + 1]
  } else {
    []
  }
}

pub spec fn Strip.can_carry(self, at: Int) -> Bool {
  0 <= at < @edits.size
    and run_at(earlier_frame(@edits, at), @runs) is some(earlier)
    and run_at(later_frame(@edits[at]), @runs) is some(later)
    and earlier.pattern == later.pattern
}

pub spec fn is_inside_a_lock(run: Link, locks: [Lock]) -> Bool {
  any lock in locks { lock.start <= run.start and run.end <= lock.end }
}

// The run on one side of the edit or the other lies wholly inside one lock.
pub spec fn Strip.is_locked_at(self, at: Int) -> Bool {
  each = @edits.get(at) else return false
  (run_at(earlier_frame(@edits, at), @runs) is some(earlier) and is_inside_a_lock(earlier, @locks))
    or (run_at(later_frame(each), @runs) is some(later) and is_inside_a_lock(later, @locks))
}

// A `carry` line there names the layer.
pub spec fn Strip.is_named_by(self, at: Int) -> Bool {
  any each in joined(@edits, at) { each.carried.has(@layer.name) }
}

pub spec fn Strip.is_carried_by(self, at: Int) -> Bool {
  @can_carry(at)
    and any each in joined(@edits, at) { asks_for(each, @layer.name) }
    and (@is_named_by(at) or not @is_locked_at(at))
}

pub spec fn Strip.is_refused_by(self, at: Int) -> Bool { @is_named_by(at) and not @can_carry(at) }

pub spec fn Strip.is_refused(self) -> Bool {
  any at in 0..@edits.size { @is_refused_by(at) }
}

// How much further round its cycle the first `count` edits bring what's left of the run. An edit
// that doesn't carry it changes nothing. One that does goes on from where the earlier side left
// off, through any frames that it adds.
pub spec fn Strip.lead(self, run: Link, count: Int) -> Int {
  claim result >= 0
  decreases count

  at = count - 1
  if at < 0 { return 0 }
  if @is_carried_by(at)
      and run_at(later_frame(@edits[at]), @runs) == run
      and run_at(earlier_frame(@edits, at), @runs) is some(earlier)
      and @patterns.get(run.pattern) is some(cycle) {
    left_off = place_in(earlier, first_frame(@edits[first_joined(@edits, at)])) + @lead(earlier, at)
    return (left_off + added(@edits[at]) - place_in(run, next_frame(@edits[at]))).floor_mod(
      cycle.drawings.size
    )
  }

  @lead(run, at)
}

// The place that the cycle goes on from, at an edit that carries it.
pub spec fn Strip.left_off(self, at: Int) -> Int {
  earlier = run_at(earlier_frame(@edits, at), @runs) else return 0
  first = @edits.get(first_joined(@edits, at)) else return 0
  place_in(earlier, first_frame(first)) + @lead(earlier, at)
}

pub spec fn Strip.lead_at(self, frame: Int, count: Int) -> Int {
  if run_at(frame, @runs) is some(run) { @lead(run, count) } else { 0 }
}

// What one of the input's frames shows, once the first `count` edits have taken effect.
pub spec fn Strip.shown(self, frame: Int, count: Int) -> Text? {
  run = run_at(frame, @runs) else return @layer.drawings.get(frame)
  drawing_in(@patterns, run.pattern, place_in(run, frame) + @lead(run, count))
}

// No edit goes back to a frame before one that an earlier edit has named, or has cut up to.
pub spec fn goes_forward(edits: [Edit]) -> Bool {
  every at in 1..edits.size {
    joins(edits, at) or later_frame(edits[at - 1]) <= earlier_frame(edits, at)
  }
}

// The runs are in order, and each shows its cycle.
pub spec fn Strip.has_true_runs(self) -> Bool {
  every later in 0..@runs.size {
    every earlier in 0..later { @runs[earlier].end <= @runs[later].start }
  }
    and every run in @runs {
      run.pattern < @patterns.size and every frame in run.start..run.end {
        frame < @layer.drawings.size
          and drawing_in(@patterns, run.pattern, place_in(run, frame)) == @layer.drawings[frame]
      }
    }
}

// A loop is wholly in one run, and a play is in none.
pub proof fn lies_in_one_run(link: Link, notation: Notation, strip: Strip) {
  require notation.links.has(link),
    are_runs(strip.runs, notation.links, strip.patterns),
    strip.has_true_runs()
  claim every frame in link.start..link.end {
    run_at(frame, strip.runs) == run_at(link.start, strip.runs)
  }

  claim (run_at(link.start, strip.runs) is some(run) and is_part_of(link, run, strip.patterns))
    == is_loop(link, strip.patterns)

  prove if not is_loop(link, strip.patterns) {
    every frame in link.start..link.end { run_at(frame, strip.runs) is none }
  }
}
