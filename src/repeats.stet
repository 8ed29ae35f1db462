// Finds the stretches of a layer that are worth writing as cycles. These are only proposals:
// library.stet compares every frame before it uses one.
import ./exposures { Exposure }

// The exposures in start..end go round at least twice, with `period` of them in each round.
pub data Repeat { start: Size, end: Size, period: Size }

// Rough sizes in a sheet's text, where one exposure in a cycle's definition takes 1.
const hold_cost = 2
const cycle_cost = 6

// Whether a cycle of this many exposures saves more than its definition takes. `cycle_cost` also
// covers one loop, which the count of entries has already allowed for.
pub fn pays_for_itself(period: Size, entries_saved: Int) -> Bool {
  entries_saved * hold_cost > cycle_cost - hold_cost + period
}

// Returns the repeats that make the layer shortest, in order. They don't overlap. An exposure only
// takes space if it would otherwise be held.
pub fn worth_naming(parts: [Exposure], is_held: fn(Exposure) -> Bool) -> List<Repeat> {
  var starting_at = List.filled(parts.size, List<Repeat>())
  for repeat in all_repeats(parts) { starting_at[repeat.start].push(repeat) }

  // cost[n] is the least that the first n exposures take, and last[n] the repeat that ends them.
  var cost = List.filled_by(parts.size + 1, count => count * hold_cost)
  var last: List<Repeat?> = List.filled(parts.size + 1, none)
  for start, repeats in starting_at {
    plain = cost[start] + if is_held(parts[start]) { hold_cost } else { 0 }
    if plain <= cost[start + 1] {
      cost[start + 1] = plain
      last[start + 1] = none
    }

    for repeat in repeats {
      total = cost[start] + cycle_cost + repeat.period

      // A repeat may stop early, to leave exposures that it shares to the next one.
      for end in start + 2 * repeat.period..=repeat.end {
        if total < cost[end] {
          cost[end] = total
          last[end] = Repeat { ..repeat, end }
        }
      }
    }
  }

  var chosen = List<Repeat>(), left = parts.size
  while left > 0 {
    if last[left] is some(repeat) {
      chosen.push(repeat)
      left = repeat.start
    } else {
      left -= 1
    }
  }

  chosen.reversed()
}

// Returns each repeat at its full extent, with its shortest period. A repeat's first round has an
// exposure at some multiple of its period, so trying just those takes about n log n steps.
fn all_repeats(parts: [Exposure]) -> List<Repeat> {
  hashes = Hashes(parts)
  var repeats = List<Repeat>(), seen = Set<(Size, Size)>()
  for period in 2..=parts.size / 2 {
    for here in 0..parts.size - period by period {
      there = here + period
      if not hashes.match_at(here, there, 1) { continue }

      ahead = longest(parts.size - there, count => hashes.match_at(here, there, count))
      behind = longest(here, count => hashes.match_at(here - count, there - count, count))
      extent = (here - behind, there + ahead)
      if ahead + behind >= period and not seen.has(extent) {
        seen.add(extent)
        repeats.push(Repeat { start: extent.0, end: extent.1, period })
      }
    }
  }

  repeats
}

// Returns the largest count up to the limit that fits, given that every smaller one does too.
fn longest(limit: Size, fits: fn(Size) -> Bool) -> Size {
  var low = 0, high = limit
  while low < high {
    middle = (low + high + 1) / 2
    if fits(middle) { low = middle } else { high = middle - 1 }
  }

  low
}

// Polynomial hashes, which compare any two stretches in constant time. A collision can only make a
// sheet longer.
type Hashes { prefixes: List<u64>, powers: List<u64> }

const base: u64 = 0x9e37_79b9_7f4a_7c15

fn Hashes.new(parts: [Exposure]) -> Hashes {
  var numbers = Map<(Text, Size), Size>(), hashes = Hashes { prefixes: [0], powers: [1] }
  for at, part in parts {
    number = numbers.get_or_insert((part.drawing, part.length()), at)
    hashes.prefixes.push(hashes.prefixes[at] *% base +% u64(number))
    hashes.powers.push(hashes.powers[at] *% base)
  }

  hashes
}

fn Hashes.match_at(self, here: Size, there: Size, count: Size) -> Bool {
  @of(here, count) == @of(there, count)
}

fn Hashes.of(self, start: Size, count: Size) -> u64 {
  @prefixes[start + count] -% @prefixes[start] *% @powers[count]
}
