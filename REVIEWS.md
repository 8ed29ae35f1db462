# Reviews

## 2027-01-07, after `length`
Two bugs, and neither gives a wrong drawing or loses data.

**What I tried,** all on the built program:
- 30,000 random sheets and edit lists, against a frame-by-frame model of my own. They had edits
  that touch, `carry`, `show`, `loop`, locks and `length`. The frames, locks, kept loops and plays,
  refusals, and the lines about locks, last poses and length all agreed. Four showed bug 2.
- Odd numbers and text, a byte-order mark, CR LF, a sheet given twice in one file, cut short or
  replaced during a run, `--out` through links, a full disk, a kill, two runs saving one file, and
  piping the program into itself.
- About 20 large sheets, up to the limit of 10,000,000 cells.

### Bug 1: a film whose drawings are numbered takes minutes to write
**Input:** what this prints, with no edits. It's a 90-minute film on 77 layers, which the default
limit allows, as the old writer would spell it out. Each scene lasts 2 to 6 seconds and numbers its
drawings from 1, as the studio does. Half the scenes are short cycles, and none is named.

    import random
    r = random.Random(1)
    def timed(last):
        return [i for i in range(1, last + 1) for _ in range(r.choice((1, 2, 2, 2, 3)))]
    print("xsheet 1\nframes 129600")
    for layer in range(77):
        frames = []
        while len(frames) < 129600:
            n = r.randint(48, 144)
            frames += (timed(r.randint(4, 12)) * n if r.random() < 0.5 else timed(n))[:n]
        print(f"layer l{layer}")
        for drawing in frames[:129600]: print(f"hold {drawing} 1")

**Right:** about as long as the same film takes with `{layer}_` in front of each drawing's name,
and in proportion to its size. The slow case that README.md gives needs a very long cycle, and this
has none.

**It did:** wrote the sheet, but took ten times as long, and the time grows with about the square of
the number of layers. These were timed three at a time, on four cores.

| Layers | Numbered | With `{layer}_` |
|-|-|-|
| 10 | 11 s | 6 s |
| 30 | 60 s | 18 s |
| 77 | 485 s | 49 s |

### Bug 2: a loop stops short of holds that fit it, for a track that isn't played
**Input,** with no edits:

    xsheet 1
    frames 7
    cycle idle 5 6 1
    cycle walk 1 2 3 4
    track count 1 2 3
    layer hero
      loop idle 2
      hold 1 1
      hold 2 1
      hold 3 1
      hold 4 1
      hold 1 1

**Right:** no hold that fits `walk` is left beside a loop of it, as in `loop idle 2`, `loop walk 5`.
NOTES.md says that a loop takes in the holds beside it that fit its cycle. Its one exception is for
holds that are left to a track, and no track is played here.

**It did:** `loop idle 2`, `loop walk 3`, `hold 4 1`, `hold 1 1`. The frames are right, and writing
that again gives `loop walk 5`. But if it's edited as it is, `insert 3 after 6` with a bare `carry`
freezes the walk, without warning.

### For the owner to decide
Each of these follows the written rules, but could hurt.
1. **A bare `carry` can put a locked line's mouth out of sync.** Take `hold REST 6`, then `hold H 2`
   and `hold A 2` three times, then `hold REST 4`, with `lock laugh 7 18`. Writing it once makes the
   laugh a loop of a new cycle, `mouth.1`. Then `insert 3 before 7` with `carry` starts the mouth 3
   frames early, and changes the drawing in 6 of the 12 locked frames. There's no warning, since
   the run still ends on A. Should a bare `carry` leave such a run alone, or report it?
2. **Writing a sheet once doesn't always make its walks loops,** though README.md says under
   "Carrying" that it does. The holds 1 to 8 and then 1 to 6 stay holds, since they don't go round
   twice. So does the 4 of a walk 1 2 3 4 beside `track count 1 2 3`. A bare `carry` then passes
   over the layer, and the walk freezes without warning. Naming the layer gets a refusal instead.
3. **`length` can end the sheet in the middle of a `play` that has no lock,** as a cut can. But the
   director didn't choose that frame, and is told only how many frames were dropped.
4. **A sheet that's cut short between two layers is accepted.** The first 22 lines of
   examples/park.sheet give a sheet with no mouths, and exit with 0. The format has no end mark, so
   the only sign is the count of layers on standard error.
