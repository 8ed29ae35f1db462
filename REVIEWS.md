# Reviews

## 2027-01-07, after `length`
Two bugs, and neither gives a wrong drawing or loses data.

**What I tried,** all on the built program:
- 30,000 random sheets and edit lists, against a frame-by-frame model of my own. They had edits
  that touch, `carry`, `show`, `loop`, locks and `length`. The frames, locks, kept loops and plays,
  refusals, and the lines about locks, last poses and length all agreed. Four showed bug 2.
- Odd numbers and text, a byte-order mark, CR LF, a sheet given twice in one file, cut short or
  replaced during a run, `--out` through links, a full disk, a kill, two runs saving one file, and
  piping the program into itself.
- About 20 large sheets, up to the limit of 10,000,000 cells.

### Bug 1: a film whose drawings are numbered takes minutes to write
**Input:** what this prints, with no edits. It's a 90-minute film on 77 layers, which the default
limit allows, as the old writer would spell it out. Each scene lasts 2 to 6 seconds and numbers its
drawings from 1, as the studio does. Half the scenes are short cycles, and none is named.

    import random
    r = random.Random(1)
    def timed(last):
        return [i for i in range(1, last + 1) for _ in range(r.choice((1, 2, 2, 2, 3)))]
    print("xsheet 1\nframes 129600")
    for layer in range(77):
        frames = []
        while len(frames) < 129600:
            n = r.randint(48, 144)
            frames += (timed(r.randint(4, 12)) * n if r.random() < 0.5 else timed(n))[:n]
        print(f"layer l{layer}")
        for drawing in frames[:129600]: print(f"hold {drawing} 1")

**Right:** about as long as the same film takes with `{layer}_` in front of each drawing's name,
and in proportion to its size. The slow case that README.md gives needs a very long cycle, and this
has none.

**It did:** wrote the sheet, but took ten times as long, and the time grows with about the square of
the number of layers. These were timed three at a time, on four cores.

| Layers | Numbered | With `{layer}_` |
|-|-|-|
| 10 | 11 s | 6 s |
| 30 | 60 s | 18 s |
| 77 | 485 s | 49 s |

### Bug 2: a loop stops short of holds that fit it, for a track that isn't played
**Input,** with no edits:

    xsheet 1
    frames 7
    cycle idle 5 6 1
    cycle walk 1 2 3 4
    track count 1 2 3
    layer hero
      loop idle 2
      hold 1 1
      hold 2 1
      hold 3 1
      hold 4 1
      hold 1 1

**Right:** no hold that fits `walk` is left beside a loop of it, as in `loop idle 2`, `loop walk 5`.
NOTES.md says that a loop takes in the holds beside it that fit its cycle. Its one exception is for
holds that are left to a track, and no track is played here.

**It did:** `loop idle 2`, `loop walk 3`, `hold 4 1`, `hold 1 1`. The frames are right, and writing
that again gives `loop walk 5`. But if it's edited as it is, `insert 3 after 6` with a bare `carry`
freezes the walk, without warning.

### For the owner to decide
Each of these follows the written rules, but could hurt.
1. **A bare `carry` can put a locked line's mouth out of sync.** Take `hold REST 6`, then `hold H 2`
   and `hold A 2` three times, then `hold REST 4`, with `lock laugh 7 18`. Writing it once makes the
   laugh a loop of a new cycle, `mouth.1`. Then `insert 3 before 7` with `carry` starts the mouth 3
   frames early, and changes the drawing in 6 of the 12 locked frames. There's no warning, since
   the run still ends on A. Should a bare `carry` leave such a run alone, or report it?
2. **Writing a sheet once doesn't always make its walks loops,** though README.md says under
   "Carrying" that it does. The holds 1 to 8 and then 1 to 6 stay holds, since they don't go round
   twice. So does the 4 of a walk 1 2 3 4 beside `track count 1 2 3`. A bare `carry` then passes
   over the layer, and the walk freezes without warning. Naming the layer gets a refusal instead.
3. **`length` can end the sheet in the middle of a `play` that has no lock,** as a cut can. But the
   director didn't choose that frame, and is told only how many frames were dropped.
4. **A sheet that's cut short between two layers is accepted.** The first 22 lines of
   examples/park.sheet give a sheet with no mouths, and exit with 0. The format has no end mark, so
   the only sign is the count of layers on standard error.

## 2027-01-07, a second look at the same code
Two more bugs, both in what the new writer finds in holds. Neither gives a wrong drawing or loses
data. The two above are still open.

**What I tried,** all on the built program, and where the review above didn't look:
- 20,000 random sheets, mostly spelled out, against NOTES.md's rules for finding cycles and tracks.
  All kept their frames and locks. None had a new cycle that was unused, a new track that was played
  under twice, or a pattern defined again. About 24 left a repeat or a track as holds. I read eight
  of those: four were as below, and four had just two rounds, with an end drawing held longer.
- Latin-1 and UTF-16 files, no-break spaces, the C locale, a hostile `PYTHONPATH`, closed streams,
  inputs on standard input, `--out` as a hard link to an input, and mistyped options.
- Nine large sheets, with up to 4,000 tracks, 10,000 layers, cycles of 8,300 frames, and 64-byte
  names at the limit on cells. That last took 38 s, and the others 12 s or less.

Below, "the holds A B" stands for `hold A 1`, `hold B 1`. Each input begins with `xsheet 1` and its
count of frames, and has no edits unless it says so.

### Bug 1: a cycle or a shared line is left as holds when its scene comes twice
**Input A:** `cycle walk W1 W2 W3 W4 W5 W6 W7 W8`, and a layer `hero` that shows this scene twice,
for 44 frames: the holds W1 to W8, W1 to W8 again, and R1 R2 R3 R1 R2 R3.

**Right:** a new cycle `R1 R2 R3`, and four loops. It goes round twice with the same timing, and
saves space. The program does find it if the scene comes just once.

**It did:** `loop walk 16` and six holds, twice, with no new cycle. So it does with four rounds of R
after two of a 24-drawing walk. README.md says that writing a sheet once makes such holds loops. But
on this output, `insert 3 after 19` with a bare `carry` freezes the hero without warning, and with
`carry hero` it's refused. Writing it a second time finds the cycle.

**Input B:** `cycle chew C1 C2 C3 C4`, `lock hi 9 11`, `lock again 20 22`, and a layer that shows
the holds C1 C2 C3 C4 C1 C2 C3 C4 H A I twice.

**Input C,** which names no cycle: `lock hi 1 5`, `lock again 7 11`, and a layer with the holds
M A O A M A M A O A M.

**Right:** a new track `hi.1`, played at both locks. NOTES.md says that one is made "unless other
cycles and tracks leave it fewer than two places to play", and none in the output has a locked frame.

**It did:** left both lines as holds, with no track. A second writing finds it for B, but not for C.

### Bug 2: a loop takes part of a named track that overlaps another
**Input:** `cycle walk 1 2 3 4`, `track count 2 3 4`, `track hi 3 4 5 6`, and a layer with the holds
4 1 2 3 4 5 6.

**Right:** `loop walk 3 from 4`, `play hi`, as it gives without `track count`. NOTES.md says that
holds that show a named track are left to it, unless a loop "takes them all and more".

**It did:** `loop walk 5 from 4`, `hold 5 1`, `hold 6 1`. Neither track is played, and half of `hi`
is now tied to the walk. It's the same with `lock line 4 7`, or when it's written again.

### For the owner to decide
Each of these follows the written rules, but could hurt.
1. **A bare `carry` can give a layer drawings that it never had.** A hero has the holds 1 to 8 twice,
   and a door has `hold 1 5`, `hold 2 1`, `hold 3 10`. Writing that once makes the door's opening
   `loop hero.1 3`. Then `insert 8 after 6` with `carry` has the door show drawings 4 to 8 and open
   twice, with no warning. README.md warns of chance matches, but not of this, and its advice to name
   the walk wouldn't help. Should holds need a whole round to join another layer's cycle?
2. **A scene that comes twice can become one cycle, so `carry` repeats the scene and not the walk.**
   Take the holds W1 to W4 three times and then TRIP FALL UP, all twice. That's written as one loop.
   Then `insert 15 after 4` with `carry hero`, in mid-walk, makes the hero fall a third time, with
   no warning.
3. **A track that matches by chance beats the one that fills a lock,** if it begins sooner. With
   `track ma REST M A` and `track mat M A T O`, the locked holds M A T O after a REST come out as
   `play ma` and two holds. Should a lock's edges settle that?
4. **Memory can be well over README.md's estimate.** On 10 layers of 129,600 frames, a `loop` line
   for every frame took 690 MB against 380. With 56-byte drawing names, where the estimate is 855 MB,
   an emoji in the layers' names took it from 970 MB to 1,310.
