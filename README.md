# xsheet

Writes compact exposure sheets, which say what drawing each layer of a cartoon shows in each frame.
It applies a director's cuts and insertions, carrying walks on through them if asked, and can bring
the sheet to an exact running time. It keeps the animator's own loops and plays, and finds cycles
and shared mouth tracks in the holds. Before it outputs anything, it has the old Python writer write
the sheet too, and reads both versions back through the old reader (legacy/oldsheet.py).

Building it takes Python 3.11 and a C compiler. Keep the folder xsheet.foreign beside the program.

    stet build -o tmp/xsheet
    tmp/xsheet examples/park.sheet --edits examples/park.edits --out tmp/park.sheet

The comparison goes to standard error:

    old writer: 215 lines, 2,903 bytes
    new writer: 23 lines, 364 bytes
    both read back as intended: 52 frames on 4 layers

Without `--out`, the sheet is printed. `--frame-by-frame` outputs the old writer's version. No
option can be given twice, so a run takes one edit list.

Sheets are spelled out in memory, at about 300 bytes for each *cell*, which is one frame of one
layer, and 7 more for each byte of its drawing's name. A sheet or an edit that would make more than
10,000,000 cells is refused, and `--max-cells N` changes that limit. A cycle takes up to 1 KB for
each of its frames.

| Exit code | Why |
|-|-|
| 1 | An edit is refused, or the edits would make the sheet too big |
| 2 | A bad option, sheet or edit list, or a sheet that's too big |
| 3 | The output couldn't be written |
| 4 | A version didn't read back |
| 101 | Python ran out of memory, or the program has a bug |
| 102 | The rest of the program ran out of memory |

## Sheets
Frames are counted from 1, a range includes both ends, and numbers have up to nine digits. A name is
any word without `*`, `#` or ASCII control characters. Indentation is optional. Lines end with LF or
CR LF, and a file that parts two lines in another way, as with a bare CR, is refused.

    xsheet 1
    frames 24                     # Every layer has to be this long.
    cycle walk W1*2 W2*2 W3*2     # W1*2 shows W1 for two frames.
    track hello H*2 E*3 L O*4     # A mouth track, which any layer can play.
    lock greeting 15 24           # Dialogue that an edit mustn't split.
    layer hero
      hold STAND 4
      loop walk 11                # 11 frames of the cycle, from its first.
      loop walk 9 from 4          # 9 more, from its fourth.
    layer mouth
      hold REST 14
      play hello

## Edits
Numbers, names and line ends are as in a sheet. Every cut and insertion uses the frame numbers of
the sheet as it was given, whatever the others do.

    cut 5 7
    insert 2 before 1             # Every layer holds what it shows in frame 1.
    insert 6 after 12
      show hero HOP1*2 HOP2       # This layer goes round these drawings instead.
      loop dog trot from 3        # This one loops a cycle, as in a sheet. `from` is optional.
      carry                       # Any other that's in a loop goes on round it.
    cut 30 36
      carry hero flag             # These take their cycles up where they left off.

Cuts may touch but not overlap. An insertion can't name a frame that's cut, so to replace frames,
insert beside one that's kept. An edit that would split a locked line is refused. A cut may take the
whole line, which is then named on standard error.

A `show` line takes drawings. A cycle's or a track's name there is refused, unless that layer shows
a drawing of that name somewhere in the input. A `loop` line takes a cycle. Under one edit, a layer
can only be named once, and there can only be one bare `carry`.

## Running time
One `length` line brings the sheet to just that many frames, which is 1 or more. It takes effect
after all the other edits, wherever it stands in the list, so it counts the new frames.

    cut 4 8
    insert 12 after 60
    length 15840

A longer sheet loses its last frames, whether they were inserted or not. In a shorter one, every
layer holds its last drawing, and the added frames count as holds. If the length changed, standard
error ends with a line like one of these:

    dropped 4 frames from the end
    added 1 frame at the end

Like a cut, `length` can drop a locked line whole, and is refused if it would split one. It's also
refused if there's no frame left to hold. No `show`, `loop` or `carry` line can go under it, and
`--max-cells` applies both before and after it.

## Carrying
An insertion freezes a walk, and most cuts make it jump, unless the edit carries it. A *run* is the
frames that a layer shows by one `loop` of the input, or by loops of one cycle that are side by side
and in step.

- **Under an insertion,** the frame that it names has to be in a run. The new frames go on round the
  cycle, following that frame for `after`, and starting where it would have been for `before`. The
  rest of the run follows on from them.
- **Under a cut,** the kept frames on either side have to be in runs of the same cycle, whether one
  run or two. The later side takes the cycle up where the earlier left off, and the rest of its run
  follows on. Cuts that touch count as one, which carries a layer if any of them does.
- **`carry` alone** carries every layer that can be carried there and isn't named under that edit.
  But it passes over a layer whose run lies wholly inside one lock, so that the line stays in sync.
  Under a cut, that goes for the run on either side.
- **A layer that's named** is carried even inside a lock, and is refused if it can't be carried.

Edits take effect in frame order, so each finds a run wherever earlier carrying has brought it. A
run that reaches outside a lock is carried through the locked frames too, but an edit still can't
split a lock.

Holds aren't a run, even if they spell out a walk. Write such a sheet once without edits, check that
the walk has become a loop, and then edit that. A walk with no name only becomes one if it goes
round twice with the same timing, and naming it saves space.

Check where a carried walk stops. Standard error names each run that now ends on another drawing
than its last kept frame had, unless it's carried on into a second run, or `length` drops the
frame where it ends. The frame is the new one.

    hero now ends walk at frame 40 on W3, not W1

Carrying can't tell a cycle from an action that happens once. If a door's holds 1 2 3 match the
hero's cycle by chance, they're written as a loop of it. Carrying that gives the door the rest of
the hero's drawings, and can open it twice. So just before the last poses, standard error names each
carried run that's no longer than one round of its cycle, whether or not its layer was named, and
whatever `length` drops. Under a cut between two runs, only the later counts. The frames are those
of the sheet as it was given.

    door was carried, but never repeats hero.1 in frames 5 to 7

## Loops and plays
A `loop` stays a loop of its cycle, in however many pieces the edits leave. A `play` stays a play of
its track, unless an edit splits it. Carried frames, and those of an insertion's `loop` line, are
written in a loop of that very cycle. All other frames count as holds, and are matched to cycles and
tracks by their drawings alone.

So holds can match a cycle, or a track of three drawings or more, by chance, above all if drawings
are numbered. With `track count 1 2 3`, a walk 1 2 3 4 that's spelled out in holds comes out as
`play count` and a hold, round after round. The frames are right, but they'd change with that track.
To avoid that, name the walk and write it as a `loop`.

## What's proved
The proofs start from the options as they were read, and from the frames, locks, loops and plays
that the old reader finds in the input. They stop at the text that's handed over to be printed or
saved. They don't cover what standard error says, and don't rule out a crash.

- **The edit list.** The edits are just what its words ask for, with frames counted from 1 and both
  ends of a cut included. No line is passed over, and a `show`, `loop` or `carry` belongs to the
  edit above it. A list is rejected if it has a second `length` line, or one of those under a
  `length`. A list of well-formed cuts and insertions is always read, with or without a `length`.
  Only tested: that well-formed `show`, `loop` and `carry` lines are accepted, and rejecting a layer
  that's named twice, a second bare `carry`, and a file with other line ends.
- **Cuts and insertions, in any order.** Afterward every layer has the same length, each frame that
  wasn't cut is in the right place, and each inserted frame has the intended drawing. A kept frame
  has its old drawing, unless its run is carried, and then the one that the rules of carrying give.
- **Running time.** With `length N`, a sheet that's output has exactly N frames on every layer. Each
  frame that's kept has the drawing that the other edits gave it, and each added frame holds the
  last. `length` is refused just if it would split a locked line, has no frame to hold, or would
  make the sheet too big.
- **Locked lines.** An edit or a `length` that would split one is refused. Each is either taken out
  whole, or kept in one piece and still locked. A run that lies wholly inside one lock keeps its
  drawings, unless a `carry` names its layer. A run that reaches outside the lock may not.
- **Carrying.** At an edit that carries it, a layer never skips or repeats a frame of its cycle, and
  two such edits at one place follow on from each other. An edit there that doesn't carry the layer
  can still make it jump or freeze. Carrying changes no drawing outside the runs that it carries and
  the insertions at their frames, and moves no frame or lock.
- **Other refusals.** A `show` line is refused if it names a cycle or a track, and its layer has no
  drawing of that name. So is a `loop` line that doesn't name a cycle and a frame of it, and a
  `carry` that names a layer where it can't be carried. Edits are otherwise refused only for cuts
  that overlap, for naming a cut frame or a missing frame or layer, or for making the sheet too long
  or too big.
- **The new writer's choices.** The holds, loops and plays that it chooses for a layer show exactly
  its drawings, and every named cycle and track is kept. Turning those choices into text isn't
  proved. The check below covers part of that, and the rest is only tested.
- **The animator's loops and plays.** The new writer keeps each frame of a loop in the same cycle,
  unless it's cut or dropped. The frame has its old place in the cycle, or is as far ahead as its
  run was carried. A play that's left whole stays a play of its track. Inserted frames that are
  carried, or that a `loop` line fills, are in a loop of their cycle too. Only tested: writing loops
  that are in step as one line, and that what's left of a split play counts as holds.
- **Finding a named cycle in holds.** Holds that follow the cycle through three drawings in a row
  aren't all left as holds, and a loop goes on for as long as its cycle fits. Neither is promised
  across the start of one of the animator's loops or plays. Nor is it across the start of frames
  that match a named track, even if that track isn't played there. Only tested: that a loop
  also takes in the holds before it, finding named tracks in holds, passing over short ones,
  breaking ties, and finding new cycles and tracks.
- **The command.** What's output is the sheet that the command line names, with its edits, in the
  version that was asked for. A refused edit outputs nothing and exits with 1. Once its options are
  accepted, a run exits with 0 just when it has output the sheet. That a good sheet gets that far is
  only tested.

**Checked on every run:** both writers' texts read back, through the old reader, with the intended
frames and locks. The new writer's also has every named cycle and track, and the animator's loops
and plays. It's proved that no sheet is printed or saved without that check. That the check passes
is only tested.

**Only tested:**
- All of standard error: why an edit is refused, which locked lines were taken out, the carried runs
  that never repeat, the last poses, and how many frames `length` dropped or added.
- The limit on an input sheet's cells, and that "too big" above means more than `--max-cells`.
- The Python code, and that sheets and edit lists agree on numbers and names.
- How short the result is, and saving the file whole and never over an input.
- Exit codes 2, 3 and 4. Codes 101 and 102 were only tried by hand.

## Speed
test/feature_film.py edits a 90-minute film on 10 layers, which takes the program and its Python
about 8 seconds and 360 MB. test/many_edits.py edits every frame of one, and test/many_links.py does
that to loops and plays. Every line that's written is read back, so a film whose edits cut each loop
into single frames takes about twice as long as one whose loops stay whole. A film with `carry`
under every edit, as in test/carried_film.py, takes about as long as one without.
test/running_time.sh pads and trims one with `length`, which adds no time to speak of.

A film whose scenes all number their drawings from 1 takes about as long as one whose layers share
no names, as test/numbered_film.py checks. At 90 minutes on 77 layers, that's about 40 seconds. But
places in cycles that are alike for over 32 drawings in a row are still tried one by one.
