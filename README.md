# xsheet

xsheet is a command that edits a cartoon's exposure sheet and writes it compactly. An exposure sheet
says which drawing each layer of the picture shows in each frame.

You give it a sheet and, if you like, a director's list of cuts and insertions. It applies them to
every layer, and refuses any that would split a locked line of dialogue. It keeps the animator's own
walk cycles and mouth tracks, and finds others where the drawings are spelled out. Before it outputs
anything, it checks the result against the studio's older Python reader and writer, which are in
legacy/oldsheet.py.

## An example
The sheet examples/park.sheet has 48 frames on four layers. A hero walks and waves, and two mouths
speak the same line.

    xsheet 1
    frames 48

    track hello H*2 E*3 L*2 O*5
    lock greeting 25 36

    layer park
      hold PARK 48
    layer hero
      hold STAND 4
      # Nobody has named this walk.
      hold W1 2
      hold W2 2
      hold W3 2
      hold W1 2
      hold W2 2
      hold W3 2
      hold W1 2
      hold W2 2
      hold W3 2
      hold W1 2
      hold WAVE 24
    layer hero_mouth
      hold REST 24
      play hello
      hold REST 12
    layer twin_mouth
      hold REST 24
      play hello
      hold REST 12

The edit list examples/park.edits takes two frames out of the walk, and adds a bow.

    # Get to the greeting sooner, and pause after it.
    cut 18 19
    insert 6 after 40
      show hero BOW1*2 BOW2*4

Build the program and run it from the top of the project. Building takes Stet, Python 3.11 and a C
compiler. If you move the program, keep the folder xsheet.foreign beside it.

    stet build -o tmp/xsheet
    tmp/xsheet examples/park.sheet --edits examples/park.edits

It prints the new sheet. The walk has become the cycle `hero.1`, which resumes at the right drawing
after the cut, and the lock has moved with its line.

    xsheet 1
    frames 52
    track hello H*2 E*3 L*2 O*5
    cycle hero.1 W1*2 W2*2 W3*2
    lock greeting 23 34
    layer park
      hold PARK 52
    layer hero
      hold STAND 4
      loop hero.1 13
      loop hero.1 5 from 4
      hold WAVE 16
      hold BOW1 2
      hold BOW2 4
      hold WAVE 8
    layer hero_mouth
      hold REST 22
      play hello
      hold REST 18
    layer twin_mouth
      hold REST 22
      play hello
      hold REST 18

Standard error compares this with the old writer's version, which has a line for every frame.

    old writer: 215 lines, 2,903 bytes
    new writer: 23 lines, 364 bytes
    both read back as intended: 52 frames on 4 layers

## Sheets
A sheet gives its length, names any cycles, tracks and locks, and then lists each layer's frames in
order. A `hold` shows one drawing, a `loop` goes round a cycle, and a `play` shows a track once.

    xsheet 1
    frames 24                     # Every layer has to be this long.
    cycle walk W1*2 W2*2 W3*2     # W1*2 shows W1 for two frames.
    track hello H*2 E*3 L O*4     # A mouth track, which any layer can play.
    lock greeting 15 24           # Dialogue that an edit mustn't split.
    layer hero
      hold STAND 4
      loop walk 11                # 11 frames of the cycle, from its first.
      loop walk 9 from 4          # 9 more, from its fourth.
    layer mouth
      hold REST 14
      play hello

Frames are counted from 1, a range includes both ends, and numbers have up to nine digits. A name is
any word without `*`, `#` or ASCII control characters. Indentation is optional. Lines end with LF or
CR LF, and a file that parts two lines in another way, as with a bare CR, is refused.

The format has no end mark, so a sheet that's cut short between two layers is accepted. The only
sign is the count of layers on standard error.

## Edits
An edit list has a line for each cut or insertion, and the lines under one say what layers do there.
Every edit uses the frame numbers of the sheet as it was given, whatever the others do. Numbers,
names and line ends are as in a sheet.

    cut 5 7
    insert 2 before 1             # Every layer holds what it shows in frame 1.
    insert 6 after 12
      show hero HOP1*2 HOP2       # This layer goes round these drawings instead.
      loop dog trot from 3        # This one loops a cycle, as in a sheet. `from` is optional.
      carry                       # Any other that's in a loop goes on round it.
    cut 30 36
      carry hero flag             # These take their cycles up where they left off.

Cuts may touch but not overlap. An insertion can't name a frame that's cut, so to replace frames,
insert beside one that's kept. An edit that would split a locked line is refused. A cut may take the
whole line, which is then named on standard error.

A `show` line takes drawings. A cycle's or a track's name there is refused, unless that layer shows
a drawing of that name somewhere in the input. A `loop` line takes a cycle. Under one edit, a layer
can only be named once, and there can only be one bare `carry`.

## Running time
One `length` line brings the sheet to just that many frames, which is 1 or more. It takes effect
after all the other edits, wherever it stands in the list, so it counts the new frames.

    cut 4 8
    insert 12 after 60
    length 15840

A longer sheet loses its last frames, whether they were inserted or not. In a shorter one, every
layer holds its last drawing, and the added frames count as holds. If the length changed, standard
error ends with a line like one of these:

    dropped 4 frames from the end
    added 1 frame at the end

Like a cut, `length` can drop a locked line whole, and is refused if it would split one. It's also
refused if there's no frame left to hold. No `show`, `loop` or `carry` line can go under it, and
`--max-cells` applies both before and after it.

## Carrying
An insertion freezes a walk, and a cut makes it jump unless it takes whole rounds of the cycle. A
`carry` line under the edit keeps the walk going. It works on a *run*, which is the frames that a
layer shows by one `loop` of the input, or by loops of one cycle that are side by side and in step.

- **Under an insertion,** the frame that it names has to be in a run. The new frames go on round the
  cycle, following that frame for `after`, and starting where it would have been for `before`. The
  rest of the run follows on from them.
- **Under a cut,** the kept frames on either side have to be in runs of the same cycle, whether one
  run or two. The later side takes the cycle up where the earlier left off, and the rest of its run
  follows on. Here cuts that touch count as one, which carries a layer if any of them does.
- **`carry` alone** carries every layer that can be carried there and isn't named under that edit.
  But it passes over a layer whose run lies wholly inside one lock, so that the line stays in sync.
  Under a cut, that goes for the run on either side.
- **A layer that's named** is carried even inside a lock, and is refused if it can't be carried.

Edits take effect in frame order, so each finds a run wherever earlier carrying has brought it. A
run that reaches outside a lock is carried through the locked frames too, but an edit still can't
split a lock.

Holds aren't a run, even if they spell out a walk. Write such a sheet once without edits, check that
the walk has become a loop, and then edit that. A walk with no name only becomes one if it goes
round twice with the same timing, and naming it saves space. With no named walk, a whole scene that
comes twice can become one cycle, and then `carry` repeats the scene and not the walk.

Check where a carried walk stops. Standard error names each run that now ends on another drawing
than its last kept frame had, unless it's carried on into a second run, or `length` drops the
frame where it ends. The frame is the new one.

    hero now ends walk at frame 40 on W3, not W1

Carrying can't tell a cycle from an action that happens once. If a door's holds 1 2 3 match the
hero's cycle by chance, they're written as a loop of it. Carrying that gives the door the rest of
the hero's drawings, and can open it twice. So just before the last poses, standard error names each
carried run that's no longer than one round of its cycle, whether or not its layer was named, and
whatever `length` drops. Under a cut between two runs, only the later counts. The frames are those
of the sheet as it was given.

    door was carried, but never repeats hero.1 in frames 5 to 7

## Loops and plays
A `loop` stays a loop of its cycle, in however many pieces the edits leave. A `play` stays a play of
its track, unless an edit or `length` splits it. Carried frames, and those of an insertion's `loop`
line, are written in a loop of that very cycle. All other frames count as holds. Only those are
searched for cycles and tracks, by their drawings alone.

So holds can match a cycle, or a track of three drawings or more, by chance, above all if drawings
are numbered. With `track count 1 2 3`, a walk 1 2 3 4 that's spelled out in holds comes out as
`play count` and a hold, round after round. The frames are right, but they'd change with that track.
To avoid that, name the walk and write it as a `loop`.

Two things can go wrong where named tracks overlap in holds, though the frames are still right. A
track that matches by chance beats one that fills a lock, if it begins sooner. And a loop can take
part of the later track, so that neither is played. Write a line as a `play` to keep it whole.

## Options and exit codes
    xsheet SHEET [--edits FILE] [--out FILE] [--frame-by-frame] [--max-cells N]

| Option | What it does |
|-|-|
| `-e`, `--edits FILE` | Applies an edit list |
| `-o`, `--out FILE` | Saves the sheet, in place of printing it |
| `--frame-by-frame` | Outputs the old writer's version |
| `--max-cells N` | Changes the limit on a sheet's size, which is described below |

No option can be given twice, so a run takes one edit list.

| Exit code | Why |
|-|-|
| 1 | An edit is refused, or the edits would make the sheet too big |
| 2 | A bad option, sheet or edit list, or a sheet that's too big |
| 3 | The output couldn't be written |
| 4 | A version didn't read back |
| 101 | Python ran out of memory, or the program has a bug |
| 102 | The rest of the program ran out of memory |

## Size and speed
A *cell* is one frame of one layer. A sheet or an edit that would make more than 10,000,000 cells is
refused, unless `--max-cells` allows it.

Sheets are spelled out in memory, at about 300 bytes for each cell, and 7 more for each byte of its
drawing's name. A cycle takes up to 1 KB for each of its frames. This estimate is rough, and up to
1.8 times as much has been measured.

A 90-minute film takes about 8 seconds and 360 MB on 10 layers, and about 40 seconds on 77.
Carrying, `length` and numbered drawings add little to that. A film takes about twice as long if its
edits cut every loop into single frames. It's also slower if many places in its cycles are alike for
over 32 drawings in a row, since those are tried one by one.

## What's proved
These hold for every input. The proofs start from the options as they were read and from what the
old reader finds in the sheet, and stop at the text that's handed over to be printed or saved. They
don't rule out a crash.

- **The edit list** is read as just what its words ask for, and no line is passed over. Well-formed
  cuts and insertions are always read, with or without one `length` line.
- **After cuts and insertions,** every layer has the same length, and every frame is in the right
  place with the intended drawing. Only carrying changes a kept frame's drawing.
- **With `length N`,** every layer has exactly N frames. Kept frames don't change, and added ones
  hold the last drawing.
- **A locked line** is taken out whole, or kept in one piece and still locked. A run that lies
  wholly inside one lock keeps its drawings, unless a `carry` names its layer.
- **A carried layer** never skips or repeats a frame of its cycle at an edit that carries it, though
  another edit at that place can still make it jump or freeze. Carrying changes no drawing outside
  its runs and their insertions, and moves no frame or lock.
- **A well-formed edit is refused** just if it would split a lock, overlap another cut or make the
  sheet too big, or if it names a cut frame or a missing frame, layer or cycle. So is a `show` that
  takes a cycle or a track for a drawing, a `carry` that names a layer where it can't be carried,
  and a `length` with no frame to hold.
- **The new writer** chooses holds, loops and plays that show exactly each layer's drawings. It
  keeps every named cycle and track. Loops, unsplit plays, carried frames and those of a `loop` line
  all stay in their own cycle or track, at the right place.
- **Holds that follow a named cycle** through three drawings in a row aren't all left as holds, and
  a loop goes on for as long as its cycle fits. Neither is promised across the start of one of the
  animator's loops or plays, or of frames that match a named track.
- **The command** outputs the sheet, edits and version that were asked for. A refused edit outputs
  nothing and exits with 1. With valid options, it exits with 0 just when it has output the sheet.

## What's checked on every run
Turning the writers' choices into text isn't proved. So both texts are read back through the old
reader, and must have the intended frames and locks. The new writer's must also have every named
cycle and track, and the animator's loops and plays. It's proved that no sheet is output unless it
passes this check.

## What's only tested
- A good sheet passes that check and is output, and a saved file is whole and never replaces an
  input.
- Well-formed `show`, `loop` and `carry` lines are accepted. A layer that's named twice, a second
  bare `carry` and a file with other line ends are refused.
- The writer finds new cycles and tracks, and named tracks in holds. It passes over short tracks,
  breaks ties, joins loops that are in step, lets a loop take in the holds before it, and treats a
  split play as holds. How short the result is isn't proved either.
- Standard error says the right things, and names the right edit when several are wrong.
- An input sheet is held to the limit on cells, and the limit is the one that `--max-cells` gives.
- The Python code is right, and sheets and edit lists agree on numbers and names.
- Exit codes 2, 3 and 4 are given as above. Codes 101 and 102 were only tried by hand.

To run the proofs and the tests, use `stet prove` and `stet test --scripts`.
