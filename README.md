# xsheet

Writes compact exposure sheets, which say what drawing each layer of a cartoon shows in each frame.
It applies a director's cuts and insertions, and rediscovers holds, cycles and shared mouth tracks.
Before it outputs anything, it has the old Python writer write the sheet too, and reads both
versions back through the old reader (legacy/oldsheet.py).

Building it takes Python 3.11 and a C compiler. Keep the folder xsheet.foreign beside the program.

    stet build -o tmp/xsheet
    tmp/xsheet examples/park.sheet --edits examples/park.edits --out tmp/park.sheet

The comparison goes to standard error:

    old writer: 215 lines, 2,903 bytes
    new writer: 23 lines, 364 bytes
    both read back as intended: 52 frames on 4 layers

Without `--out`, the sheet is printed. `--frame-by-frame` outputs the old writer's version.

Sheets are spelled out in memory, at up to about 250 bytes for each *cell*, which is one frame of one
layer. Long drawing names take more. A sheet or an edit that would make more than 10,000,000 cells is
refused, and `--max-cells N` changes that limit.

| Exit code | Why |
|-|-|
| 1 | An edit is refused, or the edits would make the sheet too big |
| 2 | A bad option, sheet or edit list, or a sheet that's too big |
| 3 | The output couldn't be written |
| 4 | A version didn't read back |
| 101 | Python ran out of memory, or the program has a bug |
| 102 | The rest of the program ran out of memory |

## Sheets
Frames are counted from 1, a range includes both ends, and numbers have up to nine digits. A name is
any word without `*`, `#` or ASCII control characters. Indentation is optional.

    xsheet 1
    frames 24                     # Every layer has to be this long.
    cycle walk W1*2 W2*2 W3*2     # W1*2 shows W1 for two frames.
    track hello H*2 E*3 L O*4     # A mouth track, which any layer can play.
    lock greeting 15 24           # Dialogue that an edit mustn't split.
    layer hero
      hold STAND 4
      loop walk 11                # 11 frames of the cycle, from its first.
      loop walk 9 from 4          # 9 more, from its fourth.
    layer mouth
      hold REST 14
      play hello

## Edits
Every edit uses the frame numbers of the sheet as it was given, whatever the others do.

    cut 5 7
    insert 2 before 1             # Every layer holds what it shows in frame 1.
    insert 6 after 12
      show hero HOP1*2 HOP2       # This layer goes round these drawings instead.

## What's proved
- After edits, every layer has the same length, each frame that wasn't cut has its drawing in the
  right place, and each inserted frame has the intended one. So a walk keeps its phase.
- An edit that splits a locked line is refused. Each line is either cut out whole, or kept in one
  piece and still locked.
- Edits that are in frame order are refused only for that, for overlapping, for naming a cut frame
  or a missing frame or layer, or for making the sheet longer than the format allows.
- The holds, loops and plays that are chosen for a layer show exactly its drawings.

**Checked on every run:** both writers' texts read back, through the old reader, with the intended
frames and locks. It's proved that no sheet is printed or saved without that check.

**Only tested:** the Python code, reading and sorting the edit list, passing the edited sheet to the
writers, turning the chosen lines into text, and how compact the result is. test/feature_film.py
edits a 90-minute film on 10 layers, which takes the program about 8 seconds and 200 MB.
