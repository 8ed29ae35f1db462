# Notes

## Open questions
There are none.

## Rules that always hold
1. Every frame reads back, through the old reader, with exactly the intended drawing on every layer.
   Nothing is written unless both writers' versions do, and the new writer's also has every named
   cycle and track, and the loops and plays of rule 5.
2. All layers have the same length, which with `length N` is exactly N frames.
3. A frame that isn't cut or dropped keeps its drawings, so a walk cycle resumes at the right
   drawing. The one exception is a run that's carried, which never skips or repeats a frame of its
   cycle at an edit that carries it. Carrying changes no drawing outside such runs and the
   insertions at their frames, and moves no frame or lock.
4. Locked dialogue stays whole and in sync. An edit or a `length` that would split it is refused,
   and a lock stays on the frames that it locked. A run that lies wholly inside a lock keeps its
   drawings, unless a `carry` names its layer.
5. A frame that an animator put in a loop, or in a play that no edit splits, never comes out of the
   new writer under another name or as a hold. A loop's frame keeps its place in the cycle, unless
   its run has been carried. Carried frames, and those of an insertion's `loop` line, are written in
   a loop of that very cycle too.

## Other rules
### Edits
- A lock covers its frames on every layer. An edit may come right up to it. Two cuts that each take
  part of a line are refused, even if they take all of it between them.
- One refused edit refuses the whole list, even if `length` would drop its frames.
- Between two frames, insertions `after` the first come ahead of those `before` the second, and
  otherwise keep the list's order.
- A `show` line's drawings can't take more frames than are inserted.
- Every frame may be cut, which leaves a sheet of 0 frames.
- Runs are those of the sheet as it was given. Two that a cut brings into step are still two, and a
  `loop` line's frames are in none.
- A layer that holds still in a run shows the cycle's last drawing so far for `after`, and its next
  for `before`. The cycle waits through any insertion that doesn't carry it, even one that loops the
  same cycle.

### Standard error
- A `show`, `loop` or `carry` line that's refused is named by its own number.
- If `length` would split a locked line, the message gives that line's new frames.
- Remarks only come once the sheet has been output. The locked lines that were taken out are first,
  then the runs that never repeat, and then the last poses. Runs and poses go by layer and then by
  frame.
- A carried run that never repeats is reported once, however many edits carry it and even if they
  change no drawing.
- A carried run's last pose may be in an inserted frame, if that's carried. Drawings are compared by
  name, so a run that ends elsewhere in its cycle on the same drawing isn't reported.
- The count of frames that `length` dropped or added has no commas, as in an edit list.

### Writing
- The new writer keeps even an unused cycle or track, and the old writer keeps none. Neither keeps
  comments, and `--out` can't be one of the inputs.
- Loops of one cycle that are side by side and in step are one line.
- Holds only become a play, or a loop of their own, if it shows at least three drawings in a row.
  A track is only played whole.
- A loop takes in the holds beside it that fit its cycle. Where two loops meet, the first goes on
  for as long as it fits.
- Holds that show a named track are left to the track, unless a loop of a named cycle takes them all
  and more, or wins a tie for them. Of two tracks that overlap there, this only goes for the one
  that begins sooner, or else ends later.
- A tie between cycles or tracks that would show just the same holds goes to one that the input uses
  on that layer, and otherwise to the earlier, so a track that's defined first is played. A use
  counts even if it's all cut out, but a `loop` line in the edit list doesn't.
- If a cycle wins a tie with a track, the named cycle that reaches furthest from the first of those
  holds takes them, and any that fit on either side.
- A new cycle has to save space beside the sheet's own cycles and tracks. It's named after its
  layer, as in `hero.1`, and begins with the drawing that sorts first.
- A new track is made where a layer holds the same three or more drawings for the whole of a lock as
  another layer or lock does, unless the output's other cycles and tracks leave it fewer than two
  places to play. It's named after the first such lock, as in `greeting.1`.
- A cycle or a track that isn't worth naming, such as a whole scene that comes twice, leaves no
  other in holds.
- New cycles and tracks are named ones in the next run, and the loops and plays that were found
  count as the animator's. So writing a sheet again can change a few lines.

### Size
- `--max-cells` applies to each of three totals: the layers' cells, those of the cycles and tracks
  that the input names, and each lock's frames on every layer, which only come to more than the
  first if locks overlap. New cycles and tracks count once the output is an input. The length of
  names doesn't count.
