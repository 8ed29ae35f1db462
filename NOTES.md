# Notes

## Open questions
- After `loop idle 2`, the holds 1 2 3 4 1 only become `loop walk 5` because `walk` wins the tie
  with `track count 1 2 3`. If the track is defined first, it's played, and 4 1 stay holds. Should
  the walk win there too? The ticket only covers a track that isn't played.

## Rules that always hold
1. Every frame reads back, through the old reader, with exactly the intended drawing on every layer.
2. All layers have the same length.
3. A frame that isn't cut keeps its drawings, so a walk cycle resumes at the right drawing. Only
   carrying changes that, as rules 7 and 8 say.
4. An edit that splits locked dialogue is refused, and a lock stays on the frames that it locked.
   That goes for `length` too.
5. Nothing is written unless both writers' versions read back as the intended sheet, and the new
   writer's with every named cycle and track, and the frames of rule 6.
6. A frame that an animator put in a loop, or in a play that no edit splits, never comes out of the
   new writer under another name or as a hold. A loop's frame keeps its place in the cycle, unless
   its run has been carried. Carried frames, and those of an insertion's `loop` line, are written in
   a loop of that very cycle too.
7. At an edit that carries it, a layer never skips or repeats a frame of its cycle.
8. Carrying changes no drawing outside the runs that it carries and the insertions at their frames,
   and moves no frame or lock.
9. With `length N`, a sheet that's output has exactly N frames on every layer.
10. `length` changes no drawing in a frame that it keeps.
11. A run that lies wholly inside a lock keeps its drawings, unless a `carry` names its layer.

## Other rules
- A cut that doesn't carry a run is a splice: it skips that many frames of the cycle, from wherever
  earlier carrying has brought it. So the walk jumps unless the cut is a whole number of its cycles.
- A cut or `length` may take a whole locked line, which is then named on standard error.
- In an insertion, each layer holds still unless it's carried, or a `show` or `loop` line fills it.
  In a run, it holds the cycle's last drawing so far for `after`, and its next for `before`. The
  cycle waits through any insertion that doesn't carry it, even one that loops the same cycle.
- Runs are those of the sheet as it was given. Two that a cut brings into step are still two, and a
  `loop` line's frames are in none.
- Cuts that touch count as one only for carrying. Each of them may name the same layer, or have its
  own bare `carry`. A cut that takes the first or the last frame can carry nothing.
- A bare `carry` still carries a run that it takes two locks to cover. It passes over one that's
  inside a single lock even if another edit names the layer, unless that's a cut that touches its
  own.
- A carried run's last pose is reported once the sheet has been output, by layer and then by frame.
  Its last frame may be an inserted one, if that's carried. Drawings are compared by name, so a run
  that ends elsewhere in its cycle on the same drawing isn't reported.
- A carried run that never repeats is reported once, however many edits carry it and even if they
  change no drawing. Those lines go by layer and then by frame, after any about locked lines.
- A `show`, `loop` or `carry` line that's refused is named by its own number.
- `length` drops frames as a cut does: what's left of a loop stays a loop, and a play that it ends
  partway is split. If it would split a locked line, the message gives that line's new frames.
- The other edits have to be allowed by themselves, even in frames that `length` drops.
- The line about frames that were dropped or added is the last on standard error. Its count has no
  commas, as in an edit list.
- A lock covers its frames on every layer. An edit may come right up to it. Two cuts that each take
  part of a line are refused, even if they take all of it between them.
- One refused edit refuses the whole list.
- Cuts may touch but not overlap. An insertion can't name a frame that's cut, so to replace frames,
  insert beside one that's kept.
- Between two frames, insertions `after` the first come ahead of those `before` the second, and
  otherwise keep the list's order.
- A `show` line's drawings can't take more frames than are inserted.
- A `show` line is refused if one of its drawings has the name of a cycle or track, unless that
  layer shows a drawing of that name somewhere in the input, even in frames that are cut. The
  message names the `show` line and the word.
- Every frame may be cut, which leaves a sheet of 0 frames.
- The new writer keeps every named cycle and track, even an unused one. The old writer keeps none.
  Neither keeps comments, and `--out` can't be one of the inputs.
- Loops of one cycle that are side by side and in step are one line.
- All frames but those of rule 6 count as holds: the input's own, other inserted frames, those that
  `length` adds, and what's left of a play that an edit splits. Cycles and tracks are only found in
  holds, by their drawings.
- A loop takes in the holds beside it that fit its cycle. Where two loops meet, the first goes on
  for as long as it fits. Holds that show a named track are left to the track, unless a loop of a
  named cycle takes them all and more, or wins a tie for them. After such a tie, the named cycle
  that reaches furthest from the first of those holds takes them, and any that fit on either side.
- Of two cycles or tracks that would show just the same holds, one that the input uses on that
  layer wins, even if it's all cut out, and otherwise the earlier. A `loop` line in the edit list
  doesn't count as such a use.
- Holds only become a play, or a loop of their own, if it shows at least three drawings in a row.
  A track is only played whole.
- A new cycle has to go round twice with the same timing, and save space beside the sheet's own
  cycles and tracks. It's named after its layer, as in `hero.1`, and begins with the drawing that
  sorts first.
- A new track is made where a layer holds the same three or more drawings for the whole of a lock as
  another layer or lock does, unless the output's other cycles and tracks leave it fewer than two
  places to play. It's named after the first such lock, as in `greeting.1`.
- A cycle or a track that isn't worth naming, such as a whole scene that comes twice, leaves no
  other in holds.
- New cycles and tracks are named ones in the next run, and the loops and plays that were found
  count as the animator's. So writing a sheet again can change a few lines.
- `--max-cells` applies to each of three totals: the layers' cells, in the input, after the cuts and
  insertions, and after `length`; those of the cycles and tracks that the input names; and each
  lock's frames on every layer, which only come to more than the first if locks overlap. New cycles
  and tracks count once the output is an input. The length of names doesn't count.
