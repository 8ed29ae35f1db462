# Notes

## Open questions
- **What if a `show` line names a cycle?** Its words are always drawings, so `show hero walk` holds
  a drawing named `walk`, without warning. It could be refused, or loop.
- **Does a drawing's name mean the same on every layer?** The program takes it so, and matches
  layers to cycles and tracks by their drawings alone. The frames are always right, but a chance
  match can tie a layer to the wrong name, which matters if someone later changes that track by
  hand. The alternative is to keep to the `play` and `loop` lines of the input.
  - With `track oh 1 2`, a walk 1 2 3 4 that has no name isn't found. Each round becomes `play oh`
    and two holds. Naming the walk avoids that.
  - With `cycle chatter A B C D` above `track hi A B C`, a `play hi` becomes `loop chatter 3`.
  - A new track is a named one in the next run, so writing a sheet again can add a few lines.

## Rules that always hold
1. Every frame reads back, through the old reader, with exactly the intended drawing on every layer.
2. All layers have the same length.
3. A frame that isn't cut keeps its drawings, so a walk cycle resumes at the right drawing.
4. An edit that splits locked dialogue is refused, and a lock stays on the frames that it locked.
5. Nothing is written unless both writers' versions read back as the intended sheet, and the new
   writer's with every named cycle and track.

## Other rules
- A cut is a splice: each frame that's left keeps its drawing. So a walk stays in step with the
  other layers, and jumps unless the cut is a whole number of its cycles.
- A cut may take a whole locked line, which is then named on standard error.
- In an insertion, each layer holds still unless a `show` line gives it drawings.
- A lock covers its frames on every layer. An edit may come right up to it. Two cuts that each take
  part of a line are refused, even if they take all of it between them.
- One refused edit refuses the whole list.
- Cuts may touch but not overlap. An insertion can't name a frame that's cut, so to replace frames,
  insert beside one that's kept.
- Between two frames, insertions `after` the first come ahead of those `before` the second, and
  otherwise keep the list's order.
- A `show` line's drawings can't take more frames than are inserted.
- Every frame may be cut, which leaves a sheet of 0 frames.
- The new writer keeps every named cycle and track, even an unused one. The old writer keeps none.
  Neither keeps comments, and `--out` can't be one of the inputs.
- Layers are matched to cycles and tracks by their drawings, and not by how the input was written.
  Of two that would show just the same frames, the earlier is used.
- A track is only played whole, and only if it changes drawing. What's left of an unlocked line that
  an edit splits is no longer shared. A loop has to show at least three drawings in a row.
- A new cycle has to go round twice with the same timing, and save space beside the sheet's own
  cycles and tracks. It's named after its layer, as in `hero.1`, and begins with the drawing that
  sorts first.
- A new track is made where a layer shows the same three or more drawings for the whole of a lock as
  another layer or lock does, unless other cycles and tracks leave it fewer than two places to play.
  It's named after the first such lock, as in `greeting.1`.
- `--max-cells` applies to each of three totals: the layers' cells, both before and after the edits;
  those of the cycles and tracks that the input names; and each lock's frames on every layer, which
  only come to more than the first if locks overlap. New cycles and tracks count once the output is
  an input. The length of names doesn't count.
