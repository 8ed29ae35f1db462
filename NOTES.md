# Notes

## Open questions
- **Which drawing is "right" after a cut?** The program treats a cut like a splice in film: each
  frame that's left keeps its drawing, so a walk stays in step with the other layers. The walk
  jumps unless the cut is a whole number of its cycles. The other reading, where the walk carries
  on from the drawing before the cut, would redraw frames that the director didn't touch.
- **May a cut remove a whole locked line?** SPEC.md only refuses an edit that splits one, so it
  may. The program names each line that it removes.
- **What does an inserted frame show?** SPEC.md doesn't say. Each layer holds still, unless the
  director gives it drawings.

## Rules that always hold
1. Every frame reads back, through the old reader, with exactly the intended drawing on every layer.
2. All layers have the same length.
3. A frame that isn't cut keeps its drawings, so a walk cycle resumes at the right drawing.
4. An edit that splits locked dialogue is refused, and a lock stays on the frames that it locked.
5. Nothing is written unless both writers' versions read back as the intended sheet.
