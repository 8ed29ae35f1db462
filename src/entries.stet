// An entry is one line of a layer as it's written: a `hold`, a `loop` or a `play`.

pub type Source =
  | hold(drawing: Text)
  | pattern(index: Size, phase: Size)  // The phase is the pattern's frame that's shown first.

pub data Entry { source: Source, length: Size }
