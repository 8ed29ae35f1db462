// Short ways for tests to build sheets.
import ./sheets { Document, Kind, Layer, Notation, Pattern, Sheet }

// Takes a word for each frame, as in "A A B".
pub fn drawings(words: Str) -> List<Text> { words.words().map(word => "{word}") }

pub fn layer(name: Str, words: Str) -> Layer { Layer { name, drawings: drawings(words) } }

pub fn pattern(kind: Kind, name: Str, words: Str) -> Pattern {
  Pattern { kind, name, drawings: drawings(words) }
}

// A sheet with one layer, named hero, and no locks.
pub fn solo(words: Str) -> Sheet {
  hero = layer("hero", words)
  Sheet { length: hero.drawings.size, layers: [hero], locks: [] }
}

// A document with no `loop` and no `play`.
pub fn all_holds(take sheet: Sheet, take patterns: List<Pattern> = []) -> Document {
  notations = List.filled(sheet.layers.size, Notation {})
  Document { sheet, patterns, notations }
}
