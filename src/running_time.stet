// Brings a sheet to the length that a `length` line asks for, once the other edits have been made.
import ./length_rules { can_fit, has_kept_links, is_fitted, is_fitted_layer }
import ./refusals { Refusal }
import ./sheets { Document, Frames, Layer, Link, Notation, Pattern, Sheet }
import ./splicing { Edited }

// The line is where the edit list asks for this length.
pub data Target { line: Size, length: Frames } where length > 0

pub fn fit(edited: Edited, target: Target, max_cells: Size = Size.max_items()) -> Edited {
  claim succeeds == can_fit(edited.document.sheet, target.length, max_cells)
  claim if succeeds { is_fitted(result.document, edited.document, target.length) }
  claim if succeeds {
    result.growth_at_end == result.document.sheet.length - edited.document.sheet.length
  }

  document = edited.document
  sheet = document.sheet
  length = target.length
  check(sheet, target, max_cells)

  layers = sheet.layers.map(layer => fitted_layer(layer, length))
  locks = sheet.locks.filter(lock => lock.end <= length)
  patterns = document.patterns
  notations = document.notations.map(notation => fitted_notation(notation, patterns, length))
  Edited {
    document: Document { sheet: Sheet { length, layers, locks }, patterns, notations },
    one_offs: edited.one_offs,
    endings: edited.endings.filter(ending => ending.frame < length),
    growth_at_end: length - sheet.length,
  }
}

fn check(sheet: Sheet, target: Target, max_cells: Size) {
  claim succeeds == can_fit(sheet, target.length, max_cells)

  if sheet.length == 0 { fail Refusal.nothing_to_hold(target.line) }
  for lock in sheet.locks {
    if lock.start < target.length < lock.end { fail Refusal.ends_in_dialogue(target.line, lock) }
  }

  if i128(target.length) * sheet.layers.size > max_cells { fail Refusal.too_big(max_cells) }
}

fn fitted_layer(layer: Layer, length: Frames) -> Layer {
  require layer.drawings.size > 0
  claim is_fitted_layer(result, layer, length)

  var drawings = copy layer.drawings.first_items(length)
  drawings.grow_to(length, layer.drawings[layer.drawings.size - 1])
  Layer { name: layer.name, drawings }
}

// Added frames get no link, so they count as holds.
fn fitted_notation(notation: Notation, patterns: [Pattern], length: Frames) -> Notation {
  claim has_kept_links(result, notation, patterns, length)

  links = notation.links.filter_map(link => kept_part(link, patterns, length))
  Notation { links, used: notation.used }
}

// A loop stays linked however little is left of it, but a play only if it's whole.
fn kept_part(link: Link, patterns: [Pattern], length: Frames) -> Link? {
  if link.end <= length { return link }
  if length <= link.start or patterns[link.pattern].kind == :track { return none }
  Link { ..link, end: length }
}
