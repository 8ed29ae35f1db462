// The new writer. It writes the format that legacy/oldsheet.py reads.
import ./discovery
import ./entries { Entry }
import ./exposures
import ./sheets { Document, Pattern }

pub fn write(document: Document) -> Text {
  sheet = document.sheet
  layout = discovery.layout(document)

  var text = "xsheet 1\nframes {sheet.length}\n"
  for pattern in layout.patterns { text.add("{definition(pattern)}\n") }
  for lock in sheet.locks { text.add("lock {lock.name} {lock.start + 1} {lock.end}\n") }
  for at, layer in sheet.layers {
    text.add("layer {layer.name}\n")
    for entry in layout.layers[at] { text.add("  {entry_line(entry, layout.patterns)}\n") }
  }

  text
}

fn definition(pattern: Pattern) -> Text {
  words = exposures.list(pattern.drawings).map(part => {
    if part.length() == 1 { "{part.drawing}" } else { "{part.drawing}*{part.length()}" }
  })

  "{pattern.kind.name} {pattern.name} {words.join(" ")}"
}

fn entry_line(entry: Entry, patterns: [Pattern]) -> Text {
  match entry.source {
    :hold(drawing) => "hold {drawing} {entry.length}"
    :pattern(index, phase) => {
      name = patterns[index].name
      match patterns[index].kind {
        :track => "play {name}"
        :cycle if phase == 0 => "loop {name} {entry.length}"
        :cycle => "loop {name} {entry.length} from {phase + 1}"
      }
    }
  }
}
