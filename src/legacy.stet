// The studio's older Python code, which is in legacy/oldsheet.py. legacy.py answers the port.
import ./sheets { Document, Sheet }

pub data BadSheet { line: Size, message: Text }

pub port Legacy {
  read(text: Str) readonly -> Document fails BadSheet
  write(sheet: Sheet) readonly -> Text

  // A cell is one frame of a layer, a cycle or a track. This refuses a sheet whose layers have more
  // than max_cells in all, or whose cycles and tracks do, before it spells them out.
  read_limited(text: Str, max_cells: Size) readonly -> Document fails BadSheet
}
