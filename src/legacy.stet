// The studio's older Python code, which is in legacy/oldsheet.py. legacy.py answers the port.
import ./sheets { Document, Sheet }

pub data BadSheet { line: Size, message: Text }

pub port Legacy {
  read(text: Str) readonly -> Document fails BadSheet
  write(sheet: Sheet) readonly -> Text
}
