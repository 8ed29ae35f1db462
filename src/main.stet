// xsheet SHEET [--out FILE] [--frame-by-frame]
import cli
import io
import system
import ./compact
import ./comparison
import ./legacy { Legacy }
import ./sheets { Document }

// Writes an exposure sheet compactly, after checking it against the old writer and reader.
data Options {
  sheet: cli.File,
  out: cli.File?,        // save the sheet here, in place of printing it
  frame_by_frame: Bool,  // output the old writer's version
}

Options is cli.Cli { sheet as "SHEET", out as "-o --out FILE" }

table Trouble | exit_code: u8 {
  bad_input   | 2
  not_written | 3
  mismatch    | 4
}

data Failure { trouble: Trouble, message: Text }

fn read_text(file: cli.File) -> Text {
  io.read_text(file.path()) catch e { fail Failure { trouble: :bad_input, message: e.unquoted() } }
}

fn read_sheet(file: cli.File) -> Document {
  text = read_text(file)
  Legacy.read(text) catch e {
    fail Failure { trouble: :bad_input, message: "{file}:{e.line}: {e.message}" }
  }
}

// A rewritten sheet has lost its comments, so it mustn't replace an input.
fn refuse_to_overwrite(input: cli.File, out: cli.File) {
  is_same = io.is_same_file(input.path(), out.path()) catch e {
    fail Failure { trouble: :bad_input, message: e.unquoted() }
  }

  if is_same {
    fail Failure { trouble: :bad_input, message: "--out would overwrite {input}" }
  }
}

fn deliver(text: Str, out: cli.File?) {
  io.save_or_print(out?.path(), add => add(text)) catch e {
    fail Failure { trouble: :not_written, message: "the sheet wasn't written: {e.unquoted()}" }
  }
}

fn size_of(text: Str) -> Text {
  "{text.count("\n").with_noun("line", "lines")}, {text.size.with_noun("byte", "bytes")}"
}

// Has both writers write the document, and outputs one version if both read back as intended.
fn publish(intended: Document, options: Options) {
  sheet = intended.sheet
  old_text = Legacy.write(sheet)
  new_text = compact.write(intended)
  {
    comparison.confirm("old", old_text, sheet)
    comparison.confirm("new", new_text, sheet)
  } catch e {
    message = "the {e.writer} writer's version doesn't read back as intended: {e.difference}"
    fail Failure { trouble: :mismatch, message }
  }

  deliver(if options.frame_by_frame { old_text } else { new_text }, options.out)

  frames = sheet.length.with_noun("frame", "frames")
  layers = sheet.layers.size.with_noun("layer", "layers")
  io.print_error("old writer: {size_of(old_text)}")
  io.print_error("new writer: {size_of(new_text)}")
  io.print_error("both read back as intended: {frames} on {layers}")
}

fn run(options: Options) {
  if options.out is some(out) { refuse_to_overwrite(options.sheet, out) }
  publish(read_sheet(options.sheet), options)
}

fn main() -> u8 {
  options = cli.read<Options>("xsheet") catch e { return cli.report(e) }
  run(options) catch e {
    return io.report(e.trouble.exit_code, "xsheet: {system.unquoted_line(e.message)}")
  }

  0
}
