// xsheet SHEET [--out FILE]
import cli
import io
import system
import ./legacy { Legacy }
import ./sheets { Document }

// Rewrites an exposure sheet.
data Options {
  sheet: cli.File,
  out: cli.File?,  // save the sheet here, in place of printing it
}

Options is cli.Cli { sheet as "SHEET", out as "-o --out FILE" }

table Trouble | exit_code: u8 {
  bad_input   | 2
  not_written | 3
}

data Failure { trouble: Trouble, message: Text }

fn read_text(file: cli.File) -> Text {
  io.read_text(file.path()) catch e { fail Failure { trouble: :bad_input, message: e.unquoted() } }
}

fn read_sheet(file: cli.File) -> Document {
  text = read_text(file)
  Legacy.read(text) catch e {
    fail Failure { trouble: :bad_input, message: "{file}:{e.line}: {e.message}" }
  }
}

// A rewritten sheet has lost its comments, so it mustn't replace an input.
fn refuse_to_overwrite(input: cli.File, out: cli.File) {
  is_same = io.is_same_file(input.path(), out.path()) catch e {
    fail Failure { trouble: :bad_input, message: e.unquoted() }
  }

  if is_same {
    fail Failure { trouble: :bad_input, message: "--out would overwrite {input}" }
  }
}

fn deliver(text: Str, out: cli.File?) {
  io.save_or_print(out?.path(), add => add(text)) catch e {
    fail Failure { trouble: :not_written, message: "the sheet wasn't written: {e.unquoted()}" }
  }
}

fn run(options: Options) {
  if options.out is some(out) { refuse_to_overwrite(options.sheet, out) }
  document = read_sheet(options.sheet)
  deliver(Legacy.write(document.sheet), options.out)
}

fn main() -> u8 {
  options = cli.read<Options>("xsheet") catch e { return cli.report(e) }
  run(options) catch e {
    return io.report(e.trouble.exit_code, "xsheet: {system.unquoted_line(e.message)}")
  }

  0
}
