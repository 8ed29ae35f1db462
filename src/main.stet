// xsheet SHEET [--edits FILE] [--out FILE] [--frame-by-frame] [--max-cells N]
import cli
import io
import system
import ./carry_warnings { Ending, OneOff }
import ./compact
import ./comparison { is_as_intended }
import ./edit_list
import ./edit_rules {
  are_allowed, carries_only_layers, is_outcome, loops_only_cycles, shows_only_drawings,
}
import ./edit_words { is_listed }
import ./legacy { Legacy }
import ./length_rules { is_fitted }
import ./refusals { Refusal }
import ./running_time
import ./sheets { Document, Sheet, max_frames }
import ./splicing { Edited }

// A sheet only leaves through `publish`, which checks it first, and only `run` publishes one.
claim never uses publish except [run]
claim never uses deliver except [publish]
claim never uses files except [files.read, deliver]
claim never uses Stdout except [deliver, cli.read, cli.report]  // cli prints the help.

// Writes an exposure sheet compactly, after checking it against the old writer and reader.
data Options {
  sheet: cli.File,
  edits: cli.File?,              // apply a director's cuts and insertions
  out: cli.File?,                // save the sheet here, in place of printing it
  frame_by_frame: Bool,          // output the old writer's version
  max_cells: Size = 10_000_000,  // refuse a sheet whose frames times layers come to more
}

Options is cli.Cli {
  sheet as "SHEET", edits as "-e --edits FILE", out as "-o --out FILE", max_cells as "--max-cells N"
}

table Trouble | exit_code: u8 {
  refused     | 1
  bad_input   | 2
  not_written | 3
  mismatch    | 4
}

data Failure { trouble: Trouble, message: Text }

// An editor may begin a new line at any of these, but the readers only do at LF.
const other_line_breaks: List<Text> = ["\r", "\x0b", "\x0c", "\u{85}", "\u{2028}", "\u{2029}"]

fn read_text(file: cli.File) -> Text {
  claim if succeeds {
    any io.read_text(path, _) returned text { path == file.path() and text == result }
  }

  text = io.read_text(file.path()) catch e {
    fail Failure { trouble: :bad_input, message: e.unquoted() }
  }

  // What looks like a line of its own mustn't be lost in a comment, or taken for more drawings.
  for index, line in text.lines() {
    if other_line_breaks.any(line_break => line.trim().contains(line_break)) {
      message = "{file}:{index + 1}: lines have to end with LF or CR LF"
      fail Failure { trouble: :bad_input, message }
    }
  }

  text
}

fn read_sheet(file: cli.File, max_cells: Size) -> Document {
  text = read_text(file)
  document = Legacy.read_limited(text, max_cells) catch e {
    fail Failure { trouble: :bad_input, message: "{file}:{e.line}: {e.message}" }
  }

  // The new writer copies each lock's cells as it looks for tracks, and locks may overlap.
  sheet = document.sheet
  if sheet.locks.sum(lock => lock.end - lock.start) * sheet.layers.size > max_cells {
    fail Failure { trouble: :bad_input, message: "{file}: {too_big("locks", max_cells)}" }
  }

  document
}

fn too_big(parts: Str, max_cells: Size) -> Text {
  "the {parts} would have more than {max_cells} cells (see --max-cells)"
}

fn apply_edits(document: Document, file: cli.File, max_cells: Size) -> Edited {
  text = read_text(file)
  list = edit_list.parse(text) catch e {
    fail Failure { trouble: :bad_input, message: "{file}:{e.line}: {e.message}" }
  }

  {
    edited = splicing.apply(document, list.edits, max_cells)
    if list.target is some(target) { running_time.fit(edited, target, max_cells) } else { edited }
  } catch e {
    fail Failure { trouble: :refused, message: "{file}:{explain(e)}" }
  }
}

// Returns what follows the edit list's name in the message.
fn explain(refusal: Refusal) -> Text {
  match refusal {
    :splits_dialogue(line, lock) => {
      "{line}: this would split the locked line {lock.name}, frames {lock.start + 1} to {lock.end}"
    }
    :overlaps(line, other_line) => "{line}: this overlaps the cut on line {other_line}"
    :beside_a_cut_frame(line, cut_line) => "{line}: that frame is cut on line {cut_line}"
    :past_the_end(line) => "{line}: this is past the sheet's last frame"
    :no_such_layer(line, name) => "{line}: the sheet has no layer named {name}"
    :not_a_drawing(line, word, layer) => {
      "{line}: {word} is a cycle or a track, and not a drawing that {layer} shows"
    }
    :not_a_cycle(line, word) => "{line}: the sheet has no cycle named {word}"
    :past_the_cycle(line, cycle, phase) => "{line}: the cycle {cycle} has no frame {phase + 1}"
    :not_in_a_run(line, layer) =>
      "{line}: {layer} can't be carried, since that frame isn't in a loop"
    :not_between_runs(line, layer) =>
      "{line}: {layer} can't be carried, since the cut isn't between loops of one cycle"
    :nothing_to_hold(line) => "{line}: the sheet has no frame left to hold"
    :ends_in_dialogue(line, lock) => {
      frames = "frames {lock.start + 1} to {lock.end} after the other edits"
      "{line}: this would split the locked line {lock.name}, {frames}"
    }
    :too_long => " the sheet would have more than {max_frames} frames"
    :too_big(max_cells) => " {too_big("layers", max_cells)}"
  }
}

fn never_repeats(run: OneOff) -> Text {
  frames = "frames {run.start + 1} to {run.end}"
  "{run.layer} was carried, but never repeats {run.cycle} in {frames}"
}

fn last_pose(ending: Ending) -> Text {
  place = "at frame {ending.frame + 1} on {ending.drawing}"
  "{ending.layer} now ends {ending.cycle} {place}, not {ending.old_drawing}"
}

// The count has no commas, so that it can be copied into an edit list.
fn change_of_length(growth: Int) -> Text {
  count = growth.abs()
  frames = if count == 1 { "1 frame" } else { "{count} frames" }
  if growth < 0 { "dropped {frames} from the end" } else { "added {frames} at the end" }
}

// The output has no comments and no cut frames, so it mustn't replace an input.
fn refuse_to_overwrite(input: cli.File, out: cli.File) {
  is_same = io.is_same_file(input.path(), out.path()) catch e {
    fail Failure { trouble: :bad_input, message: e.unquoted() }
  }

  if is_same {
    fail Failure { trouble: :bad_input, message: "--out would overwrite {input}" }
  }
}

fn deliver(text: Str, out: cli.File?) {
  io.save_or_print(out?.path(), add => add(text)) catch e {
    fail Failure { trouble: :not_written, message: "the sheet wasn't written: {e.unquoted()}" }
  }
}

fn size_of(text: Str) -> Text {
  "{text.count("\n").with_noun("line", "lines")}, {text.size.with_noun("byte", "bytes")}"
}

// The old reader has found this sheet in the text.
spec fn has_read_back(text: Str, sheet: Sheet) -> Bool {
  any Legacy.read(given) returned found { given == text and found.sheet == sheet }
}

// Has both writers write the document, and outputs one version if both read back as intended.
fn publish(intended: Document, options: Options) {
  // What's output has read back as the intended sheet, and so have both writers' versions.
  claim before deliver(text, _) { has_read_back(text, intended.sheet) }
  claim before deliver(_, _) {
    any Legacy.write(_) returned text { has_read_back(text, intended.sheet) }
  }

  // The new writer's has also kept every named cycle and track, and each frame's link to one.
  claim before deliver(_, _) {
    any compact.write(_) returned text {
      any Legacy.read(given) returned found { given == text and is_as_intended(found, intended) }
    }
  }

  // The version that's output, and where it goes, are the ones that were asked for.
  claim before deliver(text, out) {
    identical(out, options.out)
      and if options.frame_by_frame {
        Legacy.write returned text
      } else {
        compact.write returned text
      }
  }

  sheet = intended.sheet
  old_text = Legacy.write(sheet)
  new_text = compact.write(intended)
  {
    _ = comparison.confirm_sheet("old", old_text, sheet)
    comparison.confirm("new", new_text, intended)
  } catch e {
    message = "the {e.writer} writer's version doesn't read back as intended: {e.difference}"
    fail Failure { trouble: :mismatch, message }
  }

  deliver(if options.frame_by_frame { old_text } else { new_text }, options.out)

  frames = sheet.length.with_noun("frame", "frames")
  layers = sheet.layers.size.with_noun("layer", "layers")
  io.print_error("old writer: {size_of(old_text)}")
  io.print_error("new writer: {size_of(new_text)}")
  io.print_error("both read back as intended: {frames} on {layers}")
}

// This is the sheet that the options name, with the allowed edits of the list that they name.
spec fn is_asked_for(intended: Document, options: Options) -> Bool {
  any read_text(file) returned text {
    identical(file, options.sheet)
      and any Legacy.read_limited(given, _) returned original {
        given == text and match options.edits {
          none => intended == original
          some(list_file) => is_edited_by(list_file, intended, original)
        }
      }
  }
}

spec fn is_edited_by(list_file: cli.File, after: Document, before: Document) -> Bool {
  any read_text(file) returned text {
    identical(file, list_file) and any edit_list.parse(_) returned list {
      listed = list.edits
      is_listed(listed, list.target, text.lines())
        and are_allowed(listed, before.sheet)
        and shows_only_drawings(listed, before)
        and loops_only_cycles(listed, before.patterns)
        and carries_only_layers(listed, before.sheet)
        and match list.target {
          none => is_outcome(after, before, listed)
          some(target) => any edited: Document {
            is_outcome(edited, before, listed) and is_fitted(after, edited, target.length)
          }
        }
    }
  }
}

fn run(options: Options) {
  // What's published is the edited sheet, and nothing is published after a refusal.
  claim before publish(intended, given) {
    identical(given, options) and is_asked_for(intended, options)
  }

  claim before publish(_, _) {
    edit_list.parse never failed and splicing.apply never failed and running_time.fit never failed
  }

  // A run that succeeds has output one sheet.
  claim deliver.calls.size <= 1
  claim succeeds == deliver returned _

  if options.out is some(out) {
    refuse_to_overwrite(options.sheet, out)
    if options.edits is some(file) { refuse_to_overwrite(file, out) }
  }

  original = read_sheet(options.sheet, options.max_cells)
  file = options.edits else return publish(original, options)
  edited = apply_edits(original, file, options.max_cells)
  intended = edited.document
  publish(intended, options)

  kept = Set.of(intended.sheet.locks.map(lock => lock.name))
  for lock in original.sheet.locks {
    if not kept.has(lock.name) {
      io.print_error("the locked line {lock.name} was cut out whole")
    }
  }

  for one_off in edited.one_offs { io.print_error(never_repeats(one_off)) }
  for ending in edited.endings { io.print_error(last_pose(ending)) }
  if edited.growth_at_end != 0 { io.print_error(change_of_length(edited.growth_at_end)) }
}

fn main() -> u8 {
  claim cli.read<Options> failed _ or run called
  claim before run(given) {
    any cli.read<Options>(_, _, _, _, _) returned options { identical(given, options) }
  }

  // A refused edit exits with 1. With valid options, 0 means just that the sheet was output.
  claim if splicing.apply failed _ or running_time.fit failed _ { result == 1 }
  claim cli.read<Options> failed _ or (result == 0) == deliver returned _

  options = cli.read<Options>("xsheet", reject_repeats: true) catch e { return cli.report(e) }
  run(options) catch e {
    return io.report(e.trouble.exit_code, "xsheet: {system.unquoted_line(e.message)}")
  }

  0
}
