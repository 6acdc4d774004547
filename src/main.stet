// dotplot FIRST SECOND
//
// Reads the files and the options, and writes the result. No other module uses a file.
import cli
import io
import printf
import system
import ./comparison { Manuscript, compare }
import ./plot
import ./report
import ./settings { Gap, Positive, Settings, Short }
import ./spellings { BadRule, NotOneWord, Spellings }
import ./suggestions
import ./transcription

const defaults = Settings {}

// Plots the wording that two transcriptions share, with FIRST across and SECOND down.
// Mark them up with [page 12r], [illegible], [illegible 40] and [note ...].
data Options {
  first: cli.File,
  second: cli.File,
  spellings: cli.File?,     // a group (king, kyng) or a letter rule (y > i) on each line
  out: cli.File?,           // save to this file instead of printing
  report: Bool,             // write the exact positions as text, instead of the SVG
  suggest: Bool,            // write further lines for the list of spellings, instead of the SVG
  labels: Positive = 4,     // label the N largest omissions, N moves and N other findings
  gap: Gap = defaults.gap,  // a passage may skip N words, and anything longer is a finding
  short: Short?,            // also report omissions of N words or more inside a passage
  // a passage needs N matched words outside stock phrases
  min_words: Positive = defaults.min_words,
  // a three-word phrase is stock if a text has it more than N times
  stock: Positive = defaults.stock_limit,
} where not (suggest and report), "--suggest can't be used with --report"

Options is cli.Cli {
  first as "FIRST", second as "SECOND", spellings as "-s --spellings", out as "-o --out"
}

// The ways that a run can fail. Each one holds the message for the user.
type Failure = bad_input(Text) | write_failed(Text)

fn read_text(file: cli.File) -> Text {
  io.read_text(file.path()) catch e { fail Failure.bad_input(e.unquoted()) }
}

fn short_name(path: Str) -> Text {
  name = path.cut_last('/').1 else path
  (stem, some(extension)) = name.cut_last('.') else return name

  // A number after the dot is part of a shelfmark, as in Gg.4.27.
  if stem.is_empty() or extension.to_int() is not none { name } else { stem }
}

// A manuscript is named after its file. If that doesn't tell the two apart, the whole path does.
fn read_manuscript(file: cli.File, other: cli.File) -> Manuscript {
  contents = read_text(file)
  text = transcription.parse(contents) catch e {
    fail Failure.bad_input("{file.text()}:{e.line}: {e.problem.message}")
  }

  if text.words.is_empty() {
    fail Failure.bad_input("{file.text()}: there are no words in it")
  }

  short = short_name(file.text())
  name = if short == short_name(other.text()) { file.text() } else { short[..] }
  Manuscript { name: printf.replace_control_chars(name), text }
}

fn read_spellings(file: cli.File) -> Spellings {
  contents = read_text(file)
  spellings.parse(contents) catch e {
    fail Failure.bad_input(match e {
      NotOneWord(bad) => "{file.text()}:{bad.line}: \"{bad.entry}\" isn't one word"
      BadRule(bad) =>
        "{file.text()}:{bad.line}: \"{bad.rule}\" isn't a rule like y > i, ff- > f- or -ys > -es"
    })
  }
}

fn refuse_to_overwrite(out: cli.File, input: cli.File) {
  is_same = io.is_same_file(out.path(), input.path()) catch e {
    fail Failure.write_failed(e.unquoted())
  }

  if is_same {
    fail Failure.bad_input("{out.text()}: --out would overwrite an input")
  }
}

fn run(options: Options) {
  first = read_manuscript(options.first, options.second)
  second = read_manuscript(options.second, options.first)
  equivalents = if options.spellings is some(file) { read_spellings(file) } else { Spellings.new() }
  if options.out is some(out) {
    refuse_to_overwrite(out, options.first)
    refuse_to_overwrite(out, options.second)
    if options.spellings is some(file) { refuse_to_overwrite(out, file) }
  }

  limits = Settings { gap: options.gap, min_words: options.min_words, stock_limit: options.stock }
  compared = compare(first, second, equivalents, limits, options.short)
  output = if options.suggest {
    suggestions.write(compared, equivalents)
  } else if options.report {
    report.write(compared)
  } else {
    plot.draw(compared, options.labels)
  }

  io.save_or_print(options.out?.path(), add => add(output)) catch e {
    fail Failure.write_failed("couldn't write the output: {e.unquoted()}")
  }
}

// Prints the message on standard error, with any control characters escaped, and returns the code.
fn report_error(exit_code: u8, message: Str) -> u8 {
  io.report(exit_code, "dotplot: {system.unquoted_line(message)}")
}

fn main() -> u8 {
  options = cli.read<Options>("dotplot") catch e { return cli.report(e) }
  run(options) catch failure {
    return match failure {
      :bad_input(message) => report_error(2, message)
      :write_failed(message) => report_error(3, message)
    }
  }

  0
}
