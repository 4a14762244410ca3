// reslide LAYOUTS DECK... --out FOLDER
//
// This is the only module that touches files. It reads every input before it writes anything.
import cli
import io
import system
import unicode
import ./deck { Deck }
import ./layouts
import ./output
import ./remodel
import ./report
import ./syntax { Mistake }

// Moves decks of freely placed boxes onto a fixed set of layouts.
data Options {
  layouts: cli.File,  // the layouts to use
  decks: Decks,       // the decks to remodel
  out: cli.File,      // where to write each deck, as NAME.slides
  explain: Bool,      // also report each box's role and each layout's score
}

type Decks = List<cli.File> where it.size > 0

Options is cli.Cli {
  layouts as "LAYOUTS", decks as "DECK", out as "-o --out FOLDER"
}

// Each case holds the message for the user.
type Failure = bad_input(Text) | write_failed(Text)

data Job { deck: Deck, source_name: Text, target_name: Text, target: Path }

fn parse_file<T: Owned>(file: cli.File, parse: fn(Str) -> T fails Mistake) -> T {
  source = io.read_text(file.path()) catch e { fail Failure.bad_input("{e.unquoted()}") }
  parse(source) catch e {
    fail Failure.bad_input("{file.text()}:{e.line}: {e.message}")
  }
}

// Turns "old/q3.deck" into "q3.slides".
fn output_name(path: Str) -> Text {
  (folder, after_slash) = path.cut_last('/')
  name = after_slash else folder
  stem = name.cut_last('.').0
  "{if stem.is_empty() { name } else { stem }}.slides"
}

fn refuse_to_overwrite_inputs(target: Path, name: Str, options: Options) {
  is_input = {
    io.exists(target)
      and (io.is_same_file(target, options.layouts.path())
        or options.decks.any(file => io.is_same_file(target, file.path())))
  } catch e {
    fail Failure.bad_input("{e.unquoted()}")
  }

  if is_input {
    fail Failure.bad_input("writing {name} would overwrite an input")
  }
}

fn read_jobs(options: Options) -> List<Job> {
  var jobs = List<Job>(), sources = Map<Text, Text>()
  for file in options.decks {
    parsed = parse_file(file, deck.parse)
    name = output_name(file.text())

    // On some disks, names that differ only in case are one file.
    key = unicode.nfc(unicode.fold_simple(name))
    if sources.get(key) is some(other) {
      fail Failure.bad_input("{other} and {file.text()} would both be written to {name}")
    }

    sources[key] = file.text()
    target: Path = "{options.out.path()}/{name}"
    refuse_to_overwrite_inputs(target, name, options)
    jobs.push(Job {
      deck: parsed,
      source_name: file.text(),
      target_name: "{options.out.text().trim_suffix("/")}/{name}",
      target,
    })
  }

  jobs
}

// Returns true if everything was placed.
fn run(options: Options) -> Bool {
  theme = parse_file(options.layouts, layouts.parse)
  jobs = read_jobs(options)
  io.make_folders(options.out.path()) catch e { fail Failure.write_failed("{e.unquoted()}") }
  var is_complete = true, summary = ""
  for job in jobs {
    slides = remodel.whole_deck(job.deck, theme)
    io.save(job.target, output.deck_text(slides)) catch e {
      print_report(summary)
      fail Failure.write_failed("{e.unquoted()}")
    }

    summary.add(report.deck_text(job.source_name, job.target_name, slides, options.explain))
    if slides.any(slide => slide.unplaced.any(item => item.needs_placing())) { is_complete = false }
  }

  // This comes last, so that closing the pipe can't leave some of the decks unwritten.
  print_report(summary)
  is_complete
}

fn print_report(summary: Str) {
  io.with_stdout(add => add(summary)) catch e {
    fail Failure.write_failed("the report is incomplete: {e.unquoted()}")
  }
}

fn report_error(exit_code: u8, message: Str) -> u8 {
  io.report(exit_code, "reslide: {system.unquoted_line(message)}")
}

fn main() -> u8 {
  options = cli.read<Options>("reslide") catch e { return cli.report(e) }
  is_complete = run(options) catch failure {
    return match failure {
      :bad_input(message) => report_error(2, message)
      :write_failed(message) => report_error(3, message)
    }
  }

  if is_complete { 0 } else { 1 }
}
