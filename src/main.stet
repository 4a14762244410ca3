// reslide LAYOUTS DECK... --out FOLDER
//
// This is the only module that touches files. It reads every input before it writes anything.
import cli
import io
import runtime
import system
import tasks
import unicode
import ./deck { Deck }
import ./layouts { Theme }
import ./output
import ./remodel { Remodeled }
import ./report
import ./suffix { Suffix }
import ./syntax { Mistake }

// Nothing is written except by io.save, and only to a path that passed the check against the
// inputs.
claim never uses files except [files.read, io.make_folders, io.save]
claim before io.save(path, _, _) { refuse_to_overwrite_inputs(target: path) returned _ }

// Moves decks of freely placed boxes onto a fixed set of layouts.
data Options {
  layouts: cli.File,        // the layouts to use
  decks: Decks,             // the decks to remodel
  out: cli.File,            // where to write each deck, as NAME.slides
  explain: Bool,            // also report each box's role and each layout's score
  continued: cli.AnyText?,  // end each repeated title with TEXT, where {n} is 2, 3 and so on
}

type Decks = List<cli.File> where it.size > 0

Options is cli.Cli {
  layouts as "LAYOUTS", decks as "DECK", out as "-o --out FOLDER", continued as "--continued TEXT"
}

// Each case holds the message for the user.
type Failure = bad_input(Text) | write_failed(Text)

data Job { deck: Deck, source_name: Text, target_name: Text, target: Path }

fn parse_file<T: Owned>(file: cli.File, parse: fn(Str) -> T fails Mistake) -> T {
  source = io.read_text(file.path()) catch e { fail Failure.bad_input("{e.unquoted()}") }
  parse(source) catch e {
    fail Failure.bad_input("{file.text()}:{e.line}: {e.message}")
  }
}

fn read_suffix(options: Options) -> Suffix? {
  typed = try options.continued
  suffix.parse(system.raw_name_bytes(typed.text())) catch problem {
    fail Failure.bad_input(problem.message)
  }
}

// Turns "old/q3.deck" into "q3.slides".
fn output_name(path: Str) -> Text {
  (folder, after_slash) = path.cut_last('/')
  name = after_slash else folder
  stem = name.cut_last('.').0
  "{if stem.is_empty() { name } else { stem }}.slides"
}

fn refuse_to_overwrite_inputs(target: Path, name: Str, options: Options) {
  // It only passes a path that leads to nothing, or that the system says is none of the inputs.
  claim if succeeds {
    io.exists(target) returned false
      or (io.is_same_file(target, options.layouts.path()) returned false
        and every file in options.decks { io.is_same_file(target, file.path()) returned false })
  }

  is_input = {
    io.exists(target)
      and (io.is_same_file(target, options.layouts.path())
        or options.decks.any(file => io.is_same_file(target, file.path())))
  } catch e {
    fail Failure.bad_input("{e.unquoted()}")
  }

  if is_input {
    fail Failure.bad_input("writing {name} would overwrite an input")
  }
}

fn read_jobs(options: Options, theme: Theme) -> List<Job> {
  claim if succeeds {
    every job in result { refuse_to_overwrite_inputs(target: job.target) returned _ }
  }

  var jobs = List<Job>(), sources = Map<Text, Text>()
  for file in options.decks {
    parsed = parse_file(file, source => deck.parse_for(source, theme))
    name = output_name(file.text())

    // On some disks, names that differ only in case are one file.
    key = unicode.nfc(unicode.fold_simple(name))
    if sources.get(key) is some(other) {
      fail Failure.bad_input("{other} and {file.text()} would both be written to {name}")
    }

    sources[key] = file.text()
    target: Path = "{options.out.path()}/{name}"
    refuse_to_overwrite_inputs(target, name, options)
    jobs.push(Job {
      deck: parsed,
      source_name: file.text(),
      target_name: "{options.out.text().trim_suffix("/")}/{name}",
      target,
    })
  }

  jobs
}

// What there is to write and to say about one deck.
data Converted { slides: Text, summary: Text, is_complete: Bool }

fn convert(job: Job, slides: [Remodeled], explain: Bool) -> Converted {
  Converted {
    slides: output.deck_text(slides),
    summary: report.deck_text(job.source_name, job.target_name, slides, explain),
    is_complete: not slides.any(slide => slide.needs_placing()),
  }
}

// The worst one gives the exit code. A fault has the code that any other panic would.
table Outcome   | exit_code: u8 {
  all_placed    | 0
  needs_placing | 1
  fault         | 101
  write_failed  | 3
}

// Tests pass a `remodel_deck` that panics.
fn run(
  options: Options,
  remodel_deck: concurrent fn(Deck, Theme, Suffix?) -> List<Remodeled>,
) -> Outcome {
  // Whatever else goes wrong, the user is told of a deck that couldn't be written.
  claim after io.save(_, _, _) failed e { report_error(message: "{e.unquoted()}") called }

  continued = read_suffix(options)
  theme = parse_file(options.layouts, layouts.parse)
  jobs = read_jobs(options, theme)
  io.make_folders(options.out.path()) catch e { fail Failure.write_failed("{e.unquoted()}") }
  var outcome = Outcome.all_placed, summary = ""
  for job in jobs {
    // A bug that one deck brings out mustn't cost the user the others.
    converted = tasks.isolated(
      () => convert(job, remodel_deck(job.deck, theme, continued), options.explain)
    ) catch _ {
      report_fault(job)
      outcome = :fault
      continue
    }

    io.save(job.target, converted.slides) catch e {
      outcome = :write_failed
      _ = report_error(outcome.exit_code, "{e.unquoted()}")
      break
    }

    summary.add(converted.summary)
    if not converted.is_complete and outcome is :all_placed { outcome = :needs_placing }
  }

  // This comes last, so that closing the pipe can't leave some of the decks unwritten.
  print_report(summary)
  outcome
}

fn report_fault(job: Job) {
  place = runtime.last_stop().map(stop => " ({stop.kind} at {stop.file}:{stop.line})") else ""
  message = "{job.source_name} was skipped, because of a fault in this program{place}"
  _ = report_error(Outcome.fault.exit_code, message)
}

fn print_report(summary: Str) {
  io.with_stdout(add => add(summary)) catch e {
    fail Failure.write_failed("the report is incomplete: {e.unquoted()}")
  }
}

fn report_error(exit_code: u8, message: Str) -> u8 {
  io.report(exit_code, "reslide: {system.unquoted_line(message)}")
}

fn command(remodel_deck: concurrent fn(Deck, Theme, Suffix?) -> List<Remodeled>) -> u8 {
  options = cli.read<Options>("reslide") catch e { return cli.report(e) }
  outcome = run(options, remodel_deck) catch failure {
    return match failure {
      :bad_input(message) => report_error(2, message)
      :write_failed(message) => report_error(Outcome.write_failed.exit_code, message)
    }
  }

  outcome.exit_code
}

fn main() -> u8 { command(remodel.whole_deck) }
