// stages [--csv] [FILE]
//
// Reads a junction's description, and prints its timing table. Only this module uses ports.
import cli
import io
import system
import ./compiler
import ./description
import ./junction { Junction }
import ./report
import ./shortfall

// Compiles a junction's stages to a second-by-second table of lights.
data Options {
  file: cli.FileOrDash?,  // the junction's description, or else standard input
  csv: Bool,              // print only the lights, with a row for each second
}

Options is cli.Cli { file as "FILE" }

const too_short_code: u8 = 1
const bad_input_code: u8 = 2
const lost_output_code: u8 = 3

// The compiler's claims are about what's printed: it's given the junction that was read, and its
// answer goes to the reports unchanged.
claim before compiler.compile(junction) {
  last description.read returned described and identical(described, junction)
}

claim before report.review(shown, timing, _) {
  any compiler.compile(junction) returned compiled {
    identical(junction, shown) and compiled == timing
  }
}

claim before report.csv(shown, table, _) {
  any compiler.compile(junction) returned compiled {
    identical(junction, shown) and compiled.table == table
  }
}

// The CSV has no place for the pairs that may lack a clearance, so they're printed before it
// begins.
claim before report.csv(shown, _, _) {
  any report.assumed_compatible(junction) returned pairs {
    identical(junction, shown)
      and (pairs.is_empty() or any io.print_error(notice) returned _ { notice.ends_with(pairs) })
  }
}

// No two columns of a CSV have the same heading.
claim before report.csv(shown, _, _) { report.csv_headings(shown).all_distinct(heading => heading) }

claim before shortfall.explain(shown, too_short) {
  any compiler.compile(junction) failed refused {
    identical(junction, shown) and refused == too_short
  }
}

fn main() -> u8 {
  options = cli.read<Options>("stages", prints_help: false) catch e {
    if e.reason != :help { return cli.report(e) }
    return print(add => for line in e.help { add("{line}\n") })
  }

  file = options.file?.file()
  source = file?.text() else "standard input"
  bytes = io.reader_or_stdin(file?.path()).read_all() catch e {
    return complain(bad_input_code, "{e}")
  }

  text = bytes.utf8() else return complain(bad_input_code, "{source}: the text isn't UTF-8")
  junction = description.read(text) catch mistake {
    place = if mistake.line is some(line) { "{source}:{line}" } else { "{source}" }
    return complain(bad_input_code, "{place}: {mistake.message}")
  }

  if options.csv and report.repeated_heading(junction) is some(movement) {
    message = "the CSV already has a column named `{movement.name}`, so rename this movement"
    return complain(bad_input_code, "{source}:{movement.line}: {message}")
  }

  timing = compiler.compile(junction) catch too_short {
    explained = shortfall.explain(junction, too_short)
    return complain(too_short_code, "{source}: {explained.headline}", explained.details)
  }

  if options.csv { point_out_pairs(source, junction) }
  print(add => {
    if options.csv {
      report.csv(junction, timing.table, add)
    } else {
      report.review(junction, timing, add)
    }
  })
}

// Prints what `fill` adds on standard output, and returns the exit code.
fn print(fill: fn(fn([u8]) fails io.Error) fails io.Error) -> u8 {
  io.with_stdout(fill) catch e {
    return complain(lost_output_code, "the output is incomplete: {e}")
  }

  0
}

// Lists on standard error the pairs that may lack a clearance.
fn point_out_pairs(source: Str, junction: Junction) {
  pairs = report.assumed_compatible(junction)
  if pairs.is_empty() { return }
  print_message("{source}: {report.pairs_heading.lower_ascii()}", pairs)
}

// Prints why the program is stopping, and returns the exit code.
fn complain(exit_code: u8, headline: Str, details: Str = "") -> u8 {
  print_message(headline, details)
  exit_code
}

// Prints a message on standard error. The headline may hold a file's name or any of its text, so
// it's escaped, and can't add a line, color the message or hide it. The lines of `details` aren't,
// so they may only quote names that the reader has checked.
fn print_message(headline: Str, details: Str) {
  line = "stages: {system.unquoted_line(headline)}"
  io.print_error(if details.is_empty() { line } else { "{line}\n{details}" })
}
