// menu-diagram [FILE] [-o SVG] [--check] [--limit STEPS]
import cli
import io
import system
import ./analysis { analyze }
import ./check
import ./diagram
import ./parse { names_dish, parse }

// Draws a dish's choices and rules as SVG, and marks the options that are impossible or
// unavoidable. --check prints a line for each impossible, unavoidable, forced or undecided option.
// It exits with 4 if one can never be ordered, or else 5 if one is undecided, or else 0.
data Options {
  file: cli.FileOrDash?,        // the dish, or else standard input
  out: cli.FileOrDash?,         // save the diagram here, instead of printing it
  check: Bool,                  // print those lines instead of the diagram, which -o still saves
  limit: Size = 1_000_000_000,  // the most steps to spend testing options and groups
}

Options is cli.Cli {
  file as "FILE", out as "-o --out SVG", limit as "--limit STEPS"
}

fn report_error(exit_code: u8, message: Str) -> u8 {
  io.report(exit_code, "menu-diagram: {system.unquoted_line(message)}")
}

type WouldOverwrite {}

fn save_diagram(options: Options, svg: Str) {
  if options.out?.path() is some(output) {
    // The input may be a named pipe, which `holds_dish` doesn't read. Writing to it would wait
    // forever.
    is_input = options.file?.path() is some(file) and io.is_same_file(file, output)
    if is_input or holds_dish(output) { fail WouldOverwrite {} }
  }

  io.save_or_print(options.out?.path(), add => add(svg))
}

// Only a regular file is read, since reading a pipe or a terminal would wait. It may be huge, so
// it's only read until the answer is known.
fn holds_dish(path: Path) -> Bool {
  stat = io.stat(path) else return false
  if stat.kind != :file or stat.size == 0 { return false }

  var reader = io.reader(path), wanted = 4096
  loop {
    is_whole = reader.fill(wanted) < wanted
    start = if is_whole { reader.buffered() } else { reader.buffered().trim_partial_char() }
    if names_dish(start.utf8_lossy()) is some(answer) { return answer }
    if is_whole { return false }
    wanted *= 2
  }
}

fn main() -> u8 {
  options = cli.read<Options>("menu-diagram") catch e { return cli.report(e) }
  if options.check and options.out is some(out) and out.path() is none {
    return report_error(2, "--check can't be used with -o -, since only one of them can be printed")
  }

  input = io.reader_or_stdin(options.file?.path()).read_all() catch e {
    return report_error(2, "{e}")
  }

  text = input.utf8() else return report_error(1, "the dish's file isn't UTF-8 text")
  dish = parse(text) catch e {
    return report_error(1, "line {e.line}: {e.problem.message()}")
  }

  analysis = analyze(dish, options.limit)
  if not options.check or options.out is not none {
    save_diagram(options, diagram.draw(dish, analysis)) catch e {
      return match e {
        WouldOverwrite(_) => report_error(2, "--out would overwrite a dish's file")
        io.Error(reason) => report_error(3, "couldn't write the diagram: {reason}")
      }
    }
  }

  if not options.check { return 0 }
  io.write_stdout(check.lines(dish, analysis)) catch e {
    return report_error(3, "couldn't write the check's lines: {e}")
  }

  check.exit_code(analysis)
}
