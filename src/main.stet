// blanket [NIGHT] [-o POSTER]
//
// Exits with 1 for a mistake in the script, and with 2 for a wrong option or a file's failure.
import cli
import io
import ./poster
import ./ringmaster
import ./script

// Performs a night's sleep, and writes the dawn as an SVG circus poster.
data Options {
  night: cli.FileOrDash?,  // the script (default: standard input)
  out: cli.FileOrDash?,    // where to save the poster (default: standard output)
}

Options is cli.Cli { night as "NIGHT", out as "-o --out POSTER" }

fn run(night: Path?, out: Path?) -> u8 {
  if night is some(input) and out is some(output) and io.is_same_file(input, output) {
    return io.report(2, "blanket: the poster would be pasted over its own script")
  }

  source = io.reader_or_stdin(night).read_all()
  parsed = script.parse(source) catch mistake {
    io.print_error(ringmaster.announce(mistake, source))
    return 1
  }

  svg = poster.print(parsed)
  io.save_or_print(out, add => add(svg))
  0
}

fn main() -> u8 {
  options = cli.read<Options>("blanket") catch e { return cli.report(e) }
  run(options.night?.path(), options.out?.path()) catch e { io.report(2, "blanket: {e}") }
}
