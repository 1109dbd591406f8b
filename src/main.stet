// blanket [NIGHT] [-o POSTER] [--at TIME] [--diary] [--finest]
//
// Exits with 1 for a mistake in the script, and with 2 for a wrong option or a file's failure.
import cli
import io
import system
import ./diary
import ./poster
import ./ringmaster
import ./script
import ./time_of_night { Minute, dawn, read_time }

// Performs a night's sleep, and writes the dawn as an SVG circus poster.
data Options {
  night: cli.FileOrDash?,  // the script (default: standard input)
  out: cli.FileOrDash?,    // where to save the poster or diary (default: standard output)
  at: cli.AnyText?,        // show the night at this time, such as 1.40am (default: dawn)
  diary: Bool,             // write the night's turns as plain text, in place of the poster
  finest: Bool,            // add each sleeper's finest hour to the poster
}

Options is cli.Cli {
  night as "NIGHT", out as "-o --out POSTER", at as "--at TIME"
}

type Form = diary | poster(has_frames: Bool)

type Refusal =
  | mistake(announcement: Text)
  | script_name(Text)
  | own_script(Form)
  | wrong_time(Text)
  | file_trouble(io.Error)

// If -o has a script's name, no file is read or written.
claim never uses files except [run]

claim before run(_, _, _, _) {
  any cli.read<Options>(_, _, _, _, _) returned options {
    if options.out is some(out) { not out.text().lower_ascii().ends_with(".night") }
  }
}

// This is pub so that command.tests can run it.
pub fn main() -> u8 {
  options = cli.read<Options>("blanket") catch e { return cli.report(e) }
  if options.out?.text() is some(name) and is_script_name(name) {
    return refuse(:script_name(name))
  }

  var minute = dawn
  if options.at?.text() is some(time) {
    minute = read_time(time) else return refuse(:wrong_time(time))
  }

  form: Form = if options.diary { :diary } else { :poster(has_frames: options.finest) }
  run(options.night?.path(), options.out?.path(), minute, form) catch e { refuse(:file_trouble(e)) }
}

fn run(night: Path?, out: Path?, minute: Minute, form: Form) -> u8 {
  // Nothing is saved if the script is read and then refused.
  claim never uses files except [files.read, io.save_or_print]
  claim if succeeds and result != 0 { io.save_or_print never called }

  source = io.reader_or_stdin(night).read_all()
  parsed = script.parse(source) catch mistake {
    return refuse(:mistake(ringmaster.announce(mistake, source)))
  }

  text = match form {
    :diary => diary.print(parsed, minute)
    :poster(has_frames) => poster.print(parsed, minute, has_frames)
  }

  if out is some(path) and holds_script(path, source) { return refuse(:own_script(form)) }
  io.save_or_print(out, add => add(text))
  0
}

// Two guards keep -o from losing a script, and each covers what the other can't. This one goes by
// the name, so it also protects a script that isn't the one being read, as in `-o *.night`, or one
// that a pipe has changed on its way in.
fn is_script_name(name: Str) -> Bool { name.lower_ascii().ends_with(".night") }

// This one goes by the contents, so it protects the script that's being read whatever it's called,
// and whether it was named, reached by a link or piped in. An exact copy can't be told from it.
fn holds_script(path: Path, source: [u8]) -> Bool {
  stat = io.stat(path) else return false
  stat.kind == :file and stat.size == source.size and io.read(path) == source
}

// Says why on standard error, and returns the exit code.
fn refuse(refusal: Refusal) -> u8 {
  complaint: Text = match refusal {
    :mistake(announcement) => {
      io.print_error(announcement)
      return 1
    }
    :script_name(name) => "-o won't write '{name}', since a name that ends in .night is a script's"
    :own_script(:diary) => "the diary would be pasted over its own script"
    :own_script(:poster(_)) => "the poster would be pasted over its own script"
    :wrong_time(time) => "--at takes a time from 10pm to 6am, such as 1.40am, and not '{time}'"
    :file_trouble(error) => "{error}"
  }

  io.report(2, "blanket: {system.unquoted_line(complaint)}")
}
