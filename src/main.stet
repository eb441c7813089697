// The command: it reads the arguments and the list, and writes the results.
import cli
import io
import system
import ./assets { Asset }
import ./chart/page
import ./outcome { Outcome, Setup }
import ./report
import ./ticks { Drive }
import ./units { ByteCount, WrittenSize, WrittenSpeed, WrittenTime, size_text }

// Charts the bytes delivered against the bytes that a game needs, and finds the shortest loading
// screen that keeps play from stalling.
//
// ASSETS is a CSV file in read order, or - for standard input. Its columns are name, size,
// unpack_ms (how long unpacking takes) and needed_ms (when play first needs the asset).
data Options {
  list: cli.FileOrDash,
  drives: Speeds,                // a drive's speed, such as 100MB/s; repeat it to compare
  buffer: WrittenSize,           // the buffer's size, such as 64MB
  loading_screen: WrittenTime?,  // show the stalls that a loading screen this long leaves
  names: NameCount = 16,         // how many late assets to name in each panel
  out: cli.File?,                // save the SVG here, and print a summary in its place
}

type Speeds = List<WrittenSpeed> where it.size > 0
type NameCount = Int where it >= 1

Options is cli.Cli {
  list as "ASSETS",
  drives as "-d --drive SPEED",
  buffer as "-b --buffer SIZE",
  loading_screen as "-l --loading-screen MS",
  names as "-n --names N",
  out as "-o --out FILE"
}

const exit_too_large: u8 = 1
const exit_bad_input: u8 = 2
const exit_output_lost: u8 = 3

fn main() -> u8 {
  options = cli.read<Options>("loadchart") catch e { return cli.report(e) }
  text = read_list(options.list.path()) catch e { return complain(exit_bad_input, "{e}") }
  list = assets.parse(text) catch e { return complain(exit_bad_input, "{e}") }
  is_at_risk = would_replace_list(options, text) catch e {
    return complain(exit_output_lost, "{e}")
  }

  if is_at_risk {
    return complain(exit_bad_input, "--out would overwrite the list of assets")
  }

  setup = Setup {
    assets: list,
    buffer: options.buffer.bytes,
    loading_screen: options.loading_screen?.ms else 0,
  }

  too_large = assets.too_large(setup.assets, setup.buffer)
  if not too_large.is_empty() { return name_too_large(too_large, setup.buffer) }

  outcomes = options.drives.map(speed => setup.run_on(Drive { speed: speed.bytes_per_second }))
  write_results(options, setup, outcomes) catch e { return complain(exit_output_lost, "{e}") }

  0
}

// Reads standard input if there's no path.
fn read_list(path: Path?) -> Text {
  io.reader_or_stdin(path).read_all().into_text() else fail assets.ListError.not_utf8
}

fn would_replace_list(options: Options, list: Str) -> Bool {
  out = options.out?.path() else return false
  if options.list.path() is some(input) { return io.is_same_file(input, out) }

  // A pipe doesn't say which file it was filled from, so that's known by what it holds.
  found = io.stat(out) else return false
  found.kind is :file and found.size == list.size and io.read(out) == list.bytes
}

fn write_results(options: Options, setup: Setup, outcomes: [Outcome]) {
  out = options.out?.path()
  io.save_or_print(out, add => add(page.draw(setup, outcomes, options.names)))

  // The summary would spoil a chart that went to the same place.
  if out is some(file) and not io.is_same_file(file, "/dev/stdout") {
    io.with_stdout(add => add(report.summary(setup, outcomes)))
  }
}

fn name_too_large(too_large: [Asset], buffer: ByteCount) -> u8 {
  for asset in too_large {
    sizes = "it's {size_text(asset.size)}, and the buffer holds {size_text(buffer)}"
    _ = complain(exit_too_large, "{asset.name} is too large: {sizes}")
  }

  exit_too_large
}

fn complain(exit_code: u8, message: Str) -> u8 {
  io.report(exit_code, "loadchart: {system.unquoted_line(message)}")
}
