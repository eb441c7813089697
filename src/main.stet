// The command: it reads the arguments and the list, and writes the results.
import cli
import io
import system
import ./assets { Asset }
import ./chart/page
import ./dependencies { Links }
import ./outcome { Setup }
import ./proposal { Proposal }
import ./report
import ./results { Results }
import ./same_file
import ./saved_list
import ./ticks { Drive }
import ./units { ByteCount, WrittenSize, WrittenSpeed, WrittenTime, size_text }

// Charts the bytes delivered against the bytes that a game needs, and finds the shortest loading
// screen that keeps play from stalling.
//
// ASSETS is a CSV file in read order, or - for standard input. Its columns are name, size,
// unpack_ms (how long unpacking takes) and needed_ms (when play first needs the asset). For
// --reorder, a column called after may name the assets to be read first, separated by semicolons.
data Options {
  list: cli.FileOrDash,
  drives: Speeds,                // a drive's speed, such as 100MB/s; repeat it to compare
  buffer: WrittenSize,           // the buffer's size, such as 64MB
  loading_screen: WrittenTime?,  // show the stalls that a loading screen this long leaves
  names: LateLimit = 16,         // how many late assets to name in each panel
  out: cli.File?,                // save the SVG here, and print a summary in its place
  reorder: cli.File?,            // save the list here, in order of need if that's better
  top: LateLimit?,               // list no more late assets than this for each drive in the summary
}

type Speeds = List<WrittenSpeed> where it.size > 0
type LateLimit = Int where it >= 1  // the most late assets to show, in a panel or a table

Options is cli.Cli {
  list as "ASSETS",
  drives as "-d --drive SPEED",
  buffer as "-b --buffer SIZE",
  loading_screen as "-l --loading-screen MS",
  names as "-n --names N",
  out as "-o --out FILE",
  reorder as "--reorder FILE",
  top as "--top N"
}

const exit_too_large: u8 = 1
const exit_bad_input: u8 = 2
const exit_output_lost: u8 = 3

fn main() -> u8 {
  options = cli.read<Options>("loadchart", reject_repeats: true) catch e { return cli.report(e) }
  text = read_list(options.list.path()) catch e { return complain(exit_bad_input, "{e}") }
  list = assets.parse(text) catch e { return complain(exit_bad_input, "{e}") }
  clash = options.paths().find_clash(text) catch e { return complain(exit_output_lost, "{e}") }
  if clash is some(found) { return complain(exit_bad_input, found.message) }
  reordering = read_reordering(options, text) catch e { return complain(exit_bad_input, "{e}") }

  setup = Setup {
    assets: list,
    buffer: options.buffer.bytes,
    loading_screen: options.loading_screen?.ms else 0,
  }

  too_large = assets.too_large(setup.assets, setup.buffer)
  if not too_large.is_empty() { return name_too_large(too_large, setup.buffer) }

  given = Results(setup, options.drives.map(speed => Drive { speed: speed.bytes_per_second }))

  // The list is saved first, so that it's there even if the chart's reader goes away.
  proposed = reordering.map(one => one.save(given)) catch e {
    return complain(exit_output_lost, "{e}")
  }

  write_results(options, given, proposed) catch e { return complain(exit_output_lost, "{e}") }

  0
}

fn Options.paths(self) -> same_file.Paths {
  same_file.Paths { list: @list.path(), chart: @out?.path(), saved_list: @reorder?.path() }
}

// Reads standard input if there's no path.
fn read_list(path: Path?) -> Text {
  io.reader_or_stdin(path).read_all().into_text() else fail assets.ListError.not_utf8
}

// Only --reorder looks at the dependencies, or keeps the list's text once it's been read.
data Reordering { file: Path, list: Text, links: List<Links> }

fn read_reordering(options: Options, take list: Text) -> Reordering? {
  file = try options.reorder?.path()
  links = dependencies.parse(list)
  Reordering { file, list, links }
}

fn Reordering.save(self, given: Results) -> Proposal {
  proved require every asset in given.setup.assets { asset.size <= given.setup.buffer }
  proved require assets.is_countable(given.setup.assets)

  proposed = Proposal(given, @links)
  io.save_or_print(@file, add => add(saved_list.in_order(@list, proposed.saved_order)))
  proposed
}

fn write_results(options: Options, given: Results, proposed: Proposal?) {
  out = options.out?.path()
  io.save_or_print(out, add => add(page.draw(given, proposed, options.names)))

  // The summary would spoil a chart that went to the same place.
  if out is some(file) and not same_file.is_stdout(file) {
    io.with_stdout(add => add(report.summary(given, proposed, options.top)))
  }
}

// Each of these has to be named, so --top doesn't cut this list.
fn name_too_large(too_large: [Asset], buffer: ByteCount) -> u8 {
  for asset in too_large {
    sizes = "it's {size_text(asset.size)}, and the buffer holds {size_text(buffer)}"
    _ = complain(exit_too_large, "{asset.name} is too large: {sizes}")
  }

  exit_too_large
}

fn complain(exit_code: u8, message: Str) -> u8 {
  io.report(exit_code, "loadchart: {system.unquoted_line(message)}")
}
