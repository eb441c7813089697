// The command: it reads the arguments and the list, and writes the results.
import cli
import file_details
import io
import system
import ./assets { Asset }
import ./chart/page
import ./dependencies { Links }
import ./outcome { Outcome, Setup }
import ./proposal { Proposal }
import ./report
import ./saved_list
import ./ticks { Drive }
import ./units { ByteCount, WrittenSize, WrittenSpeed, WrittenTime, size_text }

// Charts the bytes delivered against the bytes that a game needs, and finds the shortest loading
// screen that keeps play from stalling.
//
// ASSETS is a CSV file in read order, or - for standard input. Its columns are name, size,
// unpack_ms (how long unpacking takes) and needed_ms (when play first needs the asset). For
// --reorder, a column called after may name the assets to be read first, separated by semicolons.
data Options {
  list: cli.FileOrDash,
  drives: Speeds,                // a drive's speed, such as 100MB/s; repeat it to compare
  buffer: WrittenSize,           // the buffer's size, such as 64MB
  loading_screen: WrittenTime?,  // show the stalls that a loading screen this long leaves
  names: NameCount = 16,         // how many late assets to name in each panel
  out: cli.File?,                // save the SVG here, and print a summary in its place
  reorder: cli.File?,            // save the list here, in order of need if that's better
  top: NameCount?,               // list no more late assets than this for each drive in the summary
}

type Speeds = List<WrittenSpeed> where it.size > 0
type NameCount = Int where it >= 1

Options is cli.Cli {
  list as "ASSETS",
  drives as "-d --drive SPEED",
  buffer as "-b --buffer SIZE",
  loading_screen as "-l --loading-screen MS",
  names as "-n --names N",
  out as "-o --out FILE",
  reorder as "--reorder FILE",
  top as "--top N"
}

const exit_too_large: u8 = 1
const exit_bad_input: u8 = 2
const exit_output_lost: u8 = 3

fn main() -> u8 {
  options = cli.read<Options>("loadchart", reject_repeats: true) catch e { return cli.report(e) }
  text = read_list(options.list.path()) catch e { return complain(exit_bad_input, "{e}") }
  list = assets.parse(text) catch e { return complain(exit_bad_input, "{e}") }
  clash = find_clash(options, text) catch e { return complain(exit_output_lost, "{e}") }
  if clash is some(message) { return complain(exit_bad_input, message) }
  reordering = read_reordering(options, text) catch e { return complain(exit_bad_input, "{e}") }

  setup = Setup {
    assets: list,
    buffer: options.buffer.bytes,
    loading_screen: options.loading_screen?.ms else 0,
  }

  too_large = assets.too_large(setup.assets, setup.buffer)
  if not too_large.is_empty() { return name_too_large(too_large, setup.buffer) }

  outcomes = options.drives.map(speed => setup.run_on(Drive { speed: speed.bytes_per_second }))

  // The list is saved first, so that it's there even if the chart's reader goes away.
  proposed = reordering.map(one => one.save(setup, outcomes)) catch e {
    return complain(exit_output_lost, "{e}")
  }

  write_results(options, setup, outcomes, proposed) catch e {
    return complain(exit_output_lost, "{e}")
  }

  0
}

// Reads standard input if there's no path.
fn read_list(path: Path?) -> Text {
  io.reader_or_stdin(path).read_all().into_text() else fail assets.ListError.not_utf8
}

// Only --reorder looks at the dependencies, or keeps the list's text once it's been read.
data Reordering { file: Path, list: Text, links: List<Links> }

fn read_reordering(options: Options, take list: Text) -> Reordering? {
  file = try options.reorder?.path()
  links = dependencies.parse(list)
  Reordering { file, list, links }
}

fn Reordering.save(self, setup: Setup, outcomes: [Outcome]) -> Proposal {
  proved require every asset in setup.assets { asset.size <= setup.buffer }
  proved require assets.is_countable(setup.assets)

  proposed = Proposal(setup, @links, outcomes)
  io.save_or_print(@file, add => add(saved_list.in_order(@list, proposed.saved_order)))
  proposed
}

// Says what's wrong, if an output would take the place of the list or of another output.
fn find_clash(options: Options, list: Str) -> Text? {
  out = options.out?.path()
  if out is some(chart) and would_replace_list(options, list, chart) {
    return "--out would overwrite the list of assets"
  }

  saved = try options.reorder?.path()
  if would_replace_list(options, list, saved) {
    "--reorder would overwrite the list of assets"
  } else if io.is_same_file(saved, "/dev/stdout") {
    "--reorder can't be standard output"
  } else if out is some(chart) and is_same_output(saved, chart) {
    "--reorder and --out can't be the same file"
  } else {
    none
  }
}

// Unlike `io.is_same_file`, this doesn't need the file to exist yet, even if a link leads to it.
fn is_same_output(first: Path, second: Path) -> Bool {
  if io.stat(first) is not none or io.stat(second) is not none {
    return io.is_same_file(first, second)
  }

  one = file_details.resolve_link(first)
  other = file_details.resolve_link(second)
  io.is_within(one, other) and io.is_within(other, one)
}

fn would_replace_list(options: Options, list: Str, out: Path) -> Bool {
  if options.list.path() is some(input) {
    if io.is_same_file(input, out) { return true }
    if is_ordinary_file(input) { return false }
  }

  // A pipe or a descriptor doesn't say which file it was filled from, so that's known by what it
  // holds.
  found = io.stat(out) else return false
  found.kind is :file and found.size == list.size and io.read(out) == list.bytes
}

const descriptor_prefixes: List<Text> = ["/dev/stdin", "/dev/fd/", "/proc/"]

// A shell may pass a here-document in a file that it has already removed, which has no links.
fn is_ordinary_file(path: Path) -> Bool {
  if descriptor_prefixes.any(prefix => "{path}".starts_with(prefix)) { return false }
  found = file_details.metadata(path, follow: true) else return false
  found.kind is :file and found.links > 0
}

fn write_results(options: Options, setup: Setup, outcomes: [Outcome], proposed: Proposal?) {
  out = options.out?.path()
  io.save_or_print(out, add => add(page.draw(setup, outcomes, options.names, proposed)))

  // The summary would spoil a chart that went to the same place.
  if out is some(file) and not io.is_same_file(file, "/dev/stdout") {
    io.with_stdout(add => add(report.summary(setup, outcomes, proposed, options.top)))
  }
}

// Each of these has to be named, so --top doesn't cut this list.
fn name_too_large(too_large: [Asset], buffer: ByteCount) -> u8 {
  for asset in too_large {
    sizes = "it's {size_text(asset.size)}, and the buffer holds {size_text(buffer)}"
    _ = complain(exit_too_large, "{asset.name} is too large: {sizes}")
  }

  exit_too_large
}

fn complain(exit_code: u8, message: Str) -> u8 {
  io.report(exit_code, "loadchart: {system.unquoted_line(message)}")
}
