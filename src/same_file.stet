// Which of the command's paths are the same file, so that no output lands on the list or on another
// output. Spelling doesn't tell, and there are three ways to know:
// - A file that exists is known by its identity on the disk, under any name or link.
// - An output that doesn't exist yet is known by the path that it would be saved at.
// - A list from a pipe or a descriptor doesn't say which file it came from, so that file is known
//   by what it holds.
import file_details
import io

// The list has no path if it's on standard input, and an output has none if it wasn't asked for.
pub data Paths { list: Path?, chart: Path?, saved_list: Path? }

pub table Clash   | message: Str {
  chart_on_list   | "--out would overwrite the list of assets"
  saved_on_list   | "--reorder would overwrite the list of assets"
  saved_on_stdout | "--reorder can't be standard output"
  saved_on_chart  | "--reorder and --out can't be the same file"
}

// `text` is what was read as the list.
pub fn Paths.find_clash(self, text: Str) -> Clash? {
  if @chart is some(chart) and @is_list(chart, text) { return :chart_on_list }

  saved = try @saved_list
  if @is_list(saved, text) { return :saved_on_list }
  if is_stdout(saved) { return :saved_on_stdout }
  if @chart is some(chart) and is_same_output(saved, chart) { return :saved_on_chart }
  none
}

pub fn is_stdout(output: Path) -> Bool { io.is_same_file(output, "/dev/stdout") }

fn Paths.is_list(self, output: Path, text: Str) -> Bool {
  if @list is some(list) {
    if io.is_same_file(list, output) { return true }

    // Its own file is known, so any other that holds the same text is only a copy.
    if is_ordinary_file(list) { return false }
  }

  found = io.stat(output) else return false
  found.kind is :file and found.size == text.size and io.read(output) == text.bytes
}

// Whether the path names a file that the user keeps, and not one that the shell passed the list in.
fn is_ordinary_file(path: Path) -> Bool {
  if is_descriptor(path) { return false }
  found = file_details.metadata(path, follow: true) else return false

  // A shell may pass a here-document in a file that it has already removed, which has no links.
  found.kind is :file and found.links > 0
}

// If the shell opened a descriptor from a file, its name leads there just as a link does, and only
// the spelling tells them apart. That file may be the shell's own copy of the list, so a descriptor
// is trusted no more than `-` is. /proc/ has each process's descriptors, as in /proc/self/fd/0.
fn is_descriptor(path: Path) -> Bool {
  ["/dev/stdin", "/dev/fd/", "/proc/"].any(prefix => "{path}".starts_with(prefix))
}

fn is_same_output(first: Path, second: Path) -> Bool {
  if io.stat(first) is not none or io.stat(second) is not none {
    return io.is_same_file(first, second)
  }

  // A save follows a link, even to a file that doesn't exist yet.
  is_same_path(file_details.resolve_link(first), file_details.resolve_link(second))
}

// Paths have no `==`, but `is_within` compares them in full, whether or not they exist. It's also
// true of a path that's below the other, and asking both ways rules that out.
fn is_same_path(first: Path, second: Path) -> Bool {
  io.is_within(first, second) and io.is_within(second, first)
}
