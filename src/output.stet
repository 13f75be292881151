// Decides where the SVG and the thread count go, and writes them there.
import cli
import io
import unix { Stderr }

// Any other failure here is an io.Error.
pub type OutputError =
  | is_the_chart
  | would_replace  // The file has something in it, and isn't named as an SVG.
  | stderr_lost

type Stream = stdout | stderr

fn Stream.write(self, text: Str) {
  match self {
    :stdout => io.write_stdout(text)
    :stderr => if Stderr.write(text) is not :done { fail OutputError.stderr_lost }
  }
}

type SvgTarget =
  | by_name(Path)     // A file there is replaced, while a pipe or a device is written to.
  | appended(Stream)  // The name is a link to this stream's file, which keeps what it has.

pub type Destinations { svg: SvgTarget, count: Stream }

// Fails if the SVG would be saved over the chart, whatever either is named.
pub fn protect_chart(chart: cli.File, out: cli.File) {
  if io.is_same_file(chart.path(), out.path()) { fail OutputError.is_the_chart }
}

// Only a `.svg` name replaces a file that has something in it.
fn can_write_by_name(out: cli.File) -> Bool {
  if out.text().lower_ascii().ends_with(".svg") { return true }
  file = io.stat(out.path()) else return true
  file.kind != :file or file.size == 0
}

// Call this just before saving, since the file may have been filled while the route was planned.
pub fn destinations_for(out: cli.File) -> Destinations {
  path = out.path()

  // The thread count would spoil an SVG that it followed.
  is_stdout = io.is_same_file(path, "/dev/stdout")
  count: Stream = if is_stdout { :stderr } else { :stdout }
  if can_write_by_name(out) { return Destinations { svg: :by_name(path), count } }

  // A link such as /dev/stdout stands for a stream that's appended to the file. The file's own name
  // doesn't, as in `needle chart.txt log >> log`.
  if io.stat_no_follow(path)?.kind == :link {
    if is_stdout { return Destinations { svg: :appended(:stdout), count } }
    if io.is_same_file(path, "/dev/stderr") {
      return Destinations { svg: :appended(:stderr), count }
    }
  }

  fail OutputError.would_replace
}

pub fn Destinations.save_svg(self, svg: Str) {
  match @svg {
    :by_name(path) => io.save_or_print(path, add => add(svg))
    :appended(stream) => stream.write(svg)
  }
}

pub fn Destinations.print_count(self, count: Str) { @count.write(count) }
