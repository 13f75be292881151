// The command: reads a chart, saves an animation of its route, and prints how many threads each
// color takes.
import cli
import io
import system
import unix { Stderr }
import ./chart
import ./grid { Slant }
import ./picture
import ./plan
import ./supplies { Centimeters, ClothCount, Supplies }
import ./thread { Jump }
import ./thread_count
import ./timeline { Speed }

// Plans the needle's route through a cross-stitch chart.
data Options {
  chart: cli.File,           // the chart to stitch
  out: cli.File,             // where to save the animation
  thread: Centimeters = 45,  // the length that each thread is cut to
  jump: Jump = 3,            // the longest jump allowed behind the cloth
  tail: Centimeters = 4,     // the length to keep at each end of a thread, for fastening
  reuse: Centimeters?,       // start again with a leftover that's at least this long
  count: ClothCount = 14,    // the cloth's squares to the inch
  top: Slant = :backslash,   // how the top diagonal slants
  speed: Speed = 8,          // how many diagonals the animation sews in a second
}

Options is cli.Cli {
  chart as "CHART",
  out as "SVG",
  thread as "--thread CM",
  jump as "--jump SQUARES",
  tail as "--tail CM",
  reuse as "--reuse CM",
  top as "--top"
}

// Prints the message on standard error, with any control characters escaped, and returns the code.
fn report_error(exit_code: u8, message: Str) -> u8 {
  io.report(exit_code, "needle: {system.unquoted_line(message)}")
}

type Destination = named_file | stdout | stderr | refused

// Decides where the SVG can go. Only a `.svg` name replaces a file that has something in it.
fn destination_for(name: Str, path: Path) -> Destination {
  if name.lower_ascii().ends_with(".svg") { return :named_file }
  file = io.stat(path) else return :named_file
  if file.kind != :file or file.size == 0 { return :named_file }

  // A link such as /dev/stdout stands for a stream that's appended to the file. The file's own name
  // doesn't, as in `needle chart.txt log >> log`.
  if io.stat_no_follow(path)?.kind != :link { return :refused }
  if io.is_same_file(path, "/dev/stdout") { return :stdout }
  if io.is_same_file(path, "/dev/stderr") { :stderr } else { :refused }
}

fn main() -> u8 {
  // The route is planned and drawn with the options just as they were given.
  claim before plan.make(_, given, jump, top, reuse) {
    any cli.read<Options>(_, _, _, _, _) returned asked {
      given == Supplies { thread: asked.thread, tail: asked.tail, count: asked.count }
        and jump == asked.jump
        and top == asked.top
        and reuse == asked.reuse
    }
  }

  claim before picture.svg(_, speed) {
    any cli.read<Options>(_, _, _, _, _) returned asked { speed == asked.speed }
  }

  // There's only one plan, so the picture and the thread count show the same one.
  claim plan.make.calls.size <= 1

  // Nothing is saved over the chart.
  claim never uses files except [files.read, io.save_or_print]
  claim before io.save_or_print(out, _) {
    any io.read_text(source, _) returned _ {
      out is some(target) and io.is_same_file(source, target) returned false
    }
  }

  // Nor is anything saved over a file that has something in it, unless it was named as an SVG.
  claim before io.save_or_print(out, _) {
    out is some(target) and any cli.read<Options>(_, _, _, _, _) returned asked {
      identical(target, asked.out.path())
        and (asked.out.text().lower_ascii().ends_with(".svg")
          or last io.stat(target) returned none
          or (last io.stat(target) returned some(file) and (file.kind != :file or file.size == 0)))
    }
  }

  options = cli.read<Options>("needle") catch e { return cli.report(e) }
  text = io.read_text(options.chart.path()) catch e { return report_error(2, "{e}") }
  is_overwrite = io.is_same_file(options.chart.path(), options.out.path()) catch e {
    return report_error(3, "{e}")
  }

  if is_overwrite {
    return cli.report(cli.invalid("needle", "SVG is the same file as CHART"))
  }

  pattern = chart.parse(text) catch e {
    return report_error(1, "{options.chart.text()}: {e.message()}")
  }

  supplies = Supplies { thread: options.thread, tail: options.tail, count: options.count }
  planned = plan.make(pattern, supplies, options.jump, options.top, options.reuse) catch e {
    return cli.report(cli.invalid("needle", "--thread is too short for {e.needed} and two tails"))
  }

  svg = picture.svg(planned, options.speed)

  // This is asked first, since saving replaces the file.
  is_printed = io.is_same_file(options.out.path(), "/dev/stdout") catch e {
    return report_error(3, "{e}")
  }

  // This is asked last, since the file may have been filled while the route was planned.
  name = options.out.text()
  destination = destination_for(name, options.out.path()) catch e { return report_error(3, "{e}") }
  match destination {
    :named_file => io.save_or_print(options.out.path(), add => add(svg)) catch e {
      return report_error(3, "{e}")
    }
    :stdout => io.write_stdout(svg) catch e { return report_error(3, "{e}") }
    :stderr => if Stderr.write(svg) is not :done { return 3 }
    :refused => {
      return report_error(2, "{name} already has something in it, and only .svg files are replaced")
    }
  }

  // The thread count would spoil an SVG that it followed.
  if is_printed {
    return if Stderr.write(thread_count.text(planned)) is :done { 0 } else { 3 }
  }

  io.write_stdout(thread_count.text(planned)) catch e { return report_error(3, "{e}") }
  0
}
