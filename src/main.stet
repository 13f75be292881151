// The command: reads a chart, saves an animation of its route, and prints how many threads each
// color takes.
import cli
import io
import system
import ./chart { Chart, ChartError }
import ./grid { Slant }
import ./output { OutputError }
import ./picture
import ./plan { TooShort }
import ./supplies { Centimeters, ClothCount, Supplies }
import ./thread { Jump }
import ./thread_count
import ./timeline { Speed }

// Plans the needle's route through a cross-stitch chart.
data Options {
  chart: cli.File,           // the chart to stitch
  out: cli.File,             // where to save the animation
  thread: Centimeters = 45,  // the length that each thread is cut to
  jump: Jump = 3,            // the longest jump allowed behind the cloth
  tail: Centimeters = 4,     // the length to keep at each end of a thread, for fastening
  reuse: Centimeters?,       // start again with a leftover that's at least this long
  count: ClothCount = 14,    // the cloth's squares to the inch
  top: Slant = :backslash,   // how the top diagonal slants
  speed: Speed = 8,          // how many diagonals the animation sews in a second
}

Options is cli.Cli {
  chart as "CHART",
  out as "SVG",
  thread as "--thread CM",
  jump as "--jump SQUARES",
  tail as "--tail CM",
  reuse as "--reuse CM",
  top as "--top"
}

type UnreadableChart { cause: io.Error }

fn read_chart(options: Options) -> Chart {
  text = io.read_text(options.chart.path()) catch cause { fail UnreadableChart { cause } }
  output.protect_chart(options.chart, options.out)
  chart.parse(text)
}

fn run(options: Options) {
  pattern = read_chart(options)
  supplies = Supplies { thread: options.thread, tail: options.tail, count: options.count }
  planned = plan.make(pattern, supplies, options.jump, options.top, options.reuse)
  svg = picture.svg(planned, options.speed)

  destinations = output.destinations_for(options.out)
  destinations.save_svg(svg)
  destinations.print_count(thread_count.text(planned))
}

// `cli.report` gives a bad option the same code as `refused`.
table Exit      | code: u8 {
  done          | 0
  chart_mistake | 1
  refused       | 2
  cannot_write  | 3
}

// Prints the message on standard error, with any control characters escaped, and returns the code.
fn report(exit: Exit, message: Str) -> u8 {
  io.report(exit.code, "needle: {system.unquoted_line(message)}")
}

fn report_bad_option(message: LogLine) -> u8 { cli.report(cli.invalid("needle", message)) }

fn main() -> u8 {
  // The route is planned and drawn with the options just as they were given.
  claim before plan.make(_, given, jump, top, reuse) {
    any cli.read<Options>(_, _, _, _, _) returned asked {
      given == Supplies { thread: asked.thread, tail: asked.tail, count: asked.count }
        and jump == asked.jump
        and top == asked.top
        and reuse == asked.reuse
    }
  }

  claim before picture.svg(_, speed) {
    any cli.read<Options>(_, _, _, _, _) returned asked { speed == asked.speed }
  }

  // There's only one plan, so the picture and the thread count show the same one.
  claim plan.make.calls.size <= 1

  // Nothing is saved over the chart.
  claim never uses files except [files.read, io.save_or_print]
  claim before io.save_or_print(out, _) {
    any io.read_text(source, _) returned _ {
      out is some(target) and io.is_same_file(source, target) returned false
    }
  }

  // Nor is anything saved over a file that has something in it, unless it was named as an SVG.
  claim before io.save_or_print(out, _) {
    out is some(target) and any cli.read<Options>(_, _, _, _, _) returned asked {
      identical(target, asked.out.path())
        and (asked.out.text().lower_ascii().ends_with(".svg")
          or last io.stat(target) returned none
          or (last io.stat(target) returned some(file) and (file.kind != :file or file.size == 0)))
    }
  }

  options = cli.read<Options>("needle") catch e { return cli.report(e) }
  run(options) catch e {
    return match e {
      UnreadableChart(unreadable) => report(:refused, "{unreadable.cause}")
      ChartError(mistake) => report(:chart_mistake, "{options.chart.text()}: {mistake.message()}")
      TooShort(short) => report_bad_option("--thread is too short for {short.needed} and two tails")
      OutputError(:is_the_chart) => report_bad_option("SVG is the same file as CHART")
      OutputError(:would_replace) => report(
        :refused,
        "{options.out.text()} already has something in it, and only .svg files are replaced",
      )
      OutputError(:stderr_lost) => Exit.cannot_write.code  // There's nowhere left to say so.
      io.Error(cause) => report(:cannot_write, "{cause}")
    }
  }

  Exit.done.code
}
