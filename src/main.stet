// The command: reads a chart, and prints how many crosses each color has.
import cli
import io
import system
import ./chart

// Plans the needle's route through a cross-stitch chart.
data Options {
  chart: cli.File,  // the chart to stitch
}

Options is cli.Cli { chart as "CHART" }

// Prints the message on standard error, with any control characters escaped, and returns the code.
fn report_error(exit_code: u8, message: Str) -> u8 {
  io.report(exit_code, "needle: {system.unquoted_line(message)}")
}

fn main() -> u8 {
  options = cli.read<Options>("needle") catch e { return cli.report(e) }
  text = io.read_text(options.chart.path()) catch e { return report_error(2, "{e}") }
  pattern = chart.parse(text) catch e {
    return report_error(1, "{options.chart.text()}: {e.message()}")
  }

  for floss in pattern.flosses { Console.print("{floss.name}: {floss.crosses.size}") }
  0
}
