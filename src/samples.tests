// The charts and the settings that many tests share.
import ./chart
import ./grid { Slant }
import ./plan { Plan }
import ./supplies { Centimeters, Supplies }
import ./thread { Limits }

pub const fox: Str = embed "../charts/fox.txt"

// These are the command's defaults, and the limits that they put on a newly cut thread.
pub const usual_supplies = Supplies { thread: 45, tail: 4, count: 14 }
pub const usual_limits = Limits { length: 203_937, jump: 3 }

// Plans the chart on the usual settings, apart from any that are given.
pub fn plan_of(
  text: Str,
  thread: Centimeters = usual_supplies.thread,
  top: Slant = :backslash,
  reuse: Centimeters? = none,
) -> Plan {
  plan.make(chart.parse(text), Supplies { ..usual_supplies, thread }, usual_limits.jump, top, reuse)
}
