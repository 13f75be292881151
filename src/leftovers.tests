import ./grid { Square }
import ./samples { usual_limits, usual_supplies }
import ./thread { cross_length }
import ./trip { Trip }

// Sews one lone cross with each start.
fn lone_crosses(starts: Int, shortest: Centimeters?) -> List<Thread> {
  reuse = shortest.map(length => Reuse { shortest: length, supplies: usual_supplies })
  var threads = List<Thread>()
  for _ in 0..starts {
    var next = next_thread(threads, cross_length, usual_limits, reuse)
    next.sew(0, Trip { start: Square { x: 0, y: 0 }, top: :backslash, is_rightward: true }, 1)
    threads.push(next)
  }

  threads
}

fn millimeters_at_start(threads: [Thread]) -> List<Int> {
  threads.map(each_one => each_one.starting_length(usual_supplies).units)
}

test "a lone cross leaves 36.1 cm, and what that leaves is used again in turn" {
  threads = lone_crosses(6, 15)
  expect millimeters_at_start(threads) == [450, 361, 272, 183, 450, 361]
  expect threads.map(each_one => each_one.is_newly_cut())
    == [true, false, false, false, true, false]
}

test "a leftover has two tails of its own" {
  // 281 mm are 154.88 squares.
  expect lone_crosses(2, 15)[1].limits == Limits { length: 154_881, jump: 3 }
}

test "a leftover of just the length asked for is used, and a shorter one isn't" {
  expect millimeters_at_start(lone_crosses(3, 27.2)) == [450, 361, 272]
  expect millimeters_at_start(lone_crosses(3, 27.3)) == [450, 361, 450]
}

test "nothing is reused unless it's asked for, or if more than a thread is" {
  expect lone_crosses(3, each(none, 45, 50)).all(each_one => each_one.is_newly_cut())
}

test "a leftover that would run out is thrown away, however little was asked for" {
  // 94 mm leave 5.
  expect millimeters_at_start(lone_crosses(6, each(0, 0.5))) == [450, 361, 272, 183, 94, 450]

  reuse = Reuse { shortest: 0, supplies: usual_supplies }
  expect next_thread(lone_crosses(1, 0), 154_881, usual_limits, reuse).leftover == 36.1
  expect next_thread(lone_crosses(1, 0), 154_882, usual_limits, reuse).is_newly_cut()
}
