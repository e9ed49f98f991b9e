// A list that was once long has to convert as fast as one that never was, since it's charged the
// same. The counts can't show that, so this uses the clock.

import tuninglist { Layout, TuningList }

const long_size = 1_000_000
const short_size = 100

// This is far more than noise, and far less than the ratio of the two sizes.
const most_slowdown = 20

type Shrinking = popping | clearing

fn main() {
  var queue = TuningList.of(List.filled(short_size, 0))
  for item in 0..long_size { queue.push_front(item) }
  for _ in 0..long_size { queue.pop_front() }
  check("a drained queue", queue, (edit list) => serve_and_type(edit list))

  for shrinking in Shrinking.all {
    for source in Layout.all {
      for target in Layout.all {
        name = "a {source.title} that converts to a {target.title} after {shrinking}"
        check(name, shrunk(source, shrinking), (edit list) => go_between(edit list, source, target))
      }
    }
  }
}

fn shrunk(layout: Layout, shrinking: Shrinking) -> TuningList<Int> {
  var list = TuningList.of(List.filled(long_size, 0))
  list.lock(layout)
  match shrinking {
    :popping => while list.size() > short_size { list.pop() }
    :clearing => {
      list.clear()
      for item in 0..short_size { list.push(item) }
    }
  }

  list
}

// The edits move a ring's start and a gap buffer's gap, so that each conversion has work to do.
fn go_between(edit list: TuningList<Int>, source: Layout, target: Layout) {
  for layout in [target, source] {
    list.push(0)
    list.pop_front()
    list.lock(layout)
  }
}

// Takes an unlocked list to a ring, and then to a gap buffer.
fn serve_and_type(edit list: TuningList<Int>) {
  for item in 0..30 {
    list.push(item)
    list.pop_front()
  }

  if list.layout() != :ring { panic("a queue isn't a ring") }

  for item in 0..30 {
    list.insert(short_size / 2, item)
    list.remove(short_size / 2)
  }

  if list.layout() != :gap_buffer { panic("a list that's edited in one spot isn't a gap buffer") }
}

fn check(name: Str, take once_long: TuningList<Int>, round: fn(edit TuningList<Int>)) {
  usual = best_time(TuningList.of(once_long.to_list()), round)
  time = best_time(once_long, round)
  if time > usual * most_slowdown {
    Log.line("{name} took {time}, where a new list took {usual}")
    panic("a list that was once long is slow to convert")
  }
}

// The best batch leaves out a busy machine's pauses, and the one-off cost of freeing spare memory.
fn best_time(take list: TuningList<Int>, round: fn(edit TuningList<Int>)) -> Duration {
  var best = 1h
  for _ in 0..10 {
    start = Clock.monotonic()
    for _ in 0..100 { round(edit list) }
    best = min(best, Clock.monotonic() - start)
  }

  best
}
