import sim
import system { FakeDisk }
import tasks

with Fs, Disk, FileInfo, FileControl = FakeDisk.new()

test "a missing file means 0 and 0, and reading doesn't make it" {
  expect load("r") == Record { most_kept: 0, high: 0 } and Fs.files.is_empty()
}

test "a save keeps the higher of each number" (first: Record, second: Record) {
  run_as_written()
  save("r", first)
  expect load("r") == first
  save("r", second)
  expect load("r") == Record {
    most_kept: max(first.most_kept, second.most_kept),
    high: max(first.high, second.high),
  }
}

test "a file that isn't a record is neither read nor replaced" {
  contents = each(
    "hello",
    "",
    `{}`,
    `{"best":4}`,
    `{"most_kept":4,"high":240}`,
    `{"best":4,"high":24`,
    `{"best":-1,"high":240}`,
    `{"best":4,"high":99999999999999999999}`,
    `{"best":4,"high":240,"name":"Fly"}`,
  )
  io.save("r", contents)
  expect load("r") fails json.Error { .. }
  expect save("r", Record { most_kept: 1, high: 10 }) fails json.Error { .. }
  expect io.read_text("r") == contents
}

test "games that save at the same time lose nothing" {
  reached = [
    Record { most_kept: 9, high: 90 },
    Record { most_kept: 4, high: 240 },
    Record { most_kept: 1, high: 10 },
  ]
  simulate(only: [], () => { _ = tasks.map_index(3, at => save("r", reached[at])) })
  expect load("r") == Record { most_kept: 9, high: 240 }
}

test "a crash or a failing disk during a save leaves the old record or the new one" {
  (earlier, later) = (Record { most_kept: 1, high: 10 }, Record { most_kept: 4, high: 240 })
  save("r", earlier)
  whole = [earlier, later].map(version => json.encode(version).into_bytes())
  always(
    () => Fs.files.get("r") is some(contents) and whole.has(contents),
    () => {
      simulate(() => sim.with_crashes(() => {
        save("r", later) catch _ {}
      }))
    },
  )

  // Nothing that was left behind stops the next save.
  save("r", later)
  expect load("r") == later
}
