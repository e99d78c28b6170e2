// These tests run copies of the real main on a simulated machine, where they share a disk.
import io
import random
import unix
import server/scenarios {
  HostProcess, main_host, read_file, remove_file, set_disk_fault, wait, write_file,
}
import ./driving { expect_shown, open_game, play, screen_of, win_once_with_seed_5 }
import ./main

fn has_notice(pips: HostProcess) -> Bool { screen_of(pips).contains("Record not saved") }

fn quit(pips: HostProcess) {
  pips.type_text("q")
  expect pips.wait_for_exit(5s) == 0
}

fn win_four_with_seed_7(pips: HostProcess) {
  play(pips, [("asswwa", 12), ("ddddw", 12), (" aasa", 8), ("ww", 16)])
  play(pips, [(" aawwaaaaa", 8), ("w", 8), ("ss", 8), (" dd", 21)])
  expect_shown(pips, ["Best 4", "High 240"])
}

test "a record outlasts a kill, and a lower one from a game that began earlier" with scenarios {
  scenarios.run(main.main, autostart: false, () => {
    second = open_game("--seed 5 --record r")
    first = open_game("--seed 7 --record r")
    win_four_with_seed_7(first)
    play(first, [(" wwwww", 7), ("dssss", 14), (" ", 0)])
    expect_shown(first, ["Streak 0", "Score 0"])
    first.signal(:kill)
    for arguments in ["--record r", "--seed 7 --record r"] {
      expect_shown(open_game(arguments), ["Streak 0", "Score 0", "Best 4", "High 240"])
    }

    win_once_with_seed_5(second)
    expect_shown(second, ["Best 1", "High 10"])
    expect not has_notice(second) and read_file("r") == `{"best":4,"high":240}`
  })
}

test "the record is in the home folder, and a practice game neither reads nor saves"
    with scenarios {
  scenarios.run(main.main, autostart: false, settings: ["HOME=/home/fly"], () => {
    saved = `{"best":2,"high":30}`
    write_file("/home/fly/.pips-record", saved)
    expect_shown(open_game(""), ["Best 2", "High 30"])

    files = main_host().edit_disk(disk => copy disk.files)
    practice = open_game("--seed 7")
    expect_shown(practice, ["Best 0", "High 0"])
    win_four_with_seed_7(practice)
    expect not has_notice(practice) and main_host().edit_disk(disk => disk.files == files)
  })
}

test "a game with no options saves in the home folder" with scenarios {
  scenarios.run(main.main, autostart: false, settings: ["HOME=/home/fly"], () => {
    write_file("/home/fly/.profile", "")
    pips = open_game("")
    var rng = random.new(1)
    while not screen_of(pips).contains("Just right!") {
      is_lost = screen_of(pips).contains("Landed")
      pips.type_text(if is_lost { " " } else { ["w", "d", "s", "a"][rng.below(4)] })
      wait(10ms)
    }

    play(pips, [("", 24)])
    expect_shown(pips, ["Best 1"])
    expect read_file("/home/fly/.pips-record") is some(saved) and saved.starts_with(`{"best":1,`)
  })
}

test "with no home folder, the game opens and says that the record isn't saved" with scenarios {
  scenarios.run(main.main, autostart: false, settings: [each("HOME=", "TERM=xterm")], () => {
    expect has_notice(open_game(""))
  })
}

test "a file that isn't a record is left alone, and the game goes on" with scenarios {
  scenarios.run(main.main, autostart: false, () => {
    write_file("r", "hello")
    pips = open_game("--seed 5 --record r")
    expect has_notice(pips)
    win_once_with_seed_5(pips)
    expect_shown(pips, ["High 10", "Record not saved"])
    expect read_file("r") == "hello"
  })
}

test "once a file that isn't a record is deleted, a win is saved and ends the notice"
    with scenarios {
  scenarios.run(main.main, autostart: false, () => {
    write_file("r", "hello")
    pips = open_game("--seed 5 --record r")
    expect has_notice(pips)
    remove_file("r")
    win_once_with_seed_5(pips)
    expect not has_notice(pips) and read_file("r") == `{"best":1,"high":10}`
  })
}

test "a record may have 4096 bytes, and a longer file is left alone" with scenarios {
  (size, best, high, is_refused) = each((4096, 2, 30, false), (4097, 0, 0, true))
  scenarios.run(main.main, autostart: false, () => {
    contents = `{"best":2,"high":30}`.pad_end(size)
    write_file("r", contents)
    pips = open_game("--seed 5 --record r")
    expect_shown(pips, ["Best {best}", "High {high}"])
    expect has_notice(pips) == is_refused
    win_once_with_seed_5(pips)
    quit(pips)
    expect read_file("r") == contents
  })
}

test "a record in a missing folder isn't saved, whether Enter or the clock lands the die"
    with scenarios {
  seconds = each(23, 24)
  scenarios.run(main.main, autostart: false, () => {
    pips = open_game("--seed 5 --record nowhere/r")
    play(pips, [("waaw", seconds)])
    expect_shown(pips, ["Streak 1", "Score 10", "High 10", "Record not saved"])
    expect not main_host().edit_disk(disk => disk.is_folder("nowhere"))
  })
}

test "a higher score is saved by itself, and a save that works ends the notice" with scenarios {
  scenarios.run(main.main, autostart: false, () => {
    write_file("r", `{"best":9,"high":10}`)
    pips = open_game("--seed 7 --record r")
    set_disk_fault(:full)
    play(pips, [("asswwa", 12), ("ddddw", 12)])
    expect_shown(pips, ["High 20", "Record not saved"])
    expect read_file("r") == `{"best":9,"high":10}`

    set_disk_fault(:ok)
    play(pips, [(" aasa", 8), ("ww", 16)])
    expect_shown(pips, ["High 80"])
    expect not has_notice(pips) and read_file("r") == `{"best":9,"high":80}`
  })
}

test "a longer streak is saved by itself" with scenarios {
  scenarios.run(main.main, autostart: false, () => {
    write_file("r", `{"best":0,"high":500}`)
    win_once_with_seed_5(open_game("--seed 5 --record r"))
    expect read_file("r") == `{"best":1,"high":500}`
  })
}

test "a head start raises Best, but starting, losing and quitting save nothing" with scenarios {
  arguments = each("--streak 15", "--streak 15 --record r", "--seed 5 --streak 15")
  scenarios.run(main.main, autostart: false, settings: ["HOME=/home/fly"], () => {
    write_file("/home/fly/.pips-record", `{"best":2,"high":30}`)
    files = main_host().edit_disk(disk => copy disk.files)
    pips = open_game(arguments)
    expect_shown(pips, ["Streak 15", "Best 15", "Score 0", "Lands in 15s"])
    play(pips, [(" ", 15)])
    expect_shown(pips, ["The streak ends at 15."])
    pips.type_text(" ")
    expect_shown(pips, ["Streak 15", "Best 15", "Score 0", "Lands in 15s"])
    expect not has_notice(pips)
    pips.type_text("q")
    wait(1s)
    expect main_host().edit_disk(disk => disk.files == files)
  })
}

test "a head start saves just what was earned, beside an ordinary game's record" with scenarios {
  scenarios.run(main.main, autostart: false, () => {
    ordinary = open_game("--seed 7 --record r")
    ahead = open_game("--seed 7 --streak 2 --record r")
    play(ahead, [("dwdw", 24)])
    expect_shown(ahead, ["Streak 3", "Best 3", "High 10"])
    expect read_file("r") == `{"best":1,"high":10}`

    win_four_with_seed_7(ordinary)
    expect read_file("r") == `{"best":4,"high":240}`
    expect_shown(open_game("--streak 2 --record r"), ["Streak 2", "Best 4", "High 240"])
  })
}

test "two wins from a head start of 15 are saved as a streak of 2" with scenarios {
  scenarios.run(main.main, autostart: false, () => {
    pips = open_game("--seed 7 --streak 15 --record r")
    play(pips, [("wwdw", 15), (" wa", 15)])
    expect_shown(pips, ["Streak 17", "Best 17", "Score 20"])
    expect read_file("r") == `{"best":2,"high":20}`
    expect_shown(open_game("--seed 5 --record r"), ["Streak 0", "Best 2", "High 20"])
  })
}

test "a kill, a power cut or a bad disk at a landing leaves the old record or the new"
    with scenarios {
  set_time_limit(120s)
  scenarios.run(main.main, autostart: false, () => {
    write_file("r", `{"best":1,"high":10}`)
    pips = open_game("--seed 7 --record r")
    play(pips, [("asswwa", 12), ("ddddw", 11)])
    simulate(() => wait(2s))
    expect read_file("r") is some(`{"best":1,"high":10}` | `{"best":1,"high":20}`)
  })
}

fn move_folder(from: Path, to: Path) {
  main_host().run_function(() => io.rename(from, to) catch e { panic("it can't be moved: {e}") })
}

fn open_with_empty_folder(arguments: Str) -> HostProcess {
  main_host().edit_disk(disk => { disk.folders["m"] = true })
  open_game("{arguments} --record m/r")
}

// Starts with an empty folder `m`, moves it to `away`, and then sets a record that can't be saved.
fn win_with_folder_away() -> HostProcess {
  pips = open_with_empty_folder("--seed 5")
  move_folder("m", "away")
  win_once_with_seed_5(pips)
  expect has_notice(pips)
  pips
}

test "a save that failed is tried again on leaving" with scenarios {
  (key, exit_code) = each(("q", 0), ("\x03", 130))
  scenarios.run(main.main, autostart: false, () => {
    pips = win_with_folder_away()
    move_folder("away", "m")
    pips.type_text(key)
    expect pips.wait_for_exit(5s) == exit_code
    expect read_file("m/r") == `{"best":1,"high":10}`
    expect_shown(open_game("--seed 5 --record m/r"), ["Best 1", "High 10"])
  })
}

test "a save that failed is tried again at a wrong landing, which ends the notice" with scenarios {
  scenarios.run(main.main, autostart: false, () => {
    pips = win_with_folder_away()
    move_folder("away", "m")
    play(pips, [("  ", 24)])
    expect_shown(pips, ["5 on top, not 6."])
    expect not has_notice(pips) and read_file("m/r") == `{"best":1,"high":10}`
  })
}

test "a try on leaving makes no folder, and its failure doesn't change the exit status"
    with scenarios {
  (key, exit_code) = each(("q", 0), ("\x03", 130))
  scenarios.run(main.main, autostart: false, () => {
    pips = win_with_folder_away()
    pips.type_text(key)
    expect pips.wait_for_exit(5s) == exit_code
    expect not main_host().edit_disk(disk => disk.is_folder("m"))
  })
}

test "a try on leaving keeps the higher of each number, and leaves another kind of file alone"
    with scenarios {
  (found, left) = each(("hello", "hello"), (`{"best":3,"high":0}`, `{"best":3,"high":10}`))
  scenarios.run(main.main, autostart: false, () => {
    pips = win_with_folder_away()
    move_folder("away", "m")
    write_file("m/r", found)
    quit(pips)
    expect read_file("m/r") == left
  })
}

test "with nothing new to save, neither a landing nor leaving writes, even under the notice"
    with scenarios {
  starts_with_notice = each(false, true)
  scenarios.run(main.main, autostart: false, () => {
    if starts_with_notice { write_file("m/r", "hello") }
    pips = open_with_empty_folder("--seed 5 --streak 15")
    if starts_with_notice { remove_file("m/r") }
    changes = main_host().edit_disk(disk => disk.changes_tried)
    play(pips, [(" ", 15)])
    expect_shown(pips, ["The streak ends at 15."])
    expect has_notice(pips) == starts_with_notice
    quit(pips)
    expect read_file("m/r") is none and main_host().edit_disk(disk => disk.changes_tried) == changes
  })
}

test "a record that's deleted after a good save isn't put back" with scenarios {
  scenarios.run(main.main, autostart: false, () => {
    pips = open_game("--seed 5 --record r")
    win_once_with_seed_5(pips)
    remove_file("r")
    play(pips, [("  ", 24)])
    expect_shown(pips, ["5 on top, not 6.", "Best 1", "High 10"])
    expect not has_notice(pips)
    quit(pips)
    expect read_file("r") is none
  })
}

// Runs `act`, and waits for any save to end. In an outage, the record's folder is away meanwhile.
fn during(is_outage: Bool, act: fn()) {
  if is_outage { move_folder("m", "away") }
  act()
  wait(100ms)
  if is_outage { move_folder("away", "m") }
}

test "whatever failed before, each landing or leaving that can save leaves all that was reached"
    with scenarios {
  set_time_limit(120s)
  outages = List.filled_by(5, _ => each(false, true))
  scenarios.run(main.main, autostart: false, () => {
    pips = open_with_empty_folder("--seed 7")
    var saved: Text? = none

    // Two wins and two losses, each with the record that's been reached when it lands.
    throws: List<(List<(Str, Size)>, Str)> = [
      ([("asswwa", 12), ("ddddw", 12)], `{"best":1,"high":20}`),
      ([(" aasa", 8), ("ww", 16)], `{"best":2,"high":80}`),
      ([("  ", 24)], `{"best":2,"high":80}`),
      ([("  ", 24)], `{"best":2,"high":80}`),
    ]

    for at, (moves, reached) in throws {
      during(outages[at], () => play(pips, moves))
      if not outages[at] { saved = reached }
      expect read_file("m/r") == saved and has_notice(pips) == (saved != reached)
    }

    during(outages[4], () => quit(pips))
    if not outages[4] { saved = `{"best":2,"high":80}` }
    expect read_file("m/r") == saved
  })
}

test "a save that failed is tried again when a signal ends the game" with scenarios {
  signal: unix.SignalKind = each(:hup, :term)
  scenarios.run(main.main, autostart: false, () => {
    pips = win_with_folder_away()
    move_folder("away", "m")
    pips.signal(signal)
    expect pips.wait_for_exit(5s) == 128 + signal.number
    expect read_file("m/r") == `{"best":1,"high":10}`
  })
}

test "a save that failed is tried again when the clock lands the die, and not before"
    with scenarios {
  scenarios.run(main.main, autostart: false, () => {
    pips = win_with_folder_away()
    move_folder("away", "m")
    play(pips, [("\r  ", 22)])
    wait(1s)
    expect has_notice(pips) and read_file("m/r") is none
    expect_shown(pips, ["5 on top, not 6."])
    expect not has_notice(pips) and read_file("m/r") == `{"best":1,"high":10}`
  })
}

test "games that leave at the same time each save what they couldn't before" with scenarios {
  scenarios.run(main.main, autostart: false, () => {
    write_file("m/r", `{"best":0,"high":5}`)
    (higher, lower) = (open_game("--seed 7 --record m/r"), open_game("--seed 5 --record m/r"))
    during(is_outage: true, () => {
      win_four_with_seed_7(higher)
      win_once_with_seed_5(lower)
    })

    for pips in [higher, lower] { pips.type_text("q") }
    for pips in [higher, lower] { expect pips.wait_for_exit(5s) == 0 }
    expect read_file("m/r") == `{"best":4,"high":240}`
  })
}
