// The option --streak, and the games that it starts. For what they save, see keeper.tests.
import sockets { FakeSignals }
import system { FakeEnv, FakeLog, FakeStdin, FakeStdout }
import unix { FakeTerminal }
import server/scenarios { run_command }
import ./driving { expect_shown, open_game, screen_of, win_once_with_seed_5 }
import ./flock { Flock }
import ./main
import ./sitting { Sitting }
import ./tally { HeadStart }

test "the help gives --streak and its range" with scenarios {
  scenarios.run(main.main, autostart: false, () => {
    help = run_command("--help")
    expect help.exit_code == 0
    expect help.stdout.lines().any(line => line.contains("--streak N") and line.contains("0 to 15"))
  })
}

test "a streak that isn't from 0 to 15 is refused before the screen is taken over"
    with Log = FakeLog.new(),
      Signals = FakeSignals.new(),
      Stdin = FakeStdin { input: [], stays_open: true },
      Stdout, Console = FakeStdout.new(),
      Terminal = FakeTerminal.new() {
  run_as_written()
  value: List<Text> = each(["16"], ["-1"], ["two"], [], [""], ["1.5"], ["99999999999999999999"])
  with Env = FakeEnv { arguments: ["--streak"] + value } { expect main.main() == 2 }
  expect Log.lines.any(line => line.contains("--streak")) and Stdout.out.is_empty()
}

test "a streak of 0 is the ordinary game" with scenarios {
  scenarios.run(main.main, autostart: false, () => {
    pips = open_game("--seed 5 --streak 0")
    expect screen_of(pips) == screen_of(open_game("--seed 5"))
    win_once_with_seed_5(pips)
    expect_shown(pips, ["4 on top, as promised."])
  })
}

test "a head start of 15 gives the fastest throw and no points, and so does the next die" {
  var sitting = Sitting.new(5, head_start: 15)
  for _ in 0..2 {
    sitting.wait_beats(8)
    sitting.expect_shown(["Streak 15", "Best 15", "Score 0", "High 0", "Pot 0", "Move to start."])
    sitting.expect_shown(["Rolls in 3s", "Lands in 15s"])
    sitting.expect_shown(["Call: 2 on snow", "At the roll: 1", "Optional bonus: +10"])
    dealt = sitting.playing.round
    expect dealt.flock == Flock.new() and dealt.throw.rolls.size == 4

    sitting.play(" ", 15)
    sitting.expect_shown(["The streak ends at 15."])
    sitting.press(" ")
  }
}

test "the first throw has the time of the streak that it starts at" {
  (streaks, roll, landing) =
    each(([1, 2], 8, 24), ([3, 5], 7, 21), ([6, 9], 5, 20), ([10, 14], 4, 20))
  var sitting = Sitting.new(5, HeadStart(streaks[each(0..2)]))
  sitting.expect_shown(["Rolls in {roll}s", "Lands in {landing}s"])
}

test "a streak climbs from its head start, and a new die goes back to that" {
  var sitting = Sitting.new(7, head_start: 2)
  sitting.play("dwdw", 24)
  expect sitting.playing.outcomes == [:missed, :missed]
  sitting.expect_shown(["Streak 3", "Best 3", "Score 10", "High 10"])
  sitting.press(" ")
  sitting.expect_shown(["Lands in 21s"])
  sitting.play(" ", 21)
  sitting.expect_shown(["The streak ends at 3."])
  sitting.press(" ")
  sitting.expect_shown(["Streak 2", "Best 3", "Score 0", "High 10", "Lands in 24s"])
}
