// These tests run the real main on a fake terminal. Time is simulated, so waiting takes no time.
import clock { FakeRandom }
import sockets { FakeSignals }
import system { FakeEnv, FakeLog, FakeStdin, FakeStdout }
import unix { FakeTerminal }

with Env = FakeEnv.new(),
  Log = FakeLog.new(),
  Signals = FakeSignals.new(),
  Stdin = FakeStdin { input: [], stays_open: true },
  Stdout, Console = FakeStdout.new(),
  Terminal = FakeTerminal.new()

test "q quits, and the terminal is put back" {
  // If the q were lost, the program would rightly keep running.
  run_as_written()
  Stdin.after(1s, "d")
  Stdin.after(2s, "q")
  expect main() == 0 and Terminal.mode is :normal
  expect Stdout.out.contains("PIPS")
}

test "Q quits too" {
  run_as_written()
  Stdin.after(1s, "Q")
  Stdin.after(2s, "\x03")  // If the Q is ignored, this ends the program with another status.
  expect main() == 0
}

test "Ctrl-C isn't a success" {
  run_as_written()
  Stdin.after(1s, "\x03")
  expect main() == 130
}

test "the terminal is put back after SIGTERM" {
  run_as_written()  // If the signal were lost, the program would rightly keep running.
  Signals.after(1s, :term)
  _ = main()
  expect Terminal.mode is :normal and Signals.exit_signal == :term
}

test "it says so if there's no terminal" {
  Terminal.attached = false
  expect main() == 1 and Log.lines.any(line => line.contains("can't use the terminal"))
}

test "a seed chooses the throws" {
  run_as_written()
  Stdin.after(1s, "q")
  with Env = FakeEnv { arguments: ["--seed", "5"] } { expect main() == 0 }
  expect Stdout.out.contains("Have exactly 4 on sky")
}

test "without a seed, games start differently" with Random = FakeRandom.new() {
  run_as_written()
  for _ in 0..8 {
    Stdin.after(1s, "q")
    expect main() == 0
  }

  expect ["north", "east", "south", "west"].count(way => Stdout.out.contains(way)) > 1
}
