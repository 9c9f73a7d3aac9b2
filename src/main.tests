// These tests run the real main on a fake terminal. Time is simulated, so waiting takes no time.
import sockets { FakeSignals }
import system { FakeEnv, FakeLog, FakeStdin, FakeStdout }
import unix { FakeTerminal }

with Env = FakeEnv.new(),
  Log = FakeLog.new(),
  Signals = FakeSignals.new(),
  Stdin = FakeStdin { input: [], stays_open: true },
  Stdout, Console = FakeStdout.new(),
  Terminal = FakeTerminal.new()

test "q quits, and the terminal is put back" {
  // If the q were lost, the program would rightly keep running.
  run_as_written()
  Stdin.after(1s, "?")
  Stdin.after(2s, "qq")
  expect main() == 0 and Terminal.mode is :normal
  expect Stdout.out.contains("Clover Meadow")
}

test "--seed chooses the country" {
  run_as_written()
  Env.arguments = ["--seed", "987654321"]
  Stdin.after(1s, "\rey\rey")
  Stdin.after(2s, "qq")
  expect main() == 0 and Stdout.out.contains("987654321")
}

test "a seed has to be an integer that's in range" {
  (seed, message) = each(
    ("x", "--seed has to be an integer"),
    ("-1", "--seed is out of range"),
    ("18446744073709551616", "--seed is out of range"),
  )

  Env.arguments = ["--seed", seed]
  expect main() == 2 and Log.lines.any(line => line.contains(message))
  expect Stdout.out.is_empty()
}

test "q is a success once the terminal has become too small" {
  run_as_written()
  Stdin.after(1s, "\r")
  Terminal.after(2s, 80, 23)
  Signals.after(2s, :winch)
  Stdin.after(3s, "q")
  expect main() == 0 and Stdout.out.contains("Enlarge it, or press q.")
}

test "Ctrl-C isn't a success" {
  run_as_written()
  Stdin.after(1s, "\x03")
  expect main() == 130
}

test "the terminal is put back after SIGTERM" {
  run_as_written()  // If the signal were lost, the program would rightly keep running.
  Signals.after(1s, :term)
  _ = main()
  expect Terminal.mode is :normal and Signals.exit_signal == :term
}

test "it says so if there's no terminal" {
  Terminal.attached = false
  expect main() == 1 and Log.lines.any(line => line.contains("can't use the terminal"))
}
