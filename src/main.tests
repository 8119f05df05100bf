// These tests run the real main on a fake terminal. Time is simulated, so waiting takes no time.
import sockets { FakeSignals }
import system { FakeEnv, FakeLog, FakeStdin, FakeStdout }
import unix { FakeTerminal }

with Env = FakeEnv.new(),
  Log = FakeLog.new(),
  Signals = FakeSignals.new(),
  Stdin = FakeStdin { input: [], stays_open: true },
  Stdout, Console = FakeStdout.new(),
  Terminal = FakeTerminal.new()

test "q twice quits, and the terminal is put back" {
  // If the q were lost, the program would rightly keep running.
  run_as_written()
  Stdin.after(1s, "\r")
  Stdin.after(2s, "qq")
  expect main() == 0 and Terminal.mode is :normal
  expect Stdout.out.contains("Carpenter")
}

test "one q quits from the opening letter" {
  run_as_written()
  Stdin.after(1s, "q")
  expect main() == 0
}

test "--workshop chooses the game" {
  run_as_written()
  Env.arguments = ["--workshop", "4821"]
  Stdin.after(1s, "\r")
  Stdin.after(2s, "qq")
  expect main() == 0 and Stdout.out.contains("No. 4821")
}

test "without --workshop, chance chooses the game" {
  run_as_written()
  drawn = each(4820, 77_776)
  Random.below.answer_next(drawn)
  Stdin.after(1s, "\r")
  Stdin.after(2s, "qq")
  expect main() == 0 and Stdout.out.contains("No. {drawn + 1}")
}

test "a workshop that isn't a number is refused before the screen is taken over" {
  Env.arguments = ["--workshop", "seven"]
  expect main() == 2 and not Stdout.out.contains("Carpenter")
}

test "Ctrl-C quits at once, anywhere, and isn't a success" {
  run_as_written()
  Stdin.after(1s, each("", "\r", "\rk", "\rq") + "\x03")
  expect main() == 130
}

test "the terminal is put back after SIGTERM" {
  run_as_written()  // If the signal were lost, the program would rightly keep running.
  Signals.after(1s, :term)
  _ = main()
  expect Terminal.mode is :normal and Signals.exit_signal == :term
}

test "it says so if there's no terminal" {
  Terminal.attached = false
  expect main() == 1 and Log.lines.any(line => line.contains("can't use the terminal"))
}
