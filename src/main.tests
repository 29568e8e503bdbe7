// These tests run the real main on a fake terminal. Time is simulated, so waiting takes no time.
import sockets { FakeSignals }
import system { FakeEnv, FakeLog, FakeStdin, FakeStdout }
import unix { FakeTerminal }
import extra/tui
import ./color_math
import ./screens { square_named }

with Env = FakeEnv.new(),
  Log = FakeLog.new(),
  Signals = FakeSignals.new(),
  Stdin = FakeStdin { input: [], stays_open: true },
  Stdout, Console = FakeStdout.new(),
  Terminal = FakeTerminal.new()

test "q quits, and the terminal is put back" {
  // If the q were lost, the program would rightly keep running.
  run_as_written()
  Stdin.after(1s, "m")
  Stdin.after(2s, "q")
  expect main() == 0 and Terminal.mode is :normal
  expect Stdout.out.contains("Where to Pitch Tonight")
}

test "Ctrl-C isn't a success" {
  run_as_written()
  Stdin.after(1s, "\x03")
  expect main() == 130
}

test "the terminal is put back after SIGTERM" {
  run_as_written()  // If the signal were lost, the program would rightly keep running.
  Signals.after(1s, :term)
  _ = main()
  expect Terminal.mode is :normal and Signals.exit_signal == :term
}

test "it says so if there's no terminal" {
  Terminal.attached = false
  expect main() == 1 and Log.lines.any(line => line.contains("can't use the terminal"))
}

// Plays a valley on this kind of terminal, and returns what that shows after these keys.
fn shown_after(term: Str, valley: Str, keys: Str) -> tui.Frame {
  run_as_written()
  Env.vars["TERM"] = term
  Env.arguments = [valley]
  if not keys.is_empty() { Stdin.after(1s, keys) }
  Stdin.after(2s, "q")
  expect main() == 0

  var pane = tui.Pane.new(80, 24, 0)
  _ = pane.push(Stdout.out.cut_bytes("\x1b[?1049l").0)  // That's where it leaves the full screen.
  pane.frame(0)
}

test "with 256 colors, the meadow that she has searched is green" {
  keys = each("", "t\rx\rr") + "ddddd "  // A retry is on the same terminal.
  shown = screens.map_backgrounds(shown_after("xterm-256color", "8", keys))
  for label in ["C11", "D11", "E11", "F11", "G11", "H11", "I11"] {
    searched = shown.at(square_named(label))
    expect color_math.is_green_or_olive(searched)
    expect ["B11", "J11"].all(
      other => color_math.are_plainly_different(searched, shown.at(square_named(other)))
    )
  }
}

test "with 16 or 256 colors, the trees, the stream and the heights can be seen" {
  (term, valley, keys, labels, symbols) = each(
    ("xterm", "8", "", "D1 E1 A10 C10", "♣ ♣ ~~ ~←"),
    ("xterm", "8", "m", "A1 B1 A2 B2", "10 11 7 8"),
    ("xterm-256color", "1", "t\r", "D1 E1", "♣ ♣"),
  )
  shown = shown_after(term, valley, keys)
  glyphs = screens.map_glyphs(shown.text())
  expect labels.words().map(label => glyphs.at(square_named(label)).trim()).join(" ") == symbols
  expect screens.invisible_text(shown) == []
}

test "a valley that isn't a number, or is too large, is refused" {
  (valley, problem) =
    each(("x", "has to be an integer"), ("4294967296", "must be from 0 to 4294967295"))
  Env.arguments = [valley]
  expect main() == 2 and Log.lines == ["pitch: VALLEY {problem} (see --help)"]
}
