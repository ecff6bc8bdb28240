// Runs the built program, PROGRAM, on a terminal of its own. The station has a whole night of hits,
// seven million of them, and more are added as it runs.
import exec
import io
import net
import settings
import tasks
import extra/tui

// Plays the program's output on `screen`, which is a terminal emulator, until that shows `text`.
fn wait_for(terminal: net.Conn, edit screen: tui.Pane, text: Str) {
  while not screen.frame(0).text().contains(text) {
    output = tasks.limit_waits(60s, () => terminal.next()) catch _ { none }
    _ = screen.push(output else panic("it didn't show {text}, but {screen.frame(0).text()}"))
  }
}

fn make_station() {
  programs = Env.get("BIN") else panic("BIN isn't set")
  maker: Path = "{programs}/sample-station"
  command: Command = "{maker} peak --past 720 --live 0"
  :started(child) = exec.start(command, exec.Start {}) else panic("sample-station didn't start")
  if not exec.wait_for_end(child) is :exited(0) { panic("sample-station failed") }
}

// A shower at each of these seconds after noon on 1 January 2200, which are sure to be the latest.
fn add_showers(from: Int, to: Int) {
  lines = List.filled_by(to - from, n => "{7258161600 + from + n}\n").join("")
  for name in ["B", "D", "G"] { io.append_lines("peak/hits/{name}.txt", lines) }
}

fn main() {
  make_station()
  program = settings.program("PROGRAM") else panic("PROGRAM isn't set")
  options = exec.Start {
    input: :terminal,
    output: :terminal,
    rows: 24,
    columns: 80,
    input_permit: exec.any_input(),
  }

  :started(child) = exec.start("{program} peak", options) else panic("it didn't start")
  terminal = Exec.stream(child, :input) else panic("it has no terminal")
  var screen = tui.Pane.new(80, 24, 0)
  wait_for(terminal, edit screen, "▲▲▲▲▲")
  terminal.add("g".bytes)
  wait_for(terminal, edit screen, "100%┤")

  // A second of hits from 2200 doesn't move the present, but a minute of them does.
  add_showers(0, 2)
  wait_for(terminal, edit screen, "Ahead, after a break of over an hour: B D G")
  add_showers(2, 61)
  wait_for(terminal, edit screen, "Last shower 12:01:00: B D G")

  terminal.add("x".bytes)
  wait_for(terminal, edit screen, "removed")
  terminal.add("s".bytes)
  wait_for(terminal, edit screen, "Wrote saved/")
  [saved] = io.list_names("peak/saved") else panic("there should be one saved file")
  if not io.read_text("peak/saved/{saved}").contains("# Removed: A\n") { panic("A isn't removed") }

  terminal.add("q".bytes)

  // Read to the end, since it can't end while the terminal's buffer is full.
  while tasks.limit_waits(60s, () => terminal.next()) is not none {}
  if not exec.wait_for_end(child) is :exited(0) { panic("it didn't end cleanly") }
}
