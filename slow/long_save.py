#!/usr/bin/env python3
"""Saves 45 million hits with the built panel, and times its answer on a real terminal.

Usage: slow/long_save.py PROGRAM. It needs about 2 GB in the temporary folder.
"""
import fcntl, json, os, pty, re, resource, select, signal, struct, subprocess, sys, tempfile, termios, time

MIDNIGHT = 1_799_280_000
END_OF_FRAME = b"\x1b[?2026l"


def make_station(folder):
    """Seven detectors with 600 hits a second for three hours, of which G stops at 02:58."""
    os.makedirs(f"{folder}/hits")
    settings = {
        "name": "Test Peak",
        "window_ns": 2000,
        "pressure": {"reference_hpa": 650, "shower_percent_per_hpa": -0.7, "hit_percent_per_hpa": -0.2},
        "detectors": [{"name": name, "east": 10 * at, "north": 0} for at, name in enumerate("ABCDEFG")],
    }
    with open(f"{folder}/station.json", "w") as file:
        json.dump(settings, file)
    with open(f"{folder}/pressure.txt", "w") as file:
        file.writelines(f"{MIDNIGHT + 60 * minute} 650\n" for minute in range(180))
    for at, name in enumerate("ABCDEFG"):
        lines = "".join(f"@.{n * 1_666_000 + at * 10_000:09}\n" for n in range(600))
        with open(f"{folder}/hits/{name}.txt", "w") as file:
            for second in range(178 * 60 if name == "G" else 180 * 60 + 5):
                file.write(lines.replace("@", str(MIDNIGHT + second)))


class Screen:
    """Just enough of a terminal to follow the panel, which only sends the cells that change."""

    def __init__(self, terminal):
        self.terminal, self.unread = terminal, b""
        self.rows = [[" "] * 80 for _ in range(24)]
        self.row = self.column = 0

    def play(self, output):
        frames, _, self.unread = (self.unread + output).rpartition(END_OF_FRAME)
        for numbers, command, char in re.findall(r"\x1b\[([ -?]*)([@-~])|(.)", frames.decode()):
            if command == "H":
                self.row, self.column = (int(number) - 1 for number in (numbers or "1;1").split(";"))
            elif command == "K":
                start = 0 if numbers == "2" else self.column
                self.rows[self.row][start:] = " " * (80 - start)
            elif char:
                self.rows[self.row][min(self.column, 79)] = char
                self.column += 1

    def wait_for(self, *texts):
        """Returns the time when it had all of these."""
        deadline = time.monotonic() + 120
        while True:
            shown = "\n".join("".join(row) for row in self.rows)
            if all(text in shown for text in texts):
                return time.monotonic()
            assert time.monotonic() < deadline, f"it didn't show {texts}, but\n{shown}"
            if select.select([self.terminal], [], [], 1)[0]:
                self.play(os.read(self.terminal, 65536))


def check_save(folder, disk_bytes, *answer):
    def limit_disk():
        signal.signal(signal.SIGXFSZ, signal.SIG_IGN)
        resource.setrlimit(resource.RLIMIT_FSIZE, (disk_bytes, disk_bytes))

    terminal, other_end = pty.openpty()
    fcntl.ioctl(terminal, termios.TIOCSWINSZ, struct.pack("4H", 24, 80, 0, 0))
    panel = subprocess.Popen([sys.argv[1], folder], stdin=other_end, stdout=other_end, preexec_fn=limit_disk)
    screen = Screen(terminal)
    try:
        screen.wait_for("Sky steady")
        os.write(terminal, b"m" + b"\x1b[D" * 180)
        screen.wait_for("00:00:00  Learning")
        os.write(terminal, b"s")
        pressed = time.monotonic()
        shown = screen.wait_for(*answer)
        gone = screen.wait_for("sky change")  # The legend comes back.
        print(f"{answer[0]}: took {shown - pressed:.1f} s, and was shown for {gone - shown:.1f} s")
        assert 5.9 <= gone - shown <= 7
    finally:
        panel.kill()
        panel.wait()


with tempfile.TemporaryDirectory() as top:
    make_station(f"{top}/peak")
    os.mkdir(f"{top}/elsewhere")
    os.symlink("../elsewhere", f"{top}/peak/saved")
    check_save(f"{top}/peak", 950_000_000, "NOT SAVED")
    assert os.listdir(f"{top}/elsewhere") == []
    check_save(f"{top}/peak", 2_000_000_000, "Wrote", "May be incomplete: G")
    assert os.listdir(f"{top}/elsewhere") == ["2027-01-07_000000-030000.csv"]
