// sample-station FOLDER
//
// Makes up a station to try the panel on.
import cli
import io
import random
import tasks
import ./script

type Minutes = Int where 0 <= it <= 7 * 24 * 60

// Makes a new station in FOLDER, with made-up hits.
data Options {
  folder: cli.File,
  past: Minutes = 60,  // minutes of hits to start with
  live: Minutes = 60,  // minutes to go on writing for
  seed: Int = 1,       // the same seed gives the same showers
}

Options is cli.Cli { folder as "FOLDER" }

// Adds the hits and the pressure of these seconds, of a story that began at `start`.
fn write_seconds(folder: Path, edit rng: random.Rng, start: Int, from: Int, to: Int) {
  var files = List.filled(script.detector_names.size, Text()), readings = ""
  for second in from..to {
    script.add_second(edit rng, second, second - start, edit files)
    if second % 60 == 0 {
      readings.add("{second} {script.hpa(second - start).to_fixed(2)}\n")
    }
  }

  io.open_to_write("{folder}/pressure.txt").add(readings)
  for id, name in script.detector_names {
    io.open_to_write("{folder}/hits/{name}.txt").add(files[id])
  }
}

fn run(options: Options) {
  // This fails if there's a station here already, so made-up hits never get into real files.
  folder = options.folder.path()
  io.make_folders(folder)
  io.save_new("{folder}/station.json", script.station_json)
  io.make_folders("{folder}/hits")

  now = Clock.now().seconds()
  start = now - now % 60 - 60 * options.past
  end = now + 60 * options.live
  var rng = random.new(options.seed), written = start
  while written < end {
    to = min(min(written + 60, end), Clock.now().seconds())
    if to > written {
      write_seconds(folder, edit rng, start, written, to)
      written = to
    } else if tasks.sleep(100ms) is not :woke {
      return
    }
  }
}

fn main() -> u8 {
  options = cli.read<Options>("sample-station") catch e { return cli.report(e) }
  run(options) catch e { return io.report(1, "sample-station: {e}") }
  0
}
