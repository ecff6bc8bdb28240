// Reads the station's hit files and pressure file into a night, and keeps track of their problems.
// A detector's delay is taken off here, so the night has only corrected times.
import ./follow { Follower }
import ./night { Night }
import ./pressure
import ./station { Station }
import ./times

type Feed {
  // The file's name within the station's folder.
  name: Text,
  follower: Follower,
  skipped_lines: Size = 0,
  last_skipped_line: Size = 0,
  failure: Text? = none,
}

// Returns what the file's new lines hold. A line or a file that can't be read doesn't stop the
// panel, since the other detectors are still worth watching.
fn Feed.read_new<T: Owned>(edit self, parse: fn([u8]) -> T?) -> List<T> {
  var items = List<T>()
  @failure = none
  @follower.poll(news => match news {
    :fresh_start => @skipped_lines = 0
    :line(number, raw_line) => {
      line = raw_line.trim()
      if line.is_empty() or line.starts_with("#") { return }
      if parse(line) is some(item) { return items.push(item) }
      @skipped_lines += 1
      @last_skipped_line = number
    }
  }) catch e {
    @failure = "{e.reason}"
  }

  items
}

fn Feed.problem(self) -> Text? {
  if @failure is some(reason) { return "{@name}: {reason}" }
  if @skipped_lines == 0 { return none }
  count = @skipped_lines.with_noun("bad line", "bad lines")
  "{@name}: {count} skipped, the last at line {@last_skipped_line}"
}

pub type Feeds { detectors: List<Feed>, barometer: Feed }

pub fn Feeds.new(folder: Path, station: Station) -> Feeds {
  Feeds {
    detectors: station.detectors.map(detector => Feed {
      name: "hits/{detector.name}.txt",
      follower: Follower.new("{folder}/hits/{detector.name}.txt"),
    }),
    barometer: Feed { name: "pressure.txt", follower: Follower.new("{folder}/pressure.txt") },
  }
}

// Reads whatever is new, and brings the night up to date.
pub fn Feeds.poll(edit self, edit night: Night) {
  for id, edit feed in @detectors {
    detector = night.station.detectors[id]
    night.add_hits(id, feed.read_new(line => detector.corrected(try times.parse(line))))
  }

  correction = night.station.pressure
  night.add_readings(@barometer.read_new(line => pressure.parse(line, correction)))
  night.update()
}

// A line for each file that has something wrong with it.
pub fn Feeds.problems(self) -> List<Text> {
  var problems = @detectors.filter_map(feed => feed.problem())
  if @barometer.problem() is some(problem) { problems.push(problem) }
  problems
}
