import random
import system { FakeDisk }

with Fs, Disk, FileInfo, FileControl = FakeDisk.new()

fn append(path: Path, text: Str) { io.open_to_write(path).add(text) }

fn Follower.each_line(edit self, on_line: fn(Size, [u8])) {
  @poll(news => if news is :line(number, line) { on_line(number, line) })
}

fn Follower.new_lines(edit self) -> Text {
  var lines = List<Text>()
  @each_line((number, line) => lines.push("{number}:{line.utf8_lossy()}"))
  lines.join(" ")
}

test "half a line waits for the rest" {
  var follower = Follower.new("log")
  append("log", "a\nb")
  expect follower.new_lines() == "1:a" and follower.new_lines() == ""
  append("log", "c")
  expect follower.new_lines() == ""
  append("log", "d\n\ne\n")
  expect follower.new_lines() == "2:bcd 3: 4:e"
}

test "a file can turn up late" {
  var follower = Follower.new("log")
  expect follower.new_lines() fails io.Error { reason: :missing, .. }
  append("log", "a\n")
  expect follower.new_lines() == "1:a"
}

test "a file that's moved aside is read to its end, and then the new one is" {
  var follower = Follower.new("log")
  append("log", "a\n")
  _ = follower.new_lines()
  append("log", "b\n")
  io.rename("log", "log.1")
  append("log", "c\n")
  expect follower.new_lines() == "2:b 1:c"
}

test "a file that's emptied is read from the top, even if it has grown past where it was" {
  var follower = Follower.new("log")
  append("log", "a\nb\nc")
  _ = follower.new_lines()
  io.open_to_write("log").resize(0)
  (text, expected) = each(("d\n", "1:d"), ("d\ne\nf\n", "1:d 2:e 3:f"))
  append("log", text)
  expect follower.new_lines() == expected
}

test "no line is broken by the size of a read" {
  append("log", "0123456\n89\n".repeat(5000))
  var follower = Follower.new("log"), count = 0
  follower.each_line((number, line) => {
    expect line == if number % 2 == 1 { "0123456" } else { "89" }
    count += 1
  })

  expect count == 10_000
}

test "only a plain file is opened" {
  io.make_folders("log")
  var follower = Follower.new("log")
  expect follower.new_lines() fails io.Error { reason: :not_file, .. }
}

test "lines that reach a file after an empty one has taken its name aren't lost" {
  var follower = Follower.new("log")
  append("log", "a\n")
  _ = follower.new_lines()
  io.rename("log", "log.1")
  append("log", "")
  _ = follower.new_lines()
  append("log.1", "b\n")
  append("log", "c\n")
  expect follower.new_lines() == "2:b 1:c"
}

test "whenever the polls fall in a rotation, each line is read once, in order" (seed: u32) {
  var rng = random.new(seed), follower = Follower.new("log")
  var written = List<Text>(), seen = List<Text>()
  append("log", "")
  for round in 0..3 {
    writer = io.open_to_write("log")
    for step in 0..4 {
      if step == 2 { io.rename("log", "log.{round}") }
      if step == 3 { append("log", "") }

      // A file that comes and goes between two polls can't be seen at all.
      if step == 1 or rng.chance(0.5) {
        follower.each_line(
          (_, line) => seen.push(line.utf8_lossy())
        ) catch io.Error { reason: :missing, .. } {}
      }

      written.push("{round}.{step}")
      writer.add("{round}.{step}\n")
    }
  }

  follower.each_line((_, line) => seen.push(line.utf8_lossy()))
  expect seen == written
}
