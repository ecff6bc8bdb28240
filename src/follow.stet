// Follows a file of lines that another program is writing.
import io

// How much of what was last read is checked to see that the file hasn't been rewritten.
const tail_bytes = 64

// A file that's open, and how far it has been read.
type Reader {
  file: io.File,
  at: Size = 0,
  lines: Size = 0,
  tail: List<u8> = [],
  // A line whose end hasn't been written yet.
  unfinished: List<u8> = [],
}

pub type Follower {
  path: Path,
  reader: Reader? = none,
  // Whether the reader's file has been moved aside, and an empty one has its name.
  is_aside: Bool = false,
}

pub fn Follower.new(path: Path) -> Follower { Follower { path } }

pub type News =
  | line(Size, [u8])  // A finished line, with its number.
  | fresh_start       // The lines so far aren't those of the file that has the name now.

// Tells of each line that has been finished since the last call. If the file has been replaced or
// rewritten, it begins again at line 1.
pub fn Follower.poll(edit self, tell: fn(News)) {
  was_waiting = @is_waiting_for_first_line()
  @read_open_file(tell)
  named = io.stat(@path) else fail io.error(@path, :missing)
  @is_aside = false
  if @reader is some(reader) and reader.file.stat().is_same_file(named) { return }

  // Opening a pipe would freeze the screen until someone wrote to it.
  if named.kind is not :file { fail io.error(@path, :not_file) }

  // A file that's been moved aside may be written to right up until the new one is.
  @is_aside = @reader is not none and named.size == 0
  if not @is_aside {
    @read_open_file(tell)
    @reader = Reader { file: io.open(@path) }
  }

  // A first line is always a fresh start, but it may be long in coming.
  if not was_waiting { tell(:fresh_start) }
  if not @is_aside { @read_open_file(tell) }
}

fn Follower.is_waiting_for_first_line(self) -> Bool { @is_aside or @reader?.lines == 0 }

fn Follower.read_open_file(edit self, tell: fn(News)) {
  edit reader = @reader else return
  if reader.is_intact() { reader.read_new(tell) } else { @reader = none }
}

fn Reader.is_intact(self) -> Bool { @file.read_exact(@at - @tail.size, @tail.size) == @tail }

fn Reader.read_new(edit self, tell: fn(News)) {
  // Stopping at the present size keeps a fast writer from holding the screen up for ever.
  size = @file.size()
  while @at < size {
    var chunk = List<u8>()
    if not @file.read_more(@at, edit chunk) { return }
    @at += chunk.size
    @tail = copy (@tail + chunk.last_items(tail_bytes)).last_items(tail_bytes)

    (finished, rest) = chunk.cut_last('\n')
    @unfinished.extend(finished)
    if rest is some(next_line) {
      for line in @unfinished.split('\n') {
        if @lines == 0 { tell(:fresh_start) }
        @lines += 1
        tell(:line(@lines, line))
      }

      @unfinished = copy next_line
    }
  }
}
