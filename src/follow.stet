// Follows a file of lines that another program is writing.
import io

// How much of what was last read is checked to see that the file hasn't been rewritten.
const tail_bytes = 64

// A file that's open, and how far it has been read.
type Reader {
  file: io.File,
  at: Size = 0,
  lines: Size = 0,
  tail: List<u8> = [],
  // A line whose end hasn't been written yet.
  unfinished: List<u8> = [],
}

pub type Follower { path: Path, reader: Reader? = none }

pub fn Follower.new(path: Path) -> Follower { Follower { path } }

// Passes on each line that has been finished since the last call, with its number. If the file has
// been replaced or rewritten, it begins again at line 1.
pub fn Follower.poll(edit self, on_line: fn(Size, [u8])) {
  // A file that's been moved aside may have last lines that haven't been read.
  if edit @reader is some(reader) {
    if reader.is_intact() { reader.read_new(on_line) } else { @reader = none }
  }

  named = io.stat(@path) else fail io.error(@path, :missing)
  if @reader is some(reader) and reader.file.stat().is_same_file(named) { return }

  // Opening a pipe would freeze the screen until someone wrote to it.
  if named.kind is not :file { fail io.error(@path, :not_file) }
  @reader = Reader { file: io.open(@path) }
  if edit @reader is some(reader) { reader.read_new(on_line) }
}

fn Reader.is_intact(self) -> Bool { @file.read_exact(@at - @tail.size, @tail.size) == @tail }

fn Reader.read_new(edit self, on_line: fn(Size, [u8])) {
  // Stopping at the present size keeps a fast writer from holding the screen up for ever.
  size = @file.size()
  while @at < size {
    var chunk = List<u8>()
    if not @file.read_more(@at, edit chunk) { return }
    @at += chunk.size
    @tail = copy (@tail + chunk.last_items(tail_bytes)).last_items(tail_bytes)

    (finished, rest) = chunk.cut_last('\n')
    @unfinished.extend(finished)
    if rest is some(next_line) {
      for line in @unfinished.split('\n') {
        @lines += 1
        on_line(@lines, line)
      }

      @unfinished = copy next_line
    }
  }
}
