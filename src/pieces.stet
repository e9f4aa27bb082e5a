// Cuts a file into pieces that begin at headings, so that cores can read them side by side and the
// whole text is never held at once.
import ./timbers { Mistake, Timbers }

pub data Piece { bytes: List<u8>, is_first: Bool }

pub type Cutter { pending: List<u8> = [], is_first: Bool = true }

pub fn Cutter.new() -> Cutter { Cutter {} }

// Takes the next bytes of the file, and returns a piece if they have a heading.
pub fn Cutter.add(edit self, chunk: [u8]) -> Piece? {
  // No byte is lost or repeated, and no line is cut in two.
  claim if result is some(piece) {
    piece.bytes + @pending == old @pending + chunk
      and piece.bytes.last() == '\n'
      and piece.is_first == old @is_first
      and not @is_first
  } else {
    @pending == old @pending + chunk and @is_first == old @is_first
  }

  cut = last_heading(chunk) else {
    @pending.extend(chunk)
    return none
  }

  @pending.extend(chunk[..cut])
  Piece {
    bytes: replace(edit @pending, chunk[cut..].list()),
    is_first: replace(edit @is_first, false),
  }
}

// Returns what's left at the end of the file.
pub fn Cutter.finish(edit self) -> Piece? {
  claim @pending.is_empty()
  claim if result is some(piece) {
    piece.bytes == old @pending and piece.is_first == old @is_first
  } else {
    (old @pending).is_empty()
  }

  if @pending.is_empty() { return none }
  Piece { bytes: @pending.take(), is_first: @is_first }
}

// It only tries lines that both begin and end in the chunk.
fn last_heading(chunk: [u8]) -> Int? {
  claim if result is some(cut) { 0 < cut <= chunk.size and chunk[cut - 1] == '\n' }

  var end = try chunk.find_last('\n')
  loop {
    feed = try chunk[..end].find_last('\n')
    keyword = chunk[feed + 1..end].words().first()
    if keyword is some(word) and timbers.begins_series(word) { return feed + 1 }
    end = feed
  }
}

// What some pieces in a row hold.
pub type Reading { timbers: Timbers = Timbers {}, mistake: Mistake? = none, line_feeds: Int = 0 }

pub fn Reading.new() -> Reading { Reading {} }

pub fn Piece.read(self) -> Reading {
  bytes = if @is_first { @bytes.strip_prefix("\u{feff}") else @bytes[..] } else { @bytes[..] }
  line_feeds = timbers.count_line_feeds(bytes)
  found = timbers.parse(bytes) catch mistake { return Reading { mistake, line_feeds } }
  Reading { timbers: found, line_feeds }
}

// The first mistake is kept, except that text which isn't UTF-8 comes before any other kind.
pub fn Reading.append(edit self, take later: Reading) {
  claim @line_feeds == old @line_feeds + old later.line_feeds

  // A mistake in either stops the report, and its line is counted from the top of the file.
  claim (@mistake is none) == (old @mistake is none and old later.mistake is none)
  claim if old @mistake is none and old later.mistake is some(found) {
    @mistake is some(kept)
      and kept.problem == found.problem
      and kept.line_number == old @line_feeds + found.line_number
  }

  claim if old @mistake is some(first) and @mistake is some(kept) and kept != first {
    old later.mistake is some(found)
      and kept.problem is :not_utf8
      and kept.line_number == old @line_feeds + found.line_number
  }

  claim if @mistake is none { @timbers.is_join_of(old @timbers, old later.timbers) }

  if later.mistake is some(mistake) {
    is_kept = @mistake is some(earlier)
      and (earlier.problem is :not_utf8 or mistake.problem is not :not_utf8)
    if not is_kept {
      @mistake = Mistake { ..mistake, line_number: @line_feeds + mistake.line_number }
    }
  }

  @line_feeds += later.line_feeds
  if @mistake is none { @timbers.append(take later.timbers) }
}

pub fn Reading.finish(take self) -> Timbers {
  claim succeeds == (old @mistake is none)
  claim if succeeds { identical(result, old @timbers) }

  if @mistake is some(mistake) { fail mistake }
  take @timbers
}
