// Reads lines of short whole numbers, which is what most of a file is, 64 bytes at a time.
import masks

const block_size = 64
const lanes = 16

// A block of real widths seldom has more numbers than this.
const usual_numbers = 20

pub type WholeNumbers {
  pub values: List<u16> = [],
  words: List<u32> = [],  // Scratch space, for the last four bytes of each number.
}

pub fn WholeNumbers.new() -> WholeNumbers { WholeNumbers {} }

// Adds the numbers of the lines from `start` on, for as long as they hold only spaces and numbers
// of up to four digits. It may also stop near the end of the text. Returns where the first line
// that it didn't take begins. `start` has to follow a line feed.
pub simd fn WholeNumbers.add_lines(edit self, text: [u8], start: Size) -> Size {
  require 4 <= start <= text.size

  var at = start, count: Size = 0, before = u64(0), stop = block_size
  while stop == block_size {
    if at > text.size - block_size {
      stop = 0
      break
    }

    block = text[at - 4..][..block_size + 4]
    digits = masks.bitmask_x64(k => block[4 + k] -% '0' < 10)
    spaces = masks.bitmask_x64(
      k => (block[4 + k] == ' ')
        | (block[4 + k] == '\n')
        | (block[4 + k] == '\r')
        | (block[4 + k] == '\t')
    )
    too_long = digits
      & earlier(digits, before, 1)
      & earlier(digits, before, 2)
      & earlier(digits, before, 3)
      & earlier(digits, before, 4)
    unusual = too_long | ~(digits | spaces)
    stop = masks.first_set_bit(unusual)

    // A bit for the space after each number, up to the first byte that's unusual.
    var ends = spaces & earlier(digits, before, 1) & ~unusual & (unusual -% 1)
    if @words.size < count + block_size { @words.grow_to(2 * count + block_size, 0) }
    edit words = @words[count..][..block_size]
    count += ends.count_ones()
    for k in 0..usual_numbers { words[k] = take_word(block, edit ends) }
    if ends != 0 {
      for k in usual_numbers..block_size / 2 { words[k] = take_word(block, edit ends) }
    }

    before = digits
    at += stop
  }

  // Leave the whole of the line that it stopped in.
  while text[at - 1] != '\n' {
    at -= 1
    if text[at].is_space() and text[at - 1].is_digit() { count -= 1 }
  }

  add_values(@words[..count.round_up(lanes)], count, edit @values)
  at
}

// Moves each bit on to the byte that's `distance` later.
inline fn earlier(mask: u64, before: u64, distance: Int) -> u64 {
  require 0 < distance < 64

  (mask <<% distance) | (before >> (64 - distance))
}

// If no end is left, it returns a word that won't be counted.
inline fn take_word(block: [u8], edit ends: u64) -> u32 {
  require block.size == block_size + 4

  word = block.load_le32(masks.first_set_bit(ends))
  ends = masks.clear_first_set_bit(ends)
  word
}

inline fn add_values(words: [u32], count: Size, edit values: List<u16>) {
  first = values.size
  values.grow_by(words.size, 0)
  for start in 0..words.size by lanes {
    row = words[start..][..lanes]
    edit into = values[first + start..][..lanes]
    for lane in 0..lanes {
      // Digits have bit 4 set, and spaces don't. Whatever comes before a space isn't this number's.
      word = row[lane]
      thousands = if word & 0x10_10_10 == 0x10_10_10 { word & 15 } else { 0 }
      hundreds = if word & 0x10_10_00 == 0x10_10_00 { (word >> 8) & 15 } else { 0 }
      tens = if word & 0x10_00_00 != 0 { (word >> 16) & 15 } else { 0 }
      into[lane] = u16(1000 * thousands + 100 * hundreds + 10 * tens + ((word >> 24) & 15))
    }
  }

  values.truncate(first + count)
}
