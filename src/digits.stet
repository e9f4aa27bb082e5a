// Reads lines of short whole numbers, which is what most of a file is, 64 bytes at a time.
part proofs/digits

import masks

const block_size = 64
const lanes = 16

// A block of real widths seldom has more numbers than this.
const usual_numbers = 20

pub type WholeNumbers {
  pub values: List<u16> = [],
  words: List<u32> = [],  // Scratch space, for the last four bytes of each number.
}

pub fn WholeNumbers.new() -> WholeNumbers { WholeNumbers {} }

// Adds the numbers of the lines from `start` on, for as long as they hold only spaces and numbers
// of up to four digits. It may also stop near the end of the text. Returns where the first line
// that it didn't take begins. `start` has to follow a line feed.
pub simd fn WholeNumbers.add_lines(edit self, text: [u8], start: Size) -> Size {
  require 4 <= start <= text.size, text[start - 1] == '\n'

  // It takes whole lines, and none that has a mistake in it.
  claim start <= result <= text.size and text[result - 1] == '\n'
  claim every at in start..result { text[at].is_digit() or is_gap(text[at]) }

  // Each number in them is added once, in order, with its value.
  claim @values.size == old @values.size + numbers(text, start, result).size
  claim @values[..old @values.size] == old @values
  claim every at, number in numbers(text, start, result) {
    @values[old @values.size + at] == number
  }

  var at = start, count: Size = 0, before = u64(0), stop = block_size
  while stop == block_size {
    invariant is_usual(text, start, at) and has_words(@words, count, text, start, at)
    invariant if stop == block_size { leads_up_to(before, text, at) }

    if at > text.size - block_size { break }

    block = text[at - 4..][..block_size + 4]
    digits = masks.bitmask_x64(k => block[4 + k] -% '0' < 10)
    spaces = masks.bitmask_x64(
      k => (block[4 + k] == ' ')
        | (block[4 + k] == '\n')
        | (block[4 + k] == '\r')
        | (block[4 + k] == '\t')
    )
    prove every k in 0..64 { has_bit(digits, k) == has_digit(text, at + k) }

    unusual = unusual_bytes(digits, spaces, before)
    stop = masks.first_set_bit(unusual)
    ends = number_ends(digits, spaces, before, unusual)
    prove every i in at..at + stop { not has_bit(unusual, i - at) and is_usual_byte(text, i) }
    proof words_of_block(text, start, at, ends, stop)

    if @words.size < count + block_size { @words.grow_to(2 * count + block_size, 0) }
    take_words(block, ends, edit @words[count..][..block_size])
    count += ends.count_ones()
    before = digits
    at += stop
  }

  // Leave the whole of the line that it stopped in.
  while text[at - 1] != '\n' {
    invariant is_usual(text, start, at) and has_words(@words, count, text, start, at)

    at -= 1
    if text[at].is_space() and text[at - 1].is_digit() { count -= 1 }
  }

  proof words_are_numbers(text, start, at)
  add_values(@words[..count.round_up(lanes)], count, edit @values)
  at
}

spec fn is_gap(byte: u8) -> Bool { byte is ' ' | '\n' | '\r' | '\t' }

spec fn has_digit(text: [u8], at: Int) -> Bool { 0 <= at < text.size and '0' <= text[at] <= '9' }

spec fn ends_number(text: [u8], at: Int) -> Bool {
  has_digit(text, at - 1) and not has_digit(text, at)
}

// The value of all the digits that come just before `end`, however many there are.
spec fn number_before(text: [u8], end: Int) -> Int {
  if has_digit(text, end - 1) {
    10 * number_before(text, end - 1) + Int(text[end - 1]) - 48
  } else {
    0
  }
}

// The plain version, which goes a byte at a time.
spec fn numbers(text: [u8], start: Int, end: Int) -> [Int] {
  decreases end - start

  if end <= start { return [] }
  so_far = numbers(text, start, end - 1)
  if ends_number(text, end - 1) { so_far + [number_before(text, end - 1)] } else { so_far }
}

// A bit for each fifth digit in a row, and for each byte that's neither a digit nor a space.
inline fn unusual_bytes(digits: u64, spaces: u64, before: u64) -> u64 {
  claim every k in 0..64 {
    has_bit(result, k)
      == if has_bit(digits, k) {
        has_four_before(digits, before, k)
      } else {
        not has_bit(spaces, k)
      }
  }

  too_long = digits
    & earlier(digits, before, 1)
    & earlier(digits, before, 2)
    & earlier(digits, before, 3)
    & earlier(digits, before, 4)
  too_long | ~(digits | spaces)
}

// A bit for the space after each number, up to the first byte that's unusual.
inline fn number_ends(digits: u64, spaces: u64, before: u64, unusual: u64) -> u64 {
  claim every k in 0..64 {
    has_bit(result, k)
      == (has_bit(spaces, k)
        and has_either(digits, before, k - 1)
        and k < masks.first_set_bit(unusual))
  }

  spaces & earlier(digits, before, 1) & ~unusual & (unusual -% 1)
}

// Writes the four bytes before each end, and then some words that won't be counted.
inline fn take_words(block: [u8], ends: u64, edit words: [u32]) {
  require block.size == block_size + 4, words.size == block_size
  proved require every k in 1..64 { not (has_bit(ends, k - 1) and has_bit(ends, k)) }
  spec wanted = marked_words(block, ends, 0, 64)
  claim wanted.size == ends.count_ones() and words[..wanted.size] == wanted

  proof {
    counts_words(block, ends)
    at_most_every_other(block, ends, 0)
  }

  var left = ends
  for k in 0..usual_numbers {
    invariant has_taken(words, k, block, left, wanted)

    words[k] = take_word(block, edit left)
  }

  proof counts_words(block, left)
  if left != 0 {
    for k in usual_numbers..block_size / 2 {
      invariant has_taken(words, k, block, left, wanted)

      words[k] = take_word(block, edit left)
    }
  }
}

// Moves each bit on to the byte that's `distance` later.
inline fn earlier(mask: u64, before: u64, distance: Int) -> u64 {
  require 0 < distance < 64

  (mask <<% distance) | (before >> (64 - distance))
}

// If no end is left, it returns a word that won't be counted.
inline fn take_word(block: [u8], edit ends: u64) -> u32 {
  require block.size == block_size + 4
  spec had = marked_words(block, old ends, 0, 64)
  claim if old ends == 0 {
    ends == 0 and had.is_empty()
  } else {
    had == [result] + marked_words(block, ends, 0, 64)
  }

  proof first_marked_word(block, ends)
  word = block.load_le32(masks.first_set_bit(ends))
  ends = masks.clear_first_set_bit(ends)
  word
}

inline fn add_values(words: [u32], count: Size, edit values: List<u16>) {
  proved require count <= words.size
  claim values.size == old values.size + count and values[..old values.size] == old values
  claim every at in 0..count { values[old values.size + at] == value_of(words[at]) }

  first = values.size
  values.grow_by(words.size, 0)
  for start in 0..words.size by lanes {
    row = words[start..][..lanes]
    edit into = values[first + start..][..lanes]
    for lane in 0..lanes { into[lane] = value_of(row[lane]) }
  }

  values.truncate(first + count)
}

// Digits have bit 4 set, and spaces don't. Whatever comes before a space isn't this number's.
inline fn value_of(word: u32) -> u16 {
  thousands = if word & 0x10_10_10 == 0x10_10_10 { word & 15 } else { 0 }
  hundreds = if word & 0x10_10_00 == 0x10_10_00 { (word >> 8) & 15 } else { 0 }
  tens = if word & 0x10_00_00 != 0 { (word >> 16) & 15 } else { 0 }
  u16(1000 * thousands + 100 * hundreds + 10 * tens + ((word >> 24) & 15))
}
