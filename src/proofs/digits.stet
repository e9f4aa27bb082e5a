// Why reading by masks finds the numbers that reading a byte at a time does.
part of digits

spec fn is_usual_byte(text: [u8], at: Int) -> Bool {
  if has_digit(text, at) {
    not (has_digit(text, at - 1)
      and has_digit(text, at - 2)
      and has_digit(text, at - 3)
      and has_digit(text, at - 4))
  } else {
    0 <= at < text.size and is_gap(text[at])
  }
}

spec fn is_usual(text: [u8], start: Int, end: Int) -> Bool {
  start <= end <= text.size and every at in start..end { is_usual_byte(text, at) }
}

// Bit k of a block's mask, or if k is negative, of the mask before it.
spec fn has_either(mask: u64, before: u64, k: Int) -> Bool {
  has_bit(mask, k) or has_bit(before, 64 + k)
}

spec fn has_four_before(mask: u64, before: u64, k: Int) -> Bool {
  has_either(mask, before, k - 1)
    and has_either(mask, before, k - 2)
    and has_either(mask, before, k - 3)
    and has_either(mask, before, k - 4)
}

// Whether the top of a mask has the digits that run up to `at`.
spec fn leads_up_to(before: u64, text: [u8], at: Int) -> Bool {
  (before == 0 and not has_digit(text, at - 1))
    or every k in 60..64 { has_bit(before, k) == has_digit(text, at - 64 + k) }
}

spec fn word_at(text: [u8], at: Int) -> u32 {
  if 0 <= at <= text.size - 4 { text.load_le32(at) } else { 0 }
}

// The four bytes before the end of each number.
spec fn last_words(text: [u8], start: Int, end: Int) -> [u32] {
  decreases end - start

  if end <= start { return [] }
  so_far = last_words(text, start, end - 1)
  if ends_number(text, end - 1) { so_far + [word_at(text, end - 5)] } else { so_far }
}

spec fn has_words(words: [u32], count: Int, text: [u8], start: Int, end: Int) -> Bool {
  0 <= count <= words.size and words[..count] == last_words(text, start, end)
}

spec fn marked_words(block: [u8], ends: u64, from: Int, to: Int) -> [u32] {
  decreases to - from

  if from >= to { return [] }
  rest = marked_words(block, ends, from + 1, to)
  if has_bit(ends, from) { [word_at(block, from)] + rest } else { rest }
}

spec fn has_taken(words: [u32], tries: Int, block: [u8], left: u64, wanted: [u32]) -> Bool {
  taken = min(tries, wanted.size)
  0 <= taken <= words.size
    and words[..taken] == wanted[..taken]
    and marked_words(block, left, 0, 64) == wanted[taken..]
}

proof fn same_marks(block: [u8], one: u64, other: u64, from: Int) {
  require every k in from..64 { has_bit(one, k) == has_bit(other, k) }
  decreases 64 - from
  claim marked_words(block, one, from, 64) == marked_words(block, other, from, 64)

  if from < 64 { same_marks(block, one, other, from + 1) }
}

proof fn skips_unmarked(block: [u8], ends: u64, from: Int, next: Int) {
  require from <= next <= 64, every k in from..next { not has_bit(ends, k) }
  decreases next - from
  claim marked_words(block, ends, from, 64) == marked_words(block, ends, next, 64)

  if from < next { skips_unmarked(block, ends, from + 1, next) }
}

proof fn first_marked_word(block: [u8], ends: u64) {
  spec first = masks.first_set_bit(ends)
  spec rest = masks.clear_first_set_bit(ends)
  claim if ends == 0 { marked_words(block, ends, 0, 64).is_empty() }
  claim if ends != 0 {
    marked_words(block, ends, 0, 64) == [word_at(block, first)] + marked_words(block, rest, 0, 64)
  }

  skips_unmarked(block, ends, 0, first)
  if ends != 0 {
    skips_unmarked(block, rest, 0, first + 1)
    same_marks(block, ends, rest, first + 1)
  }
}

proof fn counts_words(block: [u8], ends: u64) {
  decreases ends
  claim marked_words(block, ends, 0, 64).size == ends.count_ones()

  first_marked_word(block, ends)
  if ends != 0 {
    prove masks.clear_first_set_bit(ends).count_ones() == ends.count_ones() - 1
    counts_words(block, masks.clear_first_set_bit(ends))
  }
}

proof fn at_most_every_other(block: [u8], ends: u64, from: Int) {
  require 0 <= from <= 64,
    from % 2 == 0,
    every k in 1..64 { not (has_bit(ends, k - 1) and has_bit(ends, k)) }
  decreases 64 - from
  claim 2 * marked_words(block, ends, from, 64).size <= 64 - from

  if from < 64 { at_most_every_other(block, ends, from + 2) }
}

proof fn words_of_block(text: [u8], start: Int, at: Int, ends: u64, stop: Int) {
  require 4 <= start <= at <= text.size - 64, 0 <= stop <= 64
  require every k in 0..64 { has_bit(ends, k) == (k < stop and ends_number(text, at + k)) }

  spec block = text[at - 4..][..68]
  claim last_words(text, start, at + stop)
    == last_words(text, start, at) + marked_words(block, ends, 0, 64)

  prove every k in 0..stop + 1 {
    last_words(text, start, at + k) + marked_words(block, ends, k, 64)
      == last_words(text, start, at) + marked_words(block, ends, 0, 64)
  }

  skips_unmarked(block, ends, stop, 64)
}

// The number that four bytes end with.
spec fn last_number(a: u8, b: u8, c: u8, d: u8) -> Int {
  thousands = if a.is_digit() { Int(a) - 48 } else { 0 }
  hundreds = if b.is_digit() { 10 * thousands + Int(b) - 48 } else { 0 }
  tens = if c.is_digit() { 10 * hundreds + Int(c) - 48 } else { 0 }
  10 * tens + Int(d) - 48
}

proof fn word_is_number(text: [u8], start: Int, end: Int) {
  require 4 <= start, is_usual(text, start, end), text[start - 1] == '\n', has_digit(text, end - 1)
  claim value_of(word_at(text, end - 4)) == number_before(text, end)

  prove number_before(text, end)
    == last_number(text[end - 4], text[end - 3], text[end - 2], text[end - 1])
}

proof fn words_are_numbers(text: [u8], start: Int, end: Int) {
  require 4 <= start, is_usual(text, start, end), text[start - 1] == '\n'
  decreases end - start
  claim last_words(text, start, end).size == numbers(text, start, end).size
  claim every at, word in last_words(text, start, end) {
    value_of(word) == numbers(text, start, end)[at]
  }

  if end > start {
    words_are_numbers(text, start, end - 1)
    if ends_number(text, end - 1) { word_is_number(text, start, end - 1) }
  }
}
