// The packed format, and why it reads back.
part of packing

spec fn with_bit(width: u16, bit: Int, is_set: Bool) -> u16 {
  if is_set and 0 <= bit < 16 { width | u16(1 << bit) } else { width }
}

// The lowest `count` bits of the whole width in this lane of this row.
spec fn low_bits(packed: [u8], rings: Int, bits: Int, row: Int, lane: Int, count: Int) -> u16 {
  require 0 <= rings <= packed.size
  decreases count

  if count <= 8 { return u16(packed.get(lanes * row + lane) else 0) }
  mask = mask_at(packed[rings..], 4 * (bits - 8) * row + 4 * (count - 9)) else 0
  with_bit(low_bits(packed, rings, bits, row, lane, count - 1), count - 1, has_bit(mask, lane))
}

spec fn mask_at(bytes: [u8], at: Int) -> u32? {
  if 0 <= at <= bytes.size - 4 { bytes.load_le32(at) } else { none }
}

spec fn has_widths(packed: [u8], bits: Int, widths: [F64]) -> Bool {
  opaque

  rings = widths.size
  if bits == float_bits {
    return packed.size == 8 * rings
      and every at, width in widths { identical(width, F64.from_bits(packed.load_le64(8 * at))) }
  }

  8 <= bits <= 16
    and rings <= packed.size
    and packed.size == rings + 4 * (bits - 8) * rings.ceil_div(lanes)
    and every at, width in widths {
      identical(width, F64(low_bits(packed, rings, bits, at / lanes, at % lanes, bits)))
    }
}

spec fn is_mask(mask: u32, widths: [u16], row: Int, bit: Int) -> Bool {
  every lane in 0..lanes {
    widths.get(lanes * row + lane) is some(width) and has_bit(mask, lane) == has_bit(width, bit)
  }
}

// Whether a row has its masks for the bits below `count`.
spec fn has_masks(bytes: [u8], widths: [u16], bits: Int, row: Int, count: Int) -> Bool {
  every bit in 8..count {
    mask_at(bytes, 4 * (bits - 8) * row + 4 * (bit - 8)) is some(mask)
      and is_mask(mask, widths, row, bit)
  }
}

proof fn one_more_bit(width: u16, bit: Int) {
  require 0 <= bit < 16
  claim with_bit(width & u16((1 << bit) - 1), bit, has_bit(width, bit))
    == width & u16((1 << (bit + 1)) - 1)
}

proof fn low_bits_read_back(
  packed: [u8],
  padded: [u16],
  rings: Int,
  bits: Int,
  at: Int,
  count: Int,
) {
  require 0 <= at < rings <= packed.size, rings <= padded.size, 8 <= count <= bits <= 16
  require packed[at] == u8(padded[at] & 255),
    has_masks(packed[rings..], padded, bits, at / lanes, bits)
  decreases count
  claim low_bits(packed, rings, bits, at / lanes, at % lanes, count)
    == padded[at] & u16((1 << count) - 1)

  if count > 8 {
    low_bits_read_back(packed, padded, rings, bits, at, count - 1)
    one_more_bit(padded[at], count - 1)
  }
}

proof fn whole_reads_back(packed: [u8], padded: [u16], rings: Size, bits: Int) {
  require 8 <= bits <= 16, padded.size == rings.round_up(lanes), rings <= packed.size
  require packed.size == rings + 4 * (bits - 8) * (padded.size / lanes)
  require every width in padded { Int(width) < 1 << bits }
  require every at in 0..rings { packed[at] == u8(padded[at] & 255) }
  require every row in 0..padded.size / lanes {
    has_masks(packed[rings..], padded, bits, row, bits)
  }

  claim has_widths(packed, bits, padded[..rings].map(width => F64(width)))

  prove every at in 0..rings {
    low_bits(packed, rings, bits, at / lanes, at % lanes, bits) == padded[at]
  } by {
    low_bits_read_back(packed, padded, rings, bits, at, bits)
  }
}

spec data Record { beam: Original, bits: Size, packed: List<u8> }

spec fn Record.is_valid(self) -> Bool {
  @beam.name.size <= 1 << 56
    and @beam.widths.size <= 1 << 56
    and has_widths(@packed, @bits, @beam.widths)
}

spec fn lost_rings(outer: Outer) -> Int {
  if outer is :missing(count) { Int(count) } else { 0 }
}

spec fn heading(name: [u8], outer: Outer, rings: Int, bits: Size) -> [u8] {
  require rings >= 0

  leb128.encoding(rings)
    + leb128.encoding(lost_rings(outer))
    + leb128.encoding(name.size)
    + leb128.encoding(bits)
    + name
}

spec fn Record.bytes(self) -> [u8] {
  opaque

  claim result.size > 0

  heading(@beam.name, @beam.outer, @beam.widths.size, @bits) + @packed
}

spec fn all_bytes(records: [Record]) -> [u8] { records.flat_map(record => record.bytes()) }

proof fn first_record(records: [Record]) {
  claim all_bytes(records).is_empty() == records.is_empty()
  claim if records.size > 0 {
    all_bytes(records) == records[0].bytes() + all_bytes(records[1..])
  }
}

spec fn Block.is_from(self, originals: [Original]) -> Bool {
  @bytes == all_bytes(@records)
    and @first + @records.size <= originals.size
    and every at, record in @records {
      record.is_valid() and identical(record.beam, originals[@first + at])
    }
}

// The number of beams before this block, which may be the one after the last.
spec fn first_of(blocks: [Block], place: Int, count: Int) -> Int {
  if 0 <= place < blocks.size { blocks[place].first } else { count }
}

spec fn are_blocks_of(blocks: [Block], originals: [Original]) -> Bool {
  first_of(blocks, 0, originals.size) == 0 and every place, block in blocks {
    block.is_from(originals)
      and block.first + block.records.size == first_of(blocks, place + 1, originals.size)
  }
}

proof fn one_more_record(before: [Block], now: [Block], originals: [Original], record: Record) {
  spec last = before.size - 1

  require are_blocks_of(before, originals), record.is_valid(), now.size == before.size > 0
  require every place in 0..last { identical(now[place], before[place]) }
  require now[last].first == before[last].first,
    now[last].bytes == before[last].bytes + record.bytes()
  require identical(now[last].records, before[last].records + [record])

  claim are_blocks_of(now, originals + [record.beam])
}

spec fn are_joined(earlier: [Block], later: [Block], count: Int, all: [Block]) -> Bool {
  all.size == earlier.size + later.size and every place, block in all {
    if place < earlier.size {
      identical(block, earlier[place])
    } else {
      moved = later[place - earlier.size]
      block.first == count + moved.first
        and block.bytes == moved.bytes
        and identical(block.records, moved.records)
    }
  }
}
