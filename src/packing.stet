// Beams packed into bytes. They all have to be kept until the last chronology has been read, so
// they're most of what a large run holds.
//
// A record is four varints (rings, lost rings or 0, the name's size and the widths' bits), the
// name, and the widths. Whole widths take a low byte each, and then a mask for each higher bit that
// any of them uses. Other widths take 64 bits each.
part proofs/packing

import leb128
import masks
import ./felling { LostRings, Outer }
import ./series { Width }

// A mask covers this many widths.
const lanes = 32

const float_bits = 64

// A beam as it was before packing.
pub spec data Original { name: List<u8>, outer: Outer, widths: List<F64> }

pub type PackedBeams {
  blocks: List<Block> = [],
  pub readonly count: Size = 0,
  pub readonly ring_counts: Set<Size> = Set(),  // Each number of rings that some beam has.
  pub readonly originals: ProofOnly<List<Original>> = proof_only([]),
}
  claim @count == @originals.size and are_blocks_of(@blocks, @originals)
  claim every beam in @originals {
    any rings in @ring_counts { rings == beam.widths.size }
  }

type Block { first: Size, bytes: List<u8>, records: ProofOnly<List<Record>> = proof_only([]) }

pub fn PackedBeams.new() -> PackedBeams {
  claim result.originals.is_empty()

  PackedBeams {}
}

// Returns the position of the block that the next record goes in.
inline fn open_block(edit blocks: List<Block>) -> Size {
  if blocks.is_empty() { blocks.push(Block { first: 0, bytes: [] }) }
  blocks.size - 1
}

// Writes all of a record but its widths.
fn put_heading(edit bytes: List<u8>, name: Str, outer: Outer, rings: Size, bits: Size) {
  claim bytes == old bytes + heading(name, outer, rings, bits)

  leb128.put(edit bytes, u64(rings))
  leb128.put(edit bytes, if outer is :missing(count) { u64(count) } else { 0 })
  leb128.put(edit bytes, u64(name.size))
  leb128.put(edit bytes, u64(bits))
  bytes.extend(name)
}

pub fn PackedBeams.add(edit self, name: Str, outer: Outer, widths: [Width]) {
  spec beam = Original { name: name.bytes, outer, widths: widths.map(width => F64(width)) }
  claim identical(@originals, old @originals + [beam])

  last = open_block(edit @blocks)
  spec before = @blocks
  edit block = @blocks[last]
  put_heading(edit block.bytes, name, outer, widths.size, float_bits)
  spec start = block.bytes.size
  put_floats(edit block.bytes, widths)

  spec record = Record { beam, bits: float_bits, packed: block.bytes[start..] }
  block.records = proof_only(block.records + [record])
  proof one_more_record(before, @blocks, @originals, record)
  @originals = proof_only(@originals + [beam])
  @count += 1
  @ring_counts.add(widths.size)
}

inline fn put_floats(edit bytes: List<u8>, widths: [Width]) {
  claim (old bytes).is_prefix_of(bytes)
  claim has_widths(bytes[old bytes.size..], float_bits, widths.map(width => F64(width)))

  bytes.put_le64s(widths, width => width.bits())
}

// `widths` is only padded for a while, and ends as it was.
pub simd fn PackedBeams.add_whole(edit self, name: Str, outer: Outer, edit widths: List<u16>) {
  spec beam = Original { name: name.bytes, outer, widths: (old widths).map(width => F64(width)) }
  claim identical(@originals, old @originals + [beam]) and widths == old widths

  rings = widths.size
  widths.grow_to(rings.round_up(lanes), 0)
  bits = bits_for(widths)

  last = open_block(edit @blocks)
  spec before = @blocks
  edit block = @blocks[last]
  put_heading(edit block.bytes, name, outer, rings, bits)
  spec start = block.bytes.size
  put_whole(edit block.bytes, widths, rings, bits)
  widths.truncate(rings)
  prove widths == old widths

  spec record = Record { beam, bits, packed: block.bytes[start..] }
  block.records = proof_only(block.records + [record])
  proof one_more_record(before, @blocks, @originals, record)
  @originals = proof_only(@originals + [beam])
  @count += 1
  @ring_counts.add(rings)
}

inline fn bits_for(widths: [u16]) -> Size {
  claim 8 <= result <= 16 and every width in widths { Int(width) < 1 << result }

  var any_bits = u16(255)
  for width in widths { any_bits |= width }

  any_bits.bit_width()
}

inline fn put_whole(edit bytes: List<u8>, padded: [u16], rings: Size, bits: Size) {
  require 8 <= bits <= 16, padded.size == rings.round_up(lanes)
  proved require every width in padded { Int(width) < 1 << bits }
  claim (old bytes).is_prefix_of(bytes)
  claim has_widths(bytes[old bytes.size..], bits, padded[..rings].map(width => F64(width)))

  start = bytes.size
  bytes.grow_by(padded.size + (bits - 8) * padded.size / 8, 0)
  put_low_bytes(edit bytes[start..], padded)
  size = put_masks(edit bytes[start + rings..], padded, bits)
  bytes.truncate(start + rings + size)
  proof whole_reads_back(bytes[start..], padded, rings, bits)
}

inline fn put_low_bytes(edit packed: [u8], padded: [u16]) {
  claim every at, width in padded { packed.get(at) == u8(width & 255) }

  for at in 0..padded.size by lanes {
    row = padded[at..][..lanes]
    edit low = packed[at..][..lanes]
    for lane in 0..lanes { low[lane] = u8(row[lane] & 255) }
  }
}

// Returns their size.
inline fn put_masks(edit into: [u8], padded: [u16], bits: Size) -> Size {
  require 8 <= bits <= 16
  claim result == 4 * (bits - 8) * (padded.size / lanes) and result <= into.size
  claim every row in 0..padded.size / lanes { has_masks(into[..result], padded, bits, row, bits) }

  var end: Size = 0
  for number in 0..padded.size / lanes {
    invariant end == 4 * (bits - 8) * number and end <= into.size

    row = padded[lanes * number..][..lanes]
    for bit in 8..bits {
      invariant every done in 0..number { has_masks(into[..end], padded, bits, done, bits) }
      invariant has_masks(into[..end], padded, bits, number, bit)

      mask = mask_of(row, bit)
      into.store_le32(end, mask)
      end += 4
    }
  }

  end
}

inline fn mask_of(row: [u16], bit: Int) -> u32 {
  require row.size == lanes, 0 <= bit < 16
  claim is_mask(result, row, 0, bit)

  wanted = u16(1) << bit
  masks.bitmask_x32(lane => row[lane] & wanted != 0)
}

pub fn PackedBeams.append(edit self, take later: PackedBeams) {
  claim identical(@originals, old @originals + old later.originals)

  @ring_counts.add_all(later.ring_counts)
  count = later.count
  for at, block in take later.blocks {
    invariant are_joined(old @blocks, (old later.blocks)[..at], @count, @blocks)

    @blocks.push(Block {
      first: @count + block.first,
      records: block.records,
      bytes: take block.bytes,
    })
  }

  @originals = proof_only(@originals + old later.originals)
  @count += count
}

// Gives back the room that was left for more beams.
pub fn PackedBeams.shrink(edit self) {
  claim identical(self, old self)

  for edit block in @blocks { block.bytes.shrink_to_fit() }
}

pub type PackedBeam {
  pub readonly name: [u8],
  pub readonly outer: Outer,
  pub readonly rings: Size,
  pub readonly original: ProofOnly<Original>,
  bits: Size,
  packed: [u8],
}
  claim @name == @original.name and @outer == @original.outer and @rings == @original.widths.size
  claim has_widths(@packed, @bits, @original.widths)

pub fn PackedBeams.range(self, from: Int, to: Int) -> List<PackedBeam> {
  require 0 <= from <= to <= @count
  claim result.size == to - from and are_from(result, @originals, from)

  var beams = List<PackedBeam>()
  beams.reserve(to - from)
  for place in max(@blocks.partition_point(each => each.first <= from) - 1, 0)..@blocks.size {
    invariant first_of(@blocks, place, @count) <= to
    invariant beams.size == max(first_of(@blocks, place, @count) - from, 0)
      and are_from(beams, @originals, from)

    block = @blocks[place]
    var at = 0, number = block.first
    while at < block.bytes.size {
      invariant number <= to
        and beams.size == max(number - from, 0)
        and are_from(beams, @originals, from)
      invariant block.bytes[at..] == all_bytes(block.records[number - block.first..])

      if number == to { return beams }
      proof first_record(block.records[number - block.first..])
      beam = read_record(block.bytes, edit at, proof_only(block.records[number - block.first]))
      if number >= from { beams.push(beam) }
      number += 1
    }
  }

  beams
}

spec fn are_from(beams: [PackedBeam], originals: [Original], from: Int) -> Bool {
  0 <= from <= originals.size - beams.size
    and every at, beam in beams { identical(beam.original, originals[from + at]) }
}

fn read_record(bytes: [u8], edit at: Int, record: ProofOnly<Record>) -> PackedBeam {
  proved require record.is_valid() and appears_at(bytes, record.bytes(), at)
  claim identical(result.original, record.beam) and at == old at + record.bytes().size

  rings = read_varint(bytes, edit at, proof_only(record.beam.widths.size))
  lost = read_varint(bytes, edit at, proof_only(lost_rings(record.beam.outer)))
  name_size = read_varint(bytes, edit at, proof_only(record.beam.name.size))
  bits = read_varint(bytes, edit at, proof_only(record.bits))
  size = if bits == float_bits { 8 * rings } else { rings + 4 * (bits - 8) * rings.ceil_div(lanes) }
  name = bytes[at..][..name_size]
  packed = bytes[at + name_size..][..size]
  at += name_size + size
  PackedBeam {
    name,
    outer: if lost == 0 { :bark } else { :missing(LostRings(lost)) },
    rings,
    original: proof_only(record.beam),
    bits,
    packed,
  }
}

inline fn read_varint(bytes: [u8], edit at: Int, written: ProofOnly<Size>) -> Size {
  proved require appears_at(bytes, leb128.encoding(written), at)
  claim result == written and at == old at + leb128.encoding(written).size

  Size(leb128.read(bytes, edit at) else panic("records are whole"))
}

pub simd fn PackedBeam.widths(self) -> List<Width> {
  claim result.size == @rings
  claim every at, width in result { identical(F64(width), @original.widths[at]) }

  if @bits == float_bits {
    return @packed.load_le64s(bits => Width(F64.from_bits(bits)))
  }

  var widths = List<Width>.filled(@rings.round_up(lanes), 0.0)
  for number in 0..@rings.ceil_div(lanes) {
    row = whole_row(@packed, @rings, @bits, number)

    edit into = widths[lanes * number..][..lanes]
    for lane in 0..lanes { into[lane] = Width(F64(row[lane])) }
  }

  widths.truncate(@rings)
  widths
}

inline fn whole_row(packed: [u8], rings: Size, bits: Size, number: Size) -> [u16; lanes] {
  require 8 <= bits <= 16, rings <= packed.size
  claim every lane in 0..lanes {
    result[lane] == low_bits(packed, rings, bits, number, lane, bits)
  }

  var row = [u16(0); lanes]
  at = lanes * number
  if at + lanes <= packed.size {
    for lane in 0..lanes { row[lane] = packed[at + lane] }
  } else {
    var last = [u8(0); lanes]
    last[..packed.size - at].copy_from(packed[at..])
    for lane in 0..lanes { row[lane] = last[lane] }
  }

  for bit in 8..bits {
    invariant every lane in 0..lanes {
      row[lane] == low_bits(packed, rings, bits, number, lane, bit)
    }

    add_bit(edit row, packed[rings..].load_le32(4 * (bits - 8) * number + 4 * (bit - 8)), bit)
  }

  row
}

inline fn add_bit(edit row: [u16; lanes], mask: u32, bit: Int) {
  require 0 <= bit < 16
  claim every lane in 0..lanes {
    row[lane] == with_bit((old row)[lane], bit, has_bit(mask, lane))
  }

  worth = u16(1) << bit
  for lane in 0..lanes {
    row[lane] |= if mask & (u32(1) << lane) != 0 { worth } else { 0 }
  }
}
