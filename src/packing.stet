// Beams packed into bytes. They all have to be kept until the last chronology has been read, so
// they're most of what a large run holds.
//
// A record is four varints (rings, lost rings or 0, the name's size and the widths' bits), the
// name, and the widths. Whole widths take a low byte each, and then a mask for each higher bit that
// any of them uses. Other widths take 64 bits each.
import leb128
import masks
import ./felling { LostRings, Outer }
import ./series { Width }

// A mask covers this many widths.
const lanes = 32

const float_bits = 64

pub type PackedBeams {
  blocks: List<Block> = [],
  pub readonly count: Size = 0,
  pub readonly ring_counts: Set<Size> = Set(),  // Each number of rings that some beam has.
}

type Block { first: Size, bytes: List<u8> }

pub fn PackedBeams.new() -> PackedBeams { PackedBeams {} }

// Writes all of a record but its widths.
fn PackedBeams.begin(edit self, name: Str, outer: Outer, rings: Size, bits: Int) {
  if @blocks.is_empty() { @blocks.push(Block { first: 0, bytes: [] }) }
  @count += 1
  @ring_counts.add(rings)
  edit bytes = @blocks[@blocks.size - 1].bytes
  lost = if outer is :missing(count) { Int(count) } else { 0 }
  for number in [rings, lost, name.size, bits] { leb128.put(edit bytes, u64(number)) }
  bytes.extend(name)
}

pub fn PackedBeams.add(edit self, name: Str, outer: Outer, widths: [Width]) {
  @begin(name, outer, widths.size, float_bits)
  @blocks[@blocks.size - 1].bytes.put_le64s(widths, width => width.bits())
}

// `widths` is only padded for a while, and ends as it was.
pub simd fn PackedBeams.add_whole(edit self, name: Str, outer: Outer, edit widths: List<u16>) {
  rings = widths.size
  widths.grow_to(rings.round_up(lanes), 0)
  var any_bits = u16(255)
  for width in widths { any_bits |= width }
  bits = any_bits.bit_width()

  @begin(name, outer, rings, bits)
  edit bytes = @blocks[@blocks.size - 1].bytes
  start = bytes.size
  bytes.grow_by(widths.size + (bits - 8) * widths.size / 8, 0)
  edit packed = bytes[start..]
  for at in 0..widths.size by lanes {
    row = widths[at..][..lanes]
    edit low = packed[at..][..lanes]
    for lane in 0..lanes { low[lane] = u8(row[lane] & 255) }
  }

  var end = rings
  for at in 0..widths.size by lanes {
    row = widths[at..][..lanes]
    for bit in 8..bits {
      wanted = u16(1) << bit
      packed.store_le32(end, masks.bitmask_x32(lane => row[lane] & wanted != 0))
      end += 4
    }
  }

  bytes.truncate(start + end)
  widths.truncate(rings)
}

pub fn PackedBeams.append(edit self, take later: PackedBeams) {
  @ring_counts.add_all(later.ring_counts)
  count = later.count
  for block in take later.blocks {
    @blocks.push(Block { first: @count + block.first, bytes: take block.bytes })
  }

  @count += count
}

// Gives back the room that was left for more beams.
pub fn PackedBeams.shrink(edit self) {
  for edit block in @blocks { block.bytes.shrink_to_fit() }
}

pub type PackedBeam {
  pub readonly name: [u8],
  pub readonly outer: Outer,
  pub readonly rings: Size,
  bits: Size,
  packed: [u8],
}
  claim if @bits == float_bits { @packed.size == 8 * @rings }

pub fn PackedBeams.range(self, from: Int, to: Int) -> List<PackedBeam> {
  require 0 <= from <= to <= @count

  var beams = List<PackedBeam>()
  beams.reserve(to - from)
  for block in @blocks[max(@blocks.partition_point(each => each.first <= from) - 1, 0)..] {
    var at = 0, number = block.first
    while at < block.bytes.size {
      if number == to { return beams }
      beam = read_record(block.bytes, edit at)
      if number >= from { beams.push(beam) }
      number += 1
    }
  }

  beams
}

fn read_record(bytes: [u8], edit at: Int) -> PackedBeam {
  rings = read_varint(bytes, edit at)
  lost = read_varint(bytes, edit at)
  name_size = read_varint(bytes, edit at)
  bits = read_varint(bytes, edit at)
  size = if bits == float_bits { 8 * rings } else { rings + (bits - 8) * rings.round_up(lanes) / 8 }
  name = bytes[at..][..name_size]
  packed = bytes[at + name_size..][..size]
  at += name_size + size
  PackedBeam {
    name,
    outer: if lost == 0 { :bark } else { :missing(LostRings(lost)) },
    rings,
    bits,
    packed,
  }
}

inline fn read_varint(bytes: [u8], edit at: Int) -> Size {
  Size(leb128.read(bytes, edit at) else panic("records are whole"))
}

pub simd fn PackedBeam.widths(self) -> List<Width> {
  claim result.size == @rings

  if @bits == float_bits {
    return @packed.load_le64s(bits => Width(F64.from_bits(bits)))
  }

  var widths = List<Width>.filled(@rings.round_up(lanes), 0.0), mask_at = @rings
  for at in 0..@rings by lanes {
    var row = [u16(0); lanes]
    if at + lanes <= @packed.size {
      for lane in 0..lanes { row[lane] = @packed[at + lane] }
    } else {
      var last = [u8(0); lanes]
      last[..@packed.size - at].copy_from(@packed[at..])
      for lane in 0..lanes { row[lane] = last[lane] }
    }

    for bit in 8..@bits {
      mask = @packed.load_le32(mask_at)
      mask_at += 4
      worth = u16(1) << bit
      for lane in 0..lanes {
        row[lane] |= if mask & (u32(1) << lane) != 0 { worth } else { 0 }
      }
    }

    edit into = widths[at..][..lanes]
    for lane in 0..lanes { into[lane] = Width(F64(row[lane])) }
  }

  widths.truncate(@rings)
  widths
}
