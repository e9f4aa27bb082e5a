import sim
import ./plain_timbers { unpacked }

fn read_in_chunks(file: [u8], size: Size) -> Timbers {
  var cutter = Cutter(), reading = Reading()
  for chunk in file.chunks(size) {
    if cutter.add(chunk) is some(piece) { reading.append(piece.read()) }
  }

  if cutter.finish() is some(piece) { reading.append(piece.read()) }
  reading.finish()
}

fn expect_plain_reading(file: [u8], size: Size) {
  expected = plain_timbers.parse(file) catch mistake {
    expect read_in_chunks(file, size) fails Mistake(found) and found == mistake
    return
  }

  expect unpacked(read_in_chunks(file, size)) == expected
}

// Mostly valid, and long enough to be read in blocks.
fn any_file() -> List<u8> {
  var file = List<u8>()
  for _ in 0..Sim.below(5) {
    file.extend(sim.one_of([
      "beam a\nouter bark\n",
      "  beam\tb\u{e9} c \r\n# x\nouter  missing\t12\r\n",
      "beam 7\n\nouter missing\n",
      "chronology c\nfirst-year 9 BC\n",
    ]))
    for _ in 0..1 + Sim.below(80) {
      file.extend("{Sim.below(sim.one_of([10, 300, 300, 1100]))}")
      file.extend(
        if Sim.below(8) == 0 { sim.one_of(["\n", "\r\n", "\t", "\n\n# 5 \n"]) } else { " " }
      )
    }

    file.push('\n')
  }

  for _ in 0..Sim.below(3) {
    odd = sim.one_of([
      "0",
      "000",
      ".",
      ".0",
      " -0 ",
      " 65535 ",
      " 65536 ",
      "\n",
      "\r",
      "\u{2028}",
      "\n# a\rb\n",
      "\u{c}",
      "\u{b}",
      "#",
      "x",
      "\nbeam ",
      "\u{feff}",
    ])
    at = Sim.below(file.size + 1)
    file.replace_range(at, at, if Sim.below(12) == 0 { [0xff] } else { odd.bytes.list() })
  }

  if Sim.below(4) == 0 { file.truncate(Sim.below(file.size + 1)) }
  file
}

test "any file reads as it does in the plain version, however it's cut" (size: u16) {
  file = any_file()
  expect_plain_reading(file, file.size + 1)
  expect_plain_reading(file, 1 + size % 300)
}

const sill = "beam sill\nouter bark\n1 2\n"

test "a file that was saved on Windows reads the same" {
  saved = "\u{feff}" + sill.repeat(3).replace("\n", "\r\n")
  expect read_in_chunks(saved, each(1, 2, 30, 1000)).beams.count == 3
  expect_plain_reading(saved, 30)
}

test "of mistakes in several pieces, the plain version's is reported" {
  first = each("x\n".bytes.list(), "beam a\n".bytes.list(), [0xff, '\n'], "\u{feff}".bytes.list())
  second = each("y\n".bytes.list(), [0xfe, '\n'])
  expect_plain_reading(concat([sill, sill, first, sill, sill, sill, second, sill]), each(20, 40))
}

// Its lines are long enough to be read in blocks, and each series changes from whole widths midway.
fn barn() -> Text {
  widths = "212 87 1240 0 9 ".repeat(6) + "\n"
  "beam sill\nouter bark\n{widths}# beam tie\n{widths}70000 1.5\n{widths}"
    + "chronology beam\nfirst-year 1201\n{widths}0.5\nbeam post\nouter missing 9\n{widths}7"
}

test "a file reads the same in chunks of every size" {
  file = barn()
  for size in 1..=file.size { expect_plain_reading(file, size) }
}

test "a slip at any byte reads as it does in the plain version" {
  slip = each(u8('x'), u8(':'), u8('/'), u8('5'), u8('\n'))
  for at in 0..barn().size {
    var file = barn().into_bytes()
    file[at] = slip
    expect_plain_reading(file, 200)
  }
}
