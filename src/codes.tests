// The table in which each byte that fits the width is its own code.
fn own_codes(width: Width) -> [u16; 256] {
  var code_of = [no_code; 256]
  for byte in 0..1 << width { code_of[byte] = u16(byte) }
  code_of
}

fn Codes.list(self, start: Size, end: Size) -> List<u8> {
  var symbol_of = [u8(0); 256], out = List.filled(end - start, u8(0))
  for code in 0..256 { symbol_of[code] = u8(code) }
  @decode(start, symbol_of, edit out)
  out
}

test "the layout, worked by hand" {
  var codes = Codes.new(3)
  codes.encode(List.filled(20, u8(0)) + [7, 1, 2], own_codes(3), (_, _) => panic("all have codes"))
  expect codes.words == [7, 0b001_010 << 57]
}

test "codes read back at every width, wherever they're appended or read from" {
  width = each(1..=8)
  data = varied(150, width)
  for split in 0..=data.size {
    var codes = Codes.new(width)
    for part in [data[..split], data[split..]] {
      codes.encode(part, own_codes(width), (_, _) => panic("all have codes"))
    }

    expect codes.list(0, split) == data[..split] and codes.list(split, 150) == data[split..]
    expect List.filled_by(codes.size, at => codes.get(at)) == data
    expect codes.words.size == 150 / lanes_in(width) + 1
  }
}

test "a byte with no code is stored as 0, and its word is reported" {
  var data = List.filled(100, u8(3)), codes = Codes.new(2), reported = List<(Int, Int)>()
  for at in [0, 70, 99] { data[at] = 255 }
  codes.encode(data, own_codes(2), (start, end) => reported.push((start, end)))
  expect reported == [(0, 32), (64, 96), (96, 100)]
  expect codes.list(0, 100) == data.map(byte => if byte == 255 { u8(0) } else { byte })
}

fn codes_of(data: [u8], width: Width) -> Codes {
  var codes = Codes.new(width)
  codes.encode(data, own_codes(width), (_, _) => panic("all have codes"))
  codes
}

fn varied(size: Size, width: Width) -> List<u8> {
  List.filled_by(size, i => u8((i * i + i / 3) % (1 << width)))
}

test "appending gives the words that packing would, at every pair of alignments" {
  width = each(1..=8)
  lanes = lanes_in(width)
  data = varied(3 * lanes + 1, width)
  source = codes_of(data, width)
  for size in 0..=lanes {
    for start in 0..=lanes {
      for end in [start, start + 1, start + lanes, data.size] {
        var codes = codes_of(data[..size], width)
        codes.append(source, start, end)
        expect codes == codes_of(data[..size] + data[start..end], width)
      }
    }
  }
}

test "reversing gives the words that packing would, at every size" {
  width = each(1..=8)
  for size in 0..=130 {
    data = varied(size, width)
    expect codes_of(data, width).reversed() == codes_of(data.reversed(), width)
  }
}

test "translating gives the words that packing would, by a flip of bits or by any other table" {
  (width, size) = (each(1..=8), each(0, 1, 64, 150))
  count = 1 << width
  data = varied(size, width)
  for step in [1, count - 1, 3] {
    table = List.filled_by(count, code => u8((code * step + count - 1) % count))
    var codes = codes_of(data, width)
    codes.translate(table)
    expect codes == codes_of(data.map(code => table[code]), width)
  }
}

test "mismatches are counted at every pair of alignments" {
  width = each(1..=8)
  lanes = lanes_in(width)
  data = varied(3 * lanes + 1, width)
  codes = codes_of(data, width)
  for a in 0..=lanes {
    for b in 0..=lanes {
      for size in [0, 1, lanes, 2 * lanes + 1] {
        var expected = 0
        for i in 0..size { expected += Int(data[a + i] != data[b + i]) }
        expect codes.mismatches(a, codes, b, size) == expected
      }
    }
  }
}
