// Packs codes one at a time.
fn codes_of(data: [u8], width: Width) -> Codes {
  require every code in data { Int(code) < 1 << width }

  lanes = 64 / width
  var words = List.filled(data.size / lanes + 1, u64(0))
  for at, code in data {
    words[at / lanes] |= u64(code) << ((lanes - 1 - at % lanes) * width)
  }

  Codes { width, size: data.size, words }
}

fn Codes.decoded(self, start: Size, end: Size) -> List<u8> {
  var symbol_of = [u8(0); 256], out = List.filled(end - start, u8(0))
  for code in 0..256 { symbol_of[code] = u8(code) }
  @decode(start, symbol_of, edit out)
  out
}

test "packed words, worked by hand" {
  expect codes_of(List.filled(20, u8(0)) + [7, 1, 2], 3).words == [7, 0b001_010 << 57]
}

test "codes read back at every width, wherever they're read from" {
  width = each(1..=8)
  data = varied(150, width)
  codes = codes_of(data, width)
  expect List.filled_by(codes.size, at => codes.get(at)) == data
  for split in 0..=data.size {
    expect codes.decoded(0, split) == data[..split] and codes.decoded(split, 150) == data[split..]
  }
}

fn varied(size: Size, width: Width) -> List<u8> {
  List.filled_by(size, i => u8((i * i + i / 3) % (1 << width)))
}

test "appending gives the words that packing would, at every pair of alignments" {
  width = each(1..=8)
  lanes = lanes_in(width)
  data = varied(3 * lanes + 1, width)
  source = codes_of(data, width)
  for size in 0..=lanes {
    for start in 0..=lanes {
      for end in [start, start + 1, start + lanes, data.size] {
        var codes = codes_of(data[..size], width)
        codes.append(source.slice(start, end))
        expect codes == codes_of(data[..size] + data[start..end], width)
      }
    }
  }
}

test "reversing gives the words that packing would, at every size" {
  width = each(1..=8)
  for size in 0..=130 {
    data = varied(size, width)
    expect codes_of(data, width).reversed() == codes_of(data.reversed(), width)
  }
}

test "translating gives the words that packing would, by a flip of bits or by any other table" {
  (width, size) = (each(1..=8), each(0, 1, 64, 150))
  count = 1 << width
  data = varied(size, width)
  for step in [1, count - 1, 3] {
    table = List.filled_by(count, code => u8((code * step + count - 1) % count))
    var codes = codes_of(data, width)
    codes.translate(table)
    expect codes == codes_of(data.map(code => table[code]), width)
  }

  var flipped = codes_of(data, width)
  flipped.flip(u8(count - 1))
  expect flipped == codes_of(data.map(code => code ^ u8(count - 1)), width)
}

test "mismatches are counted at every pair of alignments" {
  width = each(1..=8)
  lanes = lanes_in(width)
  data = varied(3 * lanes + 1, width)
  codes = codes_of(data, width)
  for a in 0..=lanes {
    for b in 0..=lanes {
      for size in [0, 1, lanes, 2 * lanes + 1] {
        var expected = 0
        for i in 0..size { expected += Int(data[a + i] != data[b + i]) }
        expect codes.mismatches(a, codes, b, size) == expected
      }
    }
  }
}
