import codec

type Ending = complete | unfinished | damaged

fn framed(rows: [List<u8>], start: Size = 0) -> List<List<u8>> {
  var chain = Chain(start), all = List<List<u8>>()
  for row in rows { all.push(chain.frame(row)) }
  all
}

fn read_all(file: [u8]) -> (List<List<u8>>, Ending) {
  var chain = Chain(0), rows = List<List<u8>>(), at = 0
  while at < file.size {
    match chain.unframe(file[at..]) {
      :whole(row) => {
        rows.push(row)
        at += row.size + overhead
      }
      :unfinished => return (rows, :unfinished)
      :damaged => return (rows, :damaged)
    }
  }

  (rows, :complete)
}

fn joined(frames: [List<u8>]) -> List<u8> { frames.flat_map(frame => frame) }

type Rows = List<List<u8>> where it.size <= 4

test "a file that's cut anywhere has its whole rows, and no damage" (rows: Rows) {
  all = framed(rows)
  expect read_all(joined(all)) == (rows, :complete)
  for i, frame in all {
    for size in 1..frame.size {
      expect read_all(joined(all[..i]) + frame[..size]) == (rows[..i], :unfinished)
    }
  }
}

test "any changed byte is damage, even in the last row's size" (rows: Rows, flipped: u8) {
  all = framed(rows)
  for i, frame in all {
    for at in 0..frame.size {
      var spoiled = copy all
      spoiled[i][at] ^= max(flipped, 1)
      expect read_all(joined(spoiled)) == (rows[..i], :damaged)
    }
  }
}

test "a whole frame is damage if it's out of its place" {
  rows: List<List<u8>> = [[1], [2], [3]]
  [first, second, third] = framed(rows) else panic("there are three")
  expect read_all(first + third) == (rows[..1], :damaged)
  expect read_all(first + second + second) == (rows[..2], :damaged)
  expect read_all(joined(framed(rows, start: 1))) == ([], :damaged)
}

test "the zeros that a power cut can leave are damage" {
  expect read_all(List.filled(100, u8(0))) == ([], :damaged)
}

test "frames are as earlier versions wrote them" {
  expect codec.hex(joined(framed([[1, 2], [3]], start: 7)))
    == "020000006be744a501026122ab0e01000000b4f2e08b0350298c87"
}
