// Lists of numbers that are kept as bytes, in the form that leb128 writes. Each also has its
// numbers for proofs to read, which take no room.

must only panic explicitly

import leb128

spec fn encoded(numbers: [u64]) -> [u8] { numbers.flat_map(number => leb128.encoding(number)) }

pub type Log { bytes: List<u8> = [], pub readonly numbers: ProofOnly<List<u64>> = proof_only([]) }
  claim @bytes == encoded(@numbers)

// A short log that needs no memory of its own.
pub type Tail<room> {
  bytes: [u8; room] = [0; room],
  size: u8 = 0,
  pub readonly numbers: ProofOnly<List<u64>> = proof_only([]),
} where size <= room
  claim @bytes[..@size] == encoded(@numbers)

pub type Reader { bytes: [u8], at: Int, left: ProofOnly<List<u64>> }
  claim 0 <= @at <= @bytes.size and @bytes[@at..] == encoded(@left)

pub fn Log.new() -> Log {
  claim result.numbers == []

  Log {}
}

pub fn Log.byte_count(self) -> Size { @bytes.size }

pub inline fn Log.read(self) -> Reader {
  claim result.remaining() == @numbers

  Reader { bytes: @bytes, at: 0, left: @numbers }
}

pub fn Log.extend<room>(edit self, tail: Tail<room>) {
  claim @numbers == old @numbers + tail.numbers

  @bytes.extend(tail.bytes[..tail.size])
  @numbers = proof_only(@numbers + tail.numbers)
}

pub fn Tail.new() -> Tail<room> {
  claim result.numbers == []

  Tail {}
}

pub inline fn Tail.read(self) -> Reader {
  claim result.remaining() == @numbers

  Reader { bytes: @bytes[..@size], at: 0, left: @numbers }
}

pub proof fn Tail.has_room_when_empty(self, number: u64) {
  require @numbers == [], room >= leb128.max_size
  claim @fits(number)
}

pub inline fn Tail.clear(edit self) {
  claim @numbers == []

  @size = 0
  @numbers = proof_only([])
}

pub spec fn Tail.fits(self, number: u64) -> Bool { @size + leb128.encoding(number).size <= room }

pub inline fn Tail.has_room_for(self, number: u64) -> Bool {
  claim if result { @fits(number) }

  prove 7 * leb128.encoding(number).size < (number | 1).bit_width() + 7

  (number | 1).bit_width() <= 7 * (room - @size)
}

pub inline fn Tail.put(edit self, number: u64) {
  proved require @fits(number)
  claim @numbers == old @numbers + [number]

  var left = number
  while left >= 0x80 {
    invariant @bytes[..@size] + leb128.encoding(left) == encoded(@numbers) + leb128.encoding(number)
    invariant @size + leb128.encoding(left).size <= room

    @bytes[@size] = u8.wrap(left) | 0x80
    @size += 1
    left >>= 7
  }

  @bytes[@size] = u8(left)
  @size += 1
  @numbers = proof_only(@numbers + [number])
}

pub inline fn Reader.empty() -> Reader {
  claim result.remaining() == []

  Reader { bytes: [], at: 0, left: proof_only([]) }
}

pub spec fn Reader.remaining(self) -> [u64] { @left }

pub Reader is Iterator {
  inline fn next(edit self) -> u64? {
    claim match result {
      some(number) => (old self).remaining() == [number] + @remaining()
      none => (old self).remaining() == [] and @remaining() == []
    }

    proof if @left.size > 0 {
      prove @bytes[@at..] == leb128.encoding(@left[0]) + encoded(@left[1..])
      leb128.reads_back(@bytes[@at..], @left[0])
    }

    number = try leb128.read(@bytes, edit @at)
    @left = proof_only(@left[1..])
    number
  }
}
