// Writes a value's fields as bytes, in the order that they're declared, and reads them back. A type
// opts in with `is Saved`. std's own format would allocate.

must not panic

import type_parts { Array }

// The most bytes that can be written. `write` is proved never to need more.
pub const capacity = 504

type Position = Int where 0 <= it <= capacity

pub data Writer { bytes: [u8; capacity] = [0; capacity], at: Position = 0 }
pub data Reader { rest: [u8] }

pub trait Saved: Plain reads, builds {
  spec max_size() -> Int
    claim result >= 0

  write(self, edit to: Writer)
    proved require to.at + Self.max_size() <= capacity
    claim to.at <= old to.at + Self.max_size()

  // Returns none if the bytes would break one of the type's rules.
  read(edit from: Reader) -> Self?
}

fn Writer.put(edit self, bytes: [u8]) {
  proved require @at + bytes.size <= capacity

  @bytes[@at..@at + bytes.size].copy_from(bytes)
  @at += bytes.size
}

fn Reader.next(edit self, size: Size) -> [u8]? {
  bytes = try @rest.slice(0, size)
  @rest = @rest[size..]
  bytes
}

u8 is Saved {
  spec fn max_size() -> Int { 1 }
  fn write(self, edit to: Writer) { to.put([self]) }
  fn read(edit from: Reader) -> u8? { (try from.next(1)).first() }
}

Bool is Saved {
  spec fn max_size() -> Int { 1 }

  fn write(self, edit to: Writer) {
    to.put([if self { 1 } else { 0 }])
  }

  fn read(edit from: Reader) -> Bool? { (try u8.read(edit from)) != 0 }
}

u32 is Saved {
  spec fn max_size() -> Int { 4 }
  fn write(self, edit to: Writer) { to.put(@le_bytes()) }
  fn read(edit from: Reader) -> u32? { (try from.next(4)).le32(0) }
}

u64 is Saved {
  spec fn max_size() -> Int { 8 }
  fn write(self, edit to: Writer) { to.put(@le_bytes()) }
  fn read(edit from: Reader) -> u64? { (try from.next(8)).le64(0) }
}

Int is Saved {
  spec fn max_size() -> Int { 8 }
  fn write(self, edit to: Writer) { u64.wrap(self).write(edit to) }
  fn read(edit from: Reader) -> Int? { Int.wrap(try u64.read(edit from)) }
}

F64 is Saved {
  spec fn max_size() -> Int { 8 }
  fn write(self, edit to: Writer) { @bits().write(edit to) }
  fn read(edit from: Reader) -> F64? { F64.from_bits(try u64.read(edit from)) }
}

Array<T: Saved, n> is Saved {
  spec fn max_size() -> Int { n * T.max_size() }

  fn write(self, edit to: Writer) {
    for i in 0..n {
      invariant to.at <= old to.at + i * T.max_size()

      self[i].write(edit to)
    }
  }

  fn read(edit from: Reader) -> [T; n]? {
    var items = [try T.read(edit from); n]
    for i in 1..n { items[i] = try T.read(edit from) }
    items
  }
}

every record of Saved is Saved {
  spec fn max_size() -> Int {
    var size = 0
    for _part<F> in Self { size += F.max_size() }
    size
  }

  fn write(self, edit to: Writer) {
    for part in Self { self[part].write(edit to) }
  }

  fn read(edit from: Reader) -> Self? {
    (Self { for _part<F> => try F.read(edit from) }) catch _ { return none }
  }
}

// A number with a range.
every wrapper of Int is Saved {
  spec fn max_size() -> Int { 8 }

  fn write(self, edit to: Writer) {
    for part in Self { self[part].write(edit to) }
  }

  fn read(edit from: Reader) -> Self? {
    (Self { for _ => try Int.read(edit from) }) catch _ { return none }
  }
}

// A byte says which case it is. An optional is a variant too.
every variant of Saved is Saved {
  spec fn max_size() -> Int {
    var size = 1
    for case in Self {
      for _part<F> in case { size += F.max_size() }
    }

    size
  }

  fn write(self, edit to: Writer) {
    match self {
      for case(values) => {
        u8(case.index).write(edit to)
        for part in case { values[part].write(edit to) }
      }
    }
  }

  fn read(edit from: Reader) -> Self? {
    match Int(try u8.read(edit from)) {
      for case in Self => some(case { for _part<F> => try F.read(edit from) })
      else => none
    }
  }
}
