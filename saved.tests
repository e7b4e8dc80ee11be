type Digit = Int where 0 <= it <= 9
type Shape = dot | line(Int) | box(u32, F64)

data Span { from: Digit, to: Digit } where from <= to
data Drawing { is_framed: Bool, layer: u8?, shapes: [Shape; 3], span: Span? }

fn written(value: any Saved) -> List<u8> {
  var writer = Writer {}
  value.write(edit writer)
  copy writer.bytes[..writer.at]
}

fn read_as<T: Saved>(bytes: [u8]) -> T? {
  var reader = Reader { rest: bytes }
  T.read(edit reader)
}

test "a value reads back as it was written" (drawing: Drawing) {
  // A NaN isn't equal to itself, but it prints the same.
  expect read_as<Drawing>(written(drawing)) is some(back) and "{back}" == "{drawing}"
}

test "a case is a byte, and a number has its low byte first" {
  expect written(Shape.line(-2)) == [1, 254, 255, 255, 255, 255, 255, 255, 255]
}

test "bytes that run out, or break a type's rules, give nothing" {
  expect read_as<u32>([1, 2, 3]) is none
  expect read_as<Shape>([3]) is none
  expect read_as<Digit>(written(10)) is none
  expect read_as<Span>(written([5, 4])) is none
  expect read_as<Span>(written([4, 5])) == Span { from: 4, to: 5 }
}
