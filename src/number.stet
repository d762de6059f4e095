// The ways that a draft can write an unsigned number.

pub type Width = Int where 1 <= it <= 10
pub type FixedWidth = Int where 1 <= it <= 8

pub type Format =
  | big_endian(FixedWidth)
  | little_endian(FixedWidth)
  | quic    // RFC 9000's: the top two bits say whether it takes 1, 2, 4 or 8 bytes.
  | leb128  // Protobuf's: seven bits a byte, lowest first, with the top bit set if more follow.

pub table format_named(name: Str) -> Format? {
  "u8"     => :big_endian(1)
  "u16"    => :big_endian(2)
  "u24"    => :big_endian(3)
  "u32"    => :big_endian(4)
  "u64"    => :big_endian(8)
  "u16le"  => :little_endian(2)
  "u32le"  => :little_endian(4)
  "u64le"  => :little_endian(8)
  "varint" => :quic
  "leb128" => :leb128
  else     => none
}

const all_widths: List<Width> = [1, 2, 3, 4, 5, 6, 7, 8, 9, 10]
const quic_widths: List<Width> = [1, 2, 4, 8]

// The numbers of bytes that the format can take, from the fewest to the most.
pub fn Format.widths(self) -> [Width] {
  match self {
    :big_endian(width) | :little_endian(width) => all_widths[width - 1..width]
    :quic => quic_widths
    :leb128 => all_widths
  }
}

fn Format.fits(self, value: u64, width: Width) -> Bool {
  claim if @widths().has(width) { result == @can_write(value, width) }

  bits = match self {
    :big_endian(_) | :little_endian(_) => 8 * width
    :quic => 8 * width - 2
    :leb128 => 7 * width
  }

  bits >= 64 or (value >> bits) == 0
}

// A number as it's written, which may take more bytes than it needs.
pub type Number { pub readonly format: Format, pub readonly value: u64, pub readonly width: Width }
  claim @format.can_write(@value, @width)

// This and `Number.byte` define the formats, for the claims. They share nothing with the code.
pub spec fn Format.can_write(self, value: u64, width: Int) -> Bool {
  match self {
    :big_endian(size) | :little_endian(size) => width == size and value < 1 << (8 * size)
    :quic => width is 1 | 2 | 4 | 8 and value < 1 << (8 * width - 2)
    :leb128 => 1 <= width <= 10 and value < 1 << (7 * width)
  }
}

spec fn Number.byte(self, i: Int) -> u8 {
  match @format {
    :big_endian(_) => bits_from(@value, 8 * (@width - 1 - i))
    :little_endian(_) => bits_from(@value, 8 * i)
    :quic =>
      bits_from(@value, 8 * (@width - 1 - i)) | (if i == 0 { quic_prefix(@width) } else { 0 })
    :leb128 => (bits_from(@value, 7 * i) & 0x7f) | (if i < @width - 1 { 0x80 } else { 0 })
  }
}

spec fn bits_from(value: u64, lowest: Int) -> u8 {
  if 0 <= lowest < 64 { u8.wrap(value >> lowest) } else { 0 }
}

spec fn quic_prefix(width: Int) -> u8 {
  match width {
    1 => 0x00
    2 => 0x40
    4 => 0x80
    else => 0xc0
  }
}

pub spec fn Number.bytes(self) -> [u8] {
  claim result.size == @width
  claim every i in 0..@width { result[i] == @byte(i) }

  range_list(0, @width).map(i => @byte(i))
}

pub spec fn Number.has_fewest_bytes(self) -> Bool {
  every width in 1..@width { not @format.can_write(@value, width) }
}

// Returns the shortest way to write `value` in `min_width` bytes or more, if there is one.
pub fn Format.number(self, value: u64, min_width: Int = 1) -> Number? {
  claim if result is some(number) {
    number.format == self and number.value == value and number.width >= min_width
  }

  claim every width in 1..=10 {
    if width >= min_width and @can_write(value, width) {
      result is some(number) and number.width <= width
    }
  }

  width = try @widths().first_where(each => each >= min_width and @fits(value, each))
  Number { format: self, value, width }
}

pub fn Format.zero(self) -> Number { @number(0) else panic("every format can write 0") }

// The same format with another value, which only takes more bytes if it has to.
pub fn Number.with_value(self, value: u64) -> Number? { @format.number(value, @width) }

pub fn Number.is_shortest(self) -> Bool {
  claim result == @has_fewest_bytes()

  @format.number(@value)?.width == @width
}

pub fn Number.write(self, edit out: List<u8>) {
  claim out == old out + @bytes()

  match @format {
    :big_endian(_) => out.extend(@value.be_bytes()[8 - @width..])
    :little_endian(_) => out.extend(@value.le_bytes()[..@width])
    :quic => {
      start = out.size
      out.extend(@value.be_bytes()[8 - @width..])
      out[start] |= u8(@width.trailing_zeros()) << 6
    }
    :leb128 => {
      for i in 0..@width {
        low_bits = u8((@value >> (7 * i)) & 0x7f)
        out.push(if i < @width - 1 { low_bits | 0x80 } else { low_bits })
      }
    }
  }
}

// Only a length can be too small, by being less than the header that it counts.
pub type ReadError = cut_short | too_large | too_small

// Reads the number at the start of `bytes`.
pub fn Format.read(self, bytes: [u8]) -> Number {
  claim if succeeds { result.format == self and bytes.starts_with(result.bytes()) }

  // Whatever can be written is read. `is_unambiguous` adds that it's read as the same number.
  claim every number: Number {
    if number.format == self and bytes.starts_with(number.bytes()) { succeeds }
  }

  match self {
    :big_endian(width) => Number { format: self, value: big_endian(prefix(bytes, width)), width }
    :little_endian(width) => {
      Number { format: self, value: big_endian(prefix(bytes, width).reversed()), width }
    }
    :quic => {
      width = 1 << (prefix(bytes, 1)[0] >> 6)
      var digits = copy prefix(bytes, width)
      digits[0] &= 0x3f
      Number { format: self, value: big_endian(digits), width }
    }
    :leb128 => read_leb128(bytes)
  }
}

fn prefix(bytes: [u8], size: Size) -> [u8] { bytes.slice(0, size) else fail ReadError.cut_short }

fn big_endian(digits: [u8]) -> u64 {
  proved require digits.size <= 8
  claim result < 1 << (8 * digits.size)
  claim every i in 0..digits.size { bits_from(result, 8 * (digits.size - 1 - i)) == digits[i] }

  var value: u64 = 0
  for at, digit in digits {
    invariant every i in 0..at { bits_from(value, 8 * (at - 1 - i)) == digits[i] }

    value = (value << 8) | digit
  }

  value
}

fn read_leb128(bytes: [u8]) -> Number {
  claim if succeeds {
    result.format is :leb128 and bytes.starts_with(result.bytes())
  }

  claim every number: Number {
    if number.format is :leb128 and bytes.starts_with(number.bytes()) { succeeds }
  }

  prove every number: Number {
    if number.format is :leb128 and bytes.starts_with(number.bytes()) {
      bytes[number.width - 1] < (if number.width == 10 { 2 } else { 0x80 })
    }
  }

  var value: u64 = 0
  for i in 0..10 {
    invariant i <= bytes.size and value < 1 << (7 * i)
    invariant every j in 0..i { bytes[j] == (bits_from(value, 7 * j) & 0x7f) | 0x80 }

    byte = bytes.get(i) else fail ReadError.cut_short
    if i == 9 and byte > 1 { break }  // The tenth byte has room for just the 64th bit.
    value |= u64(byte & 0x7f) << (7 * i)
    prove (bits_from(value, 7 * i) & 0x7f) == (byte & 0x7f)
    prove every j in 0..i { bytes[j] == (bits_from(value, 7 * j) & 0x7f) | 0x80 }
    if byte < 0x80 { return Number { format: :leb128, value, width: i + 1 } }
  }

  fail ReadError.too_large
}

// Some bytes begin with one number of a format at most.
pub proof fn is_unambiguous(a: Number, b: Number, bytes: [u8]) {
  require a.format == b.format, bytes.starts_with(a.bytes()), bytes.starts_with(b.bytes())
  claim a == b

  marks_its_width(a, bytes)
  marks_its_width(b, bytes)
  bytes_decide_value(a, b)
}

proof fn bytes_decide_value(a: Number, b: Number) {
  require a.format == b.format, a.width == b.width
  require every i in 0..10 {
    if i < a.width { a.byte(i) == b.byte(i) }
  }

  claim a.value == b.value by {
    cases a.format
    cases a.width
  }
}

proof fn marks_its_width(number: Number, bytes: [u8]) {
  require bytes.starts_with(number.bytes())
  claim if number.format is :quic { number.width == 1 << (bytes[0] >> 6) }
  claim if number.format is :leb128 {
    bytes[number.width - 1] < (if number.width == 10 { 2 } else { 0x80 })
      and every i in 0..number.width - 1 { bytes[i] >= 0x80 }
  }
}
