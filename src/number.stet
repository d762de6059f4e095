// The ways that a draft can write an unsigned number.

pub type Width = Int where 1 <= it <= 10
pub type FixedWidth = Int where 1 <= it <= 8

pub type Format =
  | big_endian(FixedWidth)
  | little_endian(FixedWidth)
  | quic    // RFC 9000's: the top two bits say whether it takes 1, 2, 4 or 8 bytes.
  | leb128  // Protobuf's: seven bits a byte, lowest first, with the top bit set if more follow.

pub table format_named(name: Str) -> Format? {
  "u8"     => :big_endian(1)
  "u16"    => :big_endian(2)
  "u24"    => :big_endian(3)
  "u32"    => :big_endian(4)
  "u64"    => :big_endian(8)
  "u16le"  => :little_endian(2)
  "u32le"  => :little_endian(4)
  "u64le"  => :little_endian(8)
  "varint" => :quic
  "leb128" => :leb128
  else     => none
}

const all_widths: List<Width> = [1, 2, 3, 4, 5, 6, 7, 8, 9, 10]
const quic_widths: List<Width> = [1, 2, 4, 8]

// The numbers of bytes that the format can take, from the fewest to the most.
pub fn Format.widths(self) -> [Width] {
  match self {
    :big_endian(width) | :little_endian(width) => all_widths[width - 1..width]
    :quic => quic_widths
    :leb128 => all_widths
  }
}

fn Format.fits(self, value: u64, width: Width) -> Bool {
  bits = match self {
    :big_endian(_) | :little_endian(_) => 8 * width
    :quic => 8 * width - 2
    :leb128 => 7 * width
  }

  bits >= 64 or (value >> bits) == 0
}

// A number as it's written, which may take more bytes than it needs.
pub type Number { pub readonly format: Format, pub readonly value: u64, pub readonly width: Width }

// Returns the shortest way to write `value` in `min_width` bytes or more, if there is one.
pub fn Format.number(self, value: u64, min_width: Int = 1) -> Number? {
  width = try @widths().first_where(each => each >= min_width and @fits(value, each))
  Number { format: self, value, width }
}

pub fn Format.zero(self) -> Number { @number(0) else panic("every format can write 0") }

// The same format with another value, which only takes more bytes if it has to.
pub fn Number.with_value(self, value: u64) -> Number? { @format.number(value, @width) }

pub fn Number.is_shortest(self) -> Bool { @format.number(@value)?.width == @width }

pub fn Number.write(self, edit out: List<u8>) {
  match @format {
    :big_endian(_) => out.extend(@value.be_bytes()[8 - @width..])
    :little_endian(_) => out.extend(@value.le_bytes()[..@width])
    :quic => {
      start = out.size
      out.extend(@value.be_bytes()[8 - @width..])
      out[start] |= u8(@width.trailing_zeros()) << 6
    }
    :leb128 => {
      for i in 0..@width {
        low_bits = u8((@value >> (7 * i)) & 0x7f)
        out.push(if i < @width - 1 { low_bits | 0x80 } else { low_bits })
      }
    }
  }
}

pub type ReadError = cut_short | too_large

// Reads the number at the start of `bytes`.
pub fn Format.read(self, bytes: [u8]) -> Number {
  match self {
    :big_endian(width) => Number { format: self, value: big_endian(prefix(bytes, width)), width }
    :little_endian(width) => {
      Number { format: self, value: big_endian(prefix(bytes, width).reversed()), width }
    }
    :quic => {
      width = 1 << (prefix(bytes, 1)[0] >> 6)
      var digits = copy prefix(bytes, width)
      digits[0] &= 0x3f
      Number { format: self, value: big_endian(digits), width }
    }
    :leb128 => read_leb128(bytes)
  }
}

fn prefix(bytes: [u8], size: Size) -> [u8] { bytes.slice(0, size) else fail ReadError.cut_short }

fn big_endian(digits: [u8]) -> u64 {
  var value: u64 = 0
  for digit in digits { value = (value << 8) | digit }
  value
}

fn read_leb128(bytes: [u8]) -> Number {
  var value: u64 = 0
  for i in 0..10 {
    byte = bytes.get(i) else fail ReadError.cut_short
    if i == 9 and byte > 1 { break }  // The tenth byte has room for just the 64th bit.
    value |= u64(byte & 0x7f) << (7 * i)
    if byte < 0x80 { return Number { format: :leb128, value, width: i + 1 } }
  }

  fail ReadError.too_large
}
