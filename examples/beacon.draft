# Beacon, draft 01. A sensor says hello, agrees on a unit, and reports a reading.

fields Units tag u16
  1 celsius
  2 kelvin
  allow unknown 0x0a00..0x0aff

fields Options tag u8 length varint
  1 name bytes
  2 units Units
  3 interval varint
  allow any-order
  allow unknown 0x80..0xff
  allow padding 0
  allow long-numbers

record Hello
  version u8
  flags u8 reserved 0xc0
  nonce bytes 4 varies
  options Options length u16
  allow unknown

record Welcome
  status u8
  nonce bytes 4 varies
  options Options length u16
  allow padding

record Reading
  value u32
  allow padding

messages tag u8 length u16
  1 hello Hello
  2 welcome Welcome
  3 reading Reading
  4 thanks
  5 alert bytes
  allow unknown 0xf0..0xff

exchange
  client hello
  server welcome status=0
  client reading
  server thanks
