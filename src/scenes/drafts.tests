// Drafts and messages that the scenes of several subjects use.
import ../samples { hex }

// Its one variation sets the reserved bit of `ping`.
pub const flag_text = """
  messages tag u8 length u16
    1 ping u8 reserved 0x80
    2 pong u8
  exchange
    client ping
    server pong
  """

pub const flag_variation = "step 1, the stream: reserved bits 0x80 of `ping` set"
pub const flag_ping = hex("01 0001 00")
pub const flag_pong = hex("02 0001 00")

pub const hang_up_reason = "the server hung up without sending `pong`"

// With `options_ping` it has 17 variations, of which 7 add an unknown option.
pub const options_text = """
  fields Options tag u8 length u8
    1 name bytes
    2 mode u8
    3 zone u8
    allow any-order
    allow unknown 0x80..0xff
    allow padding 0
  messages tag u8 length u16
    1 ping Options
    2 pong
  exchange
    client ping
    server pong
  """

pub const three_options = "010161 020107 030102"
pub const options_ping = hex("01 0009 {three_options}")

// Only the relay's unknown options have these bytes.
pub fn has_unknown_option(received: [u8]) -> Bool {
  received.has(0xa5) or received.contains([0x80, 0])
}

pub const marker_text = options_text.replace("3 zone u8", "3 zone u8\n  9 end last")

pub const marker_in_record_text = marker_text
  .replace("messages", "record Ping\n  options Options length u16\n  allow padding\nmessages")
  .replace("ping Options", "ping Ping")

pub const ping_text = """
  messages tag u8 length u16
    1 ping bytes
    2 pong
    3 alert
    4 bye
    allow unknown 0xf0..0xff
  exchange
    client ping
    server pong
  """

pub const ping = hex("01 0001 61")
pub const pong = hex("02 0000")
pub const alert = hex("03 0000")
pub const bye = hex("04 0000")
