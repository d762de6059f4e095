// Drafts and messages for the other tests.
import codec
import ./campaign { Campaign }
import ./description { Description }
import ./outcome { Outcome }
import ./syntax

pub const beacon_text: Str = embed "../examples/beacon.draft"

pub fn beacon() -> Description { draft_of(beacon_text) }

pub fn draft_of(text: Str) -> Description {
  syntax.parse(text) catch e { panic("{e}") }
}

// A draft whose one message, `m`, has tag 1 and holds the block `M`.
pub fn draft_around(blocks: Str) -> Description {
  draft_of("{blocks}\nmessages tag u8 length u8\n 1 m M\nexchange\n client m\n server m")
}

pub fn hex(text: Str) -> List<u8> { codec.from_hex(text.replace(" ", "")) else panic("not hex") }

// The four messages of a Beacon exchange.
pub const hello = hex("01 0016  01 03 aabbccdd 000e  01 03 616e6e  02 04 0002 0001  03 01 3c")
pub const welcome = hex("02 000e  00 aabbccdd 0007  02 02 0002  03 01 3c")
pub const reading = hex("03 0004  00000125")
pub const thanks = hex("04 0000")

pub const tiny_text = """
  record Ask
    flags u8 reserved 0x03
  messages tag u8 length u8
    1 ask Ask
    2 answer u8
    3 bye
  exchange
    client ask
    server answer
    client bye
  """

// A draft with just three variations, which set the reserved bits of `ask`.
pub fn tiny_draft() -> Description { draft_of(tiny_text) }

// Records a run, and then makes the plan if one is wanted, as the relay's background task would.
pub fn record_and_plan(edit state: Campaign, outcome: Outcome) {
  state.record(outcome)
  exchange = state.exchange_to_plan() else return
  state.adopt_plan(exchange, campaign.plan_exchange(state.draft, exchange))
}

// A draft with headers like Diameter's and BGP's.
pub const frames_text = """
  header Pair
    tag u8
    flags u8 reserved 0x03
    length u8 whole
  header Frame
    marker bytes 2 added 0xffff
    length u16 whole
    tag u8
    channel u8
  fields Pairs header Pair
    1 name bytes
    allow unknown 0x80..0xff
  messages header Frame
    1 ping Pairs
    2 pong
    allow unknown 0xf0..0xff
  exchange
    client ping channel=7
    server pong
  """

pub const framed_ping = hex("ffff 000a 01 07  01 40 04 61")

// A draft that's built like STUN.
pub const stun_text = """
  header Message
    tag u16
    length u16
    cookie u32
    id bytes 12 varies
  fields Attributes tag u16 length u16
    6 user bytes
    0x24 priority u32
    align 4
    allow any-order
    allow any-alignment
    allow unknown 0x8000..0xffff
  messages header Message
    1 request Attributes
    0x101 success
  exchange
    client request
    server success
  """

// The first line of the report that names the variation, and those that are indented below it.
pub fn entry_for(report: Str, variation: Str) -> Text {
  lines = report.lines()
  rest = lines[(lines.find_where(line => line.contains(variation)) else return "")..]
  detail_count = rest[1..].find_where(line => not line.starts_with("    ")) else rest.size - 1
  rest[..1 + detail_count].join("\n")
}
