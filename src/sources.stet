// Which spans a forecast used.
import codec

// The id of the calibration that ends the span. A forecast can use over fifty, so it's kept as two
// numbers, which take far less memory than its text.
pub data SpanId { high: u64, low: u64 }

pub fn span_id(calibration_id: Str) -> SpanId {
  from_hex(calibration_id) else panic("the store's ids are 32 hex digits")
}

fn from_hex(digits: Str) -> SpanId? {
  bytes = try codec.from_hex(digits)
  SpanId { high: try bytes.be64(0), low: try bytes.be64(8) }
}

expect span_id("0000000000000010ffffffffffffffff") == SpanId { high: 16, low: u64.max_value() }
