// What several files of tests share.
import ./carrier { Carrier }

pub const gsm_json: [u8] = embed "../sample/carrier.json"

pub fn gsm() -> Carrier {
  Carrier.from_json(gsm_json) catch e { panic("the sample is invalid: {e}") }
}

// The sample carrier's file, with one piece of its text replaced.
pub fn gsm_json_with(from: Str, to: Str) -> List<u8> { gsm_json.replace(from, to) }
