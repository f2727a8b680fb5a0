// Values that several modules' tests share.
import time { Date }
import ./rules { Rules }

pub const rules_json: [u8] = embed "../examples/rules.json"

pub fn sample_rules() -> Rules {
  Rules.read(rules_json) catch _ { panic("the sample is valid") }
}

pub fn day(text: Str) -> Date { Date.read(text) else panic("a test's date is valid") }
