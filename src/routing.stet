// The words that routing is about.

// The name of a team, a product or a region. It has one spelling, so that "Motor" can't slip past a
// rule for "motor".
pub type Code = Text where is_code(it), "must be 1 to 40 of a-z, 0-9, - and _"

fn is_code(text: Str) -> Bool {
  1 <= text.size <= 40 and text.bytes.all(byte => byte is 'a'..='z' | '0'..='9' | '-' | '_')
}

test is_code {
  "motor-2_b"    => true
  "a".repeat(40) => true
  "a".repeat(41) => false
  ""             => false
  "Motor"        => false
  "a/b"          => false
}

// The team whose queue takes the claims that no rule matches. It always exists.
pub const fallback: Code = "fallback"
