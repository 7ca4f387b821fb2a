// The short name of a depot or a piece of equipment, such as "ASP" or "T-104". It's in capitals, so
// that one piece can't be entered twice under two spellings.
pub type Code = Text where is_code(it), "must be 1 to 20 capital letters, digits or dashes"

fn is_code(text: Str) -> Bool {
  1 <= text.size <= 20 and text.bytes.all(byte => byte is 'A'..='Z' | '0'..='9' | '-')
}

test is_code {
  "T-104"        => true
  "t-104"        => false
  "A/B"          => false
  ""             => false
  "A".repeat(20) => true
  "A".repeat(21) => false
}
