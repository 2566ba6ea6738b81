// The names that callers choose.

// An account's name, which goes in paths as it is and never changes.
pub type Username = Text
  where is_username(it), "must be 1 to 40 lower-case letters, digits, hyphens or underscores"

pub fn is_username(text: Str) -> Bool {
  1 <= text.size <= 40 and text.bytes.all(c => c is 'a'..='z' | '0'..='9' | '-' | '_')
}

test is_username {
  "ann"    => true
  "bo_2-b" => true
  ""       => false
  "Ann"    => false
  "a/b"    => false
}
