// The names that callers choose.
import unicode

// An account's name, which goes in paths as it is and never changes.
pub type Username = Text
  where is_username(it), "must be 1 to 40 lower-case letters, digits, hyphens or underscores"

pub fn is_username(text: Str) -> Bool {
  1 <= text.size <= 40 and text.bytes.all(c => c is 'a'..='z' | '0'..='9' | '-' | '_')
}

test is_username {
  "ann"    => true
  "bo_2-b" => true
  ""       => false
  "Ann"    => false
  "a/b"    => false
}

// What a project's keys begin with. It identifies the project, and never changes.
pub type Prefix = Text
  where is_prefix(it), "must be 2 to 10 capital letters or digits, and begin with a letter"

pub fn is_prefix(text: Str) -> Bool {
  2 <= text.size <= 10 and text[0] is 'A'..='Z' and text.bytes.all(c => c is 'A'..='Z' | '0'..='9')
}

test is_prefix {
  "WEB"         => true
  "K8S"         => true
  ""            => false
  "W"           => false
  "web"         => false
  "8S"          => false
  "WEB-1"       => false
  "ABCDEFGHIJK" => false
}

// A name for people to read.
pub type Name = Text
  where it.char_count() <= 100 and not unicode.trim(it).is_empty(),
    "must be 1 to 100 characters, and not blank"

// Two names are the same if they fold to the same text, as "Bug" and " bug" do.
pub fn fold(name: Str) -> Text { unicode.name_key(name) }
