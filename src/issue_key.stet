// An issue's key, such as WEB-12.
import ./names { Prefix }

pub type Number = Int where it >= 1

pub data Key { project: Prefix, number: Number }

pub Key is Shown, FromText {
  misfit = "must be an issue's key, such as WEB-12"

  fn text(self) -> Text { "{@project}-{@number}" }
  fn read(text: Str) -> Key? { parse(text) }
}

// A key has only one spelling, so WEB-012 isn't one.
fn parse(text: Str) -> Key? {
  (prefix, rest) = text.cut('-')
  digits = try rest
  number = try Number.of(try digits.to_int())
  if "{number}" != digits { return none }
  Key { project: try Prefix.of(prefix), number }
}

test parse {
  "WEB-12"                   => Key { project: "WEB", number: 12 }
  "K8-1"                     => Key { project: "K8", number: 1 }
  "WEB"                      => none
  "WEB-"                     => none
  "-1"                       => none
  "WEB-0"                    => none
  "WEB-012"                  => none
  "WEB-+1"                   => none
  "WEB-1-2"                  => none
  "web-1"                    => none
  "WEB-99999999999999999999" => none
}

test "a key reads back from its text" (number: Number) {
  key = Key { project: "K8", number }
  expect parse("{key}") == key
}
