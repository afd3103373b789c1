// The words that tell namesakes apart and aren't names, such as "yngri" and "á Hóli".
import unicode

// How two namesakes were told apart.
pub type Seniority = elder | younger

pub fn seniority_in(word: Str) -> Seniority? {
  match word.lower_ascii().replace(".", "") {
    "eldri" | "eldra" | "elder" => :elder
    "yngri" | "yngra" | "younger" => :younger
    else => none
  }
}

pub fn begins_byname(word: Str) -> Bool {
  (word.chars.next() is some(first) and unicode.is_lower(first)) or seniority_in(word) is not none
}
