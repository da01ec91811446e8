// The names that requests use. Each one's form is part of its type, so it's checked where it's
// read. They are lower-case, so that two spellings never mean the same thing.

pub type DocumentId = Text where is_name(it), "must be 1 to 64 of a-z, 0-9, '-', '_' and '.'"
pub type JournalistName = Text where is_name(it), "must be 1 to 64 of a-z, 0-9, '-', '_' and '.'"
pub type Language = Text where is_language(it), "must be a lower-case tag, such as de or fr-ch"

fn is_name(text: Str) -> Bool {
  1 <= text.size <= 64 and text.bytes.all(byte => byte is 'a'..='z' | '0'..='9' | '-' | '_' | '.')
}

fn is_language(text: Str) -> Bool {
  2 <= text.size <= 35 and text.bytes.all(byte => byte is 'a'..='z' | '0'..='9' | '-')
}
