// The names of trays and envelopes. They appear in paths, so they have no characters to escape.

const name_characters = ascii_set_where(c => c is 'a'..='z' | 'A'..='Z' | '0'..='9' | '-' | '_')

pub fn is_name(text: Str) -> Bool {
  1 <= text.size <= 64 and text.bytes.all(byte => name_characters.has(byte))
}

pub type TrayName = Text where is_name(it), "must be 1 to 64 letters, digits, - or _"

// An envelope's number is the text of its barcode, so 007 and 7 are different envelopes.
pub type EnvelopeNumber = Text where is_name(it), "must be 1 to 64 letters, digits, - or _"

expect is_name("T-0412_b") and is_name("7".repeat(64))
expect not is_name(each("", "a b", "a/b", "..", "é", "7".repeat(65)))
