// The utility's own names for things, such as an account number or a meter's serial number.

const code_characters = ascii_set_where(c => c is 'a'..='z' | 'A'..='Z' | '0'..='9' | '-' | '_')

pub type Code = Text
  where 1 <= it.size <= 64 and it.bytes.all(c => code_characters.has(c)),
    "must be 1 to 64 letters, digits, hyphens or underscores"

// A line such as a name or an address.
pub type Label = Text where not it.is_blank() and it.size <= 400, "must have 1 to 400 bytes"

// What someone writes to explain themselves.
pub type Note = Text where not it.is_blank() and it.size <= 8_000, "must have 1 to 8000 bytes"
