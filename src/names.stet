// The names and labels that callers choose.

// Names a customer or a type of record, and goes in a URL's path as it is.
pub type Slug = Text
  where is_slug(it), "must be 1 to 100 letters, digits, '.', '_' or '-', and not begin with '.'"

// Names an actor, an action, a record or a key. It's compared exactly as it's spelled.
pub type Label = Text where 1 <= it.size <= 500, "must have 1 to 500 bytes"

pub fn is_slug(text: Str) -> Bool {
  1 <= text.size <= 100
    and text[0] != '.'
    and text.bytes.all(byte => byte.is_letter() or byte.is_digit() or byte is '.' | '_' | '-')
}

expect is_slug("Acme-2.eu_west")
expect not is_slug(each("", "*", "..", "a/b", "a b", "é"))
expect is_slug("a".repeat(100)) and not is_slug("a".repeat(101))
