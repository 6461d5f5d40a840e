// Types for what people send, which several kinds of record share.
import unicode
import server/owned

// Reads a list's `after` and `limit` from the query string.
pub type Paging = owned.Wanted<500>

// It's kept as it was typed. Where it has to be unique, the database compares it by `name_key`.
pub type Name = Text where is_name(it), "must be 1 to 100 characters, with no stray spaces"

pub fn is_name(text: Str) -> Bool {
  1 <= text.char_count() <= 100
    and unicode.trim(text) == text
    and not text.contains("  ")
    and text.chars.all(char => not char.is_unsafe_to_print())
}

expect is_name("Marrella splendens") and is_name("Lit à Marrella")
expect not is_name(each("", " Ottoia", "Ottoia ", "Ottoia  prolifica", "Ott\noia", "x".repeat(101)))
