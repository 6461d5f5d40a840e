// Types for what people send, which several kinds of record share.
import error
import format
import sql
import unicode
import url
import server/http
import server/owned

// Reads a list's `after` and `limit` from the query string.
pub type Paging = owned.Wanted<500>

// Refuses a query unless each parameter is a field of A or B, and has a value. The library would
// skip the others, so a mistyped one would quietly get the answer to another question. Put it ahead
// of A and B in a handler, so that the refusal names the typo, and not the field that it left out.
pub data Only<A, B = NoParameters> {}
pub data NoParameters is http.Query {}

pub Only<A: http.Query, B: http.Query> is http.Input {
  source = :request
  fn read(request: http.Request, _name: Str) -> Only<A, B> {
    (_, query) = request.target().cut('?')
    for url.Param { name, value } in url.parse_query(query else "") {
      if not fields_of<A>.has(name) and not fields_of<B>.has(name) {
        fail error.with_field(error.bad_request("it isn't a parameter of this route"), name)
      }

      if value.is_empty() {
        fail error.with_field(error.bad_request("it needs a value"), name)
      }
    }

    Only {}
  }
}

const fields_of<T: http.Query>: List<Str> = format.names_of<T, http.InQuery>()

// It's kept as it was typed. Where it has to be unique, the database compares it by `name_key`.
//
// A stored name may be blank, from before those were refused, so don't read one as a Name. That's
// why a correction begins with none, and keeps the stored name unless it's sent another.
pub type Name = Text
  where is_name(it), "must be 1 to 100 characters, not blank, with no stray spaces"

pub fn is_name(text: Str) -> Bool {
  1 <= text.char_count() <= 100
    and not looks_empty(text)
    and unicode.trim(text) == text
    and not text.contains("  ")
    and text.chars.all(char => not char.is_unsafe_to_print())
}

expect is_name("Marrella splendens") and is_name("Lit à Marrella")
expect not is_name(each("", " Ottoia", "Ottoia ", "Ottoia  prolifica", "Ott\noia", "x".repeat(101)))

// Whether it has only spaces, and the invisible characters that `name_key` drops.
pub fn looks_empty(text: Str) -> Bool {
  text.chars.all(char => char.is_space() or unicode.is_default_ignorable(char))
}

// What the database's `name_key` gives, which is equal for names that read the same.
pub type NameKey = Text
pub data Label is sql.Row { spelling: Text, key: NameKey }

// Text that isn't a Name may still read the same as one. But Postgres refuses a NUL, and would
// spend hours on the key of a million accents, so such text refers to nothing.
pub fn can_be_looked_up(text: Str) -> Bool { not text.has('\0') and text.char_count() <= 1000 }

pub fn label_is<T: sql.Named>(label: Str) -> sql.Where<T> {
  if can_be_looked_up(label) { "name_key(label) = name_key({label})" } else { "false" }
}
