// How the names of rooms, floors and people are searched, and how rooms are sorted and told apart.
// A name is saved and drawn as it was typed, but compared as it reads.
import text_search
import unicode
import extra/text_order

// A page draws any run of spaces as one, and some characters not at all.
pub fn as_it_reads(name: Str) -> Text { unicode.words(visible_part(name)).join(" ") }

pub fn visible_part(text: Str) -> Text {
  unicode.split_where(text, unicode.is_default_ignorable).join("")
}

// Whether a search for what was typed finds a name.
pub fn is_found_by(name: Str, typed: Str) -> Bool {
  text_search.contains(as_it_reads(name), as_it_reads(typed))
}

pub fn read_the_same(one: Str, other: Str) -> Bool {
  unicode.name_key(as_it_reads(one)) == unicode.name_key(as_it_reads(other))
}

// Capitals, accents and leading zeros make no difference to this.
pub fn sort_key(name: Str) -> Text { text_order.sort_key(as_it_reads(name)) }

// Sort by this for name order. No two names have the same key.
pub fn order_key(name: Str) -> (Text, Text, Text) { (sort_key(name), as_it_reads(name), name) }
