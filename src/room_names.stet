// How rooms' names are compared. A name is saved as it was typed, but compared as it reads.
import unicode
import extra/text_order

// A page draws any run of spaces as one, and some characters not at all.
pub fn as_it_reads(name: Str) -> Text {
  visible = unicode.split_where(name, unicode.is_default_ignorable).join("")
  unicode.words(visible).join(" ")
}

pub fn read_the_same(one: Str, other: Str) -> Bool {
  unicode.name_key(as_it_reads(one)) == unicode.name_key(as_it_reads(other))
}

// Capitals, accents and leading zeros make no difference to this.
pub fn sort_key(name: Str) -> Text { text_order.sort_key(as_it_reads(name)) }

// Sort by this for name order. No two names have the same key.
pub fn order_key(name: Str) -> (Text, Text) { (sort_key(name), name) }
