// What can be typed into a name without changing how it reads.

// A page draws each of these as one space.
pub table Gap | text: Str {
  space       | " "
  double      | "  "
  tab         | "\t"
  no_break    | "\u{a0}"
  split       | " \u{200b} "
}

// It draws these as nothing.
pub table Unseen | text: Str {
  nothing        | ""
  zero_width     | "\u{200b}"
  soft_hyphen    | "\u{ad}"
  direction_mark | "\u{200e}"
  order_mark     | "\u{feff}"
}
