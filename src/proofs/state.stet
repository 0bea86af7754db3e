// From which rows an index finds to how many times it finds each, so that they can be counted.
part of state

proof fn is_whole_load(db: State, load: Int, aboard: [(Text, Box)]) {
  require aboard.all_distinct(row => row.0)
  require every row in aboard {
    identical(db.boxes.row(row.0), some(row.1)) and row.1.was_on(load)
  }

  require every id: Text {
    if db.boxes.row(id) is some(box) and box.was_on(load) {
      any row in aboard { row.0 == id }
    }
  }

  spec saved = db.boxes.entries().filter(((_, box)) => box.was_on(load))
  claim is_permutation(aboard, saved)

  prove db.boxes.entries().all_distinct(row => row.0)

  same_rows(aboard, saved)
}

proof fn same_rows(a: [(Text, Box)], b: [(Text, Box)]) {
  require a.all_distinct(row => row.0), b.all_distinct(row => row.0)
  require every row in a {
    any other in b { identical(other, row) }
  }

  require every row in b {
    any other in a { identical(other, row) }
  }

  claim is_permutation(a, b)
}
