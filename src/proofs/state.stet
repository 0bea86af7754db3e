// From which rows an index finds to how many times it finds each, so that they can be counted.
part of state

proof fn is_whole_load(db: State, load: Int, aboard: [(Text, Box)]) {
  require aboard.all_distinct(row => row.0)
  require every row in aboard {
    identical(db.boxes.row(row.0), some(row.1)) and row.1.was_on(load)
  }

  require every id: Text {
    if db.boxes.row(id) is some(box) and box.was_on(load) {
      any row in aboard { row.0 == id }
    }
  }

  spec saved = db.boxes.entries().filter(((_, box)) => box.was_on(load))
  claim is_permutation(aboard, saved)

  prove db.boxes.entries().all_distinct(row => row.0)
  prove saved.all_distinct(row => row.0)
  prove every row in aboard {
    any other in db.boxes.entries() { identical(other, row) }
  }

  prove every row in aboard {
    any other in saved { identical(other, row) }
  }

  prove every row in saved {
    identical(db.boxes.row(row.0), some(row.1)) and row.1.was_on(load)
  }

  prove every row in saved {
    any other in aboard { other.0 == row.0 }
  }

  prove every row in saved {
    any other in aboard { identical(other, row) }
  }

  same_rows(aboard, saved)
}

proof fn same_rows(a: [(Text, Box)], b: [(Text, Box)]) {
  require a.all_distinct(row => row.0), b.all_distinct(row => row.0)
  require every row in a {
    any other in b { identical(other, row) }
  }

  require every row in b {
    any other in a { identical(other, row) }
  }

  claim is_permutation(a, b)

  prove every row in a + b { a.count_of(row) == b.count_of(row) } by {
    occurs_once(a, row)
    occurs_once(b, row)
  }
}

proof fn occurs_once(rows: [(Text, Box)], row: (Text, Box)) {
  require rows.all_distinct(it => it.0)
  claim rows.count_of(row) == Int(any other in rows { identical(other, row) })

  if rows.size > 0 { occurs_once(rows[..rows.size - 1], row) }
}
