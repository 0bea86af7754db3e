// Proves that the note of what's in a box makes no difference to anyone but its owner. Nothing
// calls this. It covers the three exports that call access.contents, so add any new one that does.
import calls { Edit }
import server/backend { User }
import server/private_rows { Private }
import ./box_details
import ./boxes
import ./records { Contents }
import ./state { State }

// A refusal could give a note away too, so it's compared like a reply.
type Response<T, E> = replied(T) | refused(E)

fn response_to<T, E>(call: fn() -> T fails E) -> Response<T, E> {
  :replied(call() catch failure { return :refused(failure) })
}

fn rewrite_anothers_note(edit db: State, user: User, box_id: Text, text: Contents) {
  if db.contents.get(box_id) is some(note) and note.owner != user.id {
    db.contents.put(box_id, Private(note.owner, text))
  }
}

pub fn details_hide_notes(
  edit db: State,
  user: User,
  asked_id: Text,
  box_id: Text,
  text: Contents,
) -> ProofOnly<Bool> fails nothing {
  claim result

  before = response_to(() => box_details.get(user, db, asked_id))
  rewrite_anothers_note(edit db, user, box_id, text)
  after = response_to(() => box_details.get(user, db, asked_id))
  proof_only(identical(before, after))
}

pub fn own_list_hides_notes(
  edit db: State,
  user: User,
  box_id: Text,
  text: Contents,
) -> ProofOnly<Bool> fails nothing {
  claim result

  before = response_to(() => boxes.mine(user, db))
  rewrite_anothers_note(edit db, user, box_id, text)
  after = response_to(() => boxes.mine(user, db))
  proof_only(identical(before, after))
}

pub fn editing_hides_notes(
  edit db: State,
  user: User,
  asked_id: Text,
  change: Edit<Contents>,
  box_id: Text,
  text: Contents,
) -> ProofOnly<Bool> fails nothing {
  claim result

  var as_it_was = copy db

  // allow(lost-edit): only the reply matters, and each call needs its own state to edit.
  before = response_to(() => boxes.set_contents(user, edit as_it_was, asked_id, change))
  rewrite_anothers_note(edit db, user, box_id, text)
  after = response_to(() => boxes.set_contents(user, edit db, asked_id, change))
  proof_only(identical(before, after))
}
