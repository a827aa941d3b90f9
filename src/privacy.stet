// Proves that a note on someone's time off makes no difference to what anyone else is told. Nothing
// calls this code.
import server/backend { Now, User }
import server/private_rows { Private }
import ../share/directory { Directory }
import ./account
import ./losses { Losses, Stakes }
import ./state { Note, State }
import ./team
import ./time_off

// Each query that takes the State. Add a case for a new one.
pub type Query = overview | for_preview | my_time_off | my_name | losses(Stakes)

type Reply = directory(Directory) | entries(List<time_off.Entry>) | name(Text) | losses(Losses)
type Outcome<E> = replied(Reply) | refused(E)

fn reply_to(asked: Query, user: User, db: State, now: Now) -> Reply {
  match asked {
    :overview => :directory(team.overview(user, db, now))
    :for_preview => :directory(team.for_preview(user, db, now))
    :my_time_off => :entries(time_off.mine(user, db))
    :my_name => :name(account.my_name(user, db))
    :losses(stakes) => :losses(losses.listed(db, stakes))
  }
}

// A refusal could give a note away too.
fn outcome<E>(ask: fn() -> Reply fails E) -> Outcome<E> {
  :replied(ask() catch refusal { return :refused(refusal) })
}

// Adding, changing or removing someone else's note changes no reply, whatever the user's role.
pub fn note_changes_no_reply(
  edit db: State,
  user: User,
  now: Now,
  asked: Query,
  owner_id: Text,
  entry_id: Text,
  other_note: Note?,
) -> ProofOnly<Bool> fails nothing {
  claim result

  if owner_id == user.id { return proof_only(true) }
  before = outcome(() => reply_to(asked, user, db, now))
  match other_note {
    some(note) => db.notes.put((owner_id, entry_id), Private(owner_id, note))
    none => db.notes.remove((owner_id, entry_id))
  }

  after = outcome(() => reply_to(asked, user, db, now))
  proof_only(identical(before, after))
}
