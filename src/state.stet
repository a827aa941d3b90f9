// What the server saves. Rows are held in memory, and each change is synced to a log on disk before
// the reply is sent.
import time { Date }
import unicode
import server/members
import server/private_rows { Private }
import server/saved_state
import server/store
import ../share/days { Span }
import ../share/directory { Evidence, ServiceDetails }
import ./names
import ./roles { Role }

part rules  // The store needs a State's rules to be in its own module.

// A form shows the message that follows each `where`.
pub type UserName = Text
  where not it.is_blank() and it.char_count() <= 100, "Enter a name of up to 100 characters."

pub type NoteText = Text where it.char_count() <= 100, "Keep the note to 100 characters."

// Someone who has left keeps their rows, so that they count again if they come back.
pub data Person { name: UserName, has_left: Bool = false }

pub data Service { details: ServiceDetails }

pub data ServiceIndexes { name: store.Index<Text> }

pub ServiceIndexes is store.Indexes<Text, Service> {
  fn add_keys(edit self, _id: Text, service: Service) {
    @name.add_unique(unicode.name_key(service.details.name))
  }
}

pub type Stage = learning | waiting | confirmed(colleague_id: Text)

// `since` is when it reached its stage. Each change gives it a new `revision`, so a confirmation
// that arrives late can't undo a newer decision.
pub data Claim { evidence: Evidence, stage: Stage, since: Moment, revision: Text }

pub fn Claim.confirmer(self) -> Text? {
  if @stage is :confirmed(colleague_id) { colleague_id } else { none }
}

pub data TimeOff { span: Span }
pub data Note { text: NoteText }

// Each change gives these a new `revision`, as with a claim.
pub data Departure { last_day: Date, revision: Text }
pub data Naming { successor_id: Text, revision: Text }

// The sender is whoever sent it last.
pub data Invitation { sender_id: Text }

pub type State {
  // By user id. Show these to others, and not email addresses.
  pub people: store.Table<Text, Person> = store.Table(),
  // By the ids of the service and of the person who says that they can repair it.
  pub claims: store.Table<(Text, Text), Claim> = store.Table(),

  // Both are by the ids of the person and of the entry.
  pub time_off: store.Table<(Text, Text), TimeOff> = store.Table(),
  pub notes: store.Table<(Text, Text), Private<Note>> = store.Table(),

  // by id
  pub services: store.Table<Text, Service, store.InMemory, ServiceIndexes> = store.Table(),

  // By the id of the person who is leaving.
  pub departures: store.Table<Text, Departure> = store.Table(),
  // By the key of the leaver's claim, which is the ids of the service and of the leaver.
  pub namings: store.Table<(Text, Text), Naming> = store.Table(),

  // By the invitee's id, until they accept. Those that an earlier release sent have no row.
  pub invitations: store.Table<Text, Invitation> = store.Table(),
}

pub State is store.Tables

pub fn State.is_on_team(self, person_id: Str) -> Bool {
  @people.get(person_id) is some(person) and not person.has_left
}

pub fn State.is_confirmed(self, service_id: Str, person_id: Str) -> Bool {
  @claims.get((service_id, person_id))?.stage is some(:confirmed(_))
}

// Whether this person's handover has a row for the service.
pub fn State.is_handing_over(self, service_id: Str, person_id: Str) -> Bool {
  @departures.has(person_id) and @is_confirmed(service_id, person_id)
}

// Returns the ids of those who have yet to accept this person's invitation.
pub fn State.invitees_of(self, sender_id: Str) -> List<Text> {
  claim every id: Text {
    result.has(id) == (@invitations.row(id)?.sender_id == sender_id)
  }

  rows = @invitations.all().to_list()
  rows.filter(((_, sent)) => sent.sender_id == sender_id).map(((id, _)) => id)
}

// Returns everyone else's names. That includes those who have left, since their confirmations are
// still shown.
pub fn State.names_besides(self, person_id: Str) -> List<Text> {
  claim every id: Text {
    if id != person_id and @people.row(id) is some(other) { result.has(other.name) }
  }

  claim every name in result {
    any id: Text { id != person_id and @people.row(id)?.name == name }
  }

  var found = List<Text>()
  for row in @people.all() {
    if row.key() != person_id { found.push(row.value().name) }
  }

  found
}

pub const database = saved_state.Database<State>.new()

// Users sign in with an email address that they've shown is theirs. Their session is in a cookie.
pub const store_options: saved_state.Options = saved_state.Options {
  members: members.Options {
    token_transport: :cookie,
    names: :confirmed_emails,
    // So that an admin who leaves can be removed by another.
    top_role: Role.admin.rank(),
  },
}
