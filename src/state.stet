// What the server saves. rules.stet says what every change has to keep true, and access.stet says
// who may see and do what.
part access
part history
part rules
part validity

import calls
import server/backend { Now, User }
import server/members
import server/saved_state { Tx }
import server/store
import ../share/desks { Desk }
import ../share/placements { Placement }
import ../share/sizes { Gigabytes }
import ../share/utc { Minute }
import ./capacities { Capacities }
import ./plan { Plan }
import ./recorder_model { is_earliest_first, share_no_minute }
import ./roles { Role }
import ./rows { Contact, LogEntry, Picture, UserName, Volume, max_contact_minutes }

// The plan's tables are private, so other modules can only reach them through access.stet.
pub type State {
  // By user id. Show these to others, and not email addresses.
  pub names: store.Table<Text, UserName> = store.Table(),
  // By invitee's id, until they accept: the id of the lead who last sent their invitation.
  pub inviters: store.Table<Text, Text> = store.Table(),
  contacts: store.Table<Text, Contact, store.InMemory, ContactIndexes> = store.Table(),
  pictures: store.Table<Text, Picture, store.InMemory, PictureIndexes> = store.Table(),
  first_capacity: Volume = 300,  // It stands for all time before the first of `capacities`.
  capacities: store.Table<Minute, Volume> = store.Table(),  // by the minute when each was set
  log: store.Table<Text, LogEntry> = store.Table(),
  empty_minutes: store.Table<Minute, Bool> = store.Table(),  // See history.stet.
}

pub State is store.Tables { first_capacity as "capacity" }

pub data ContactIndexes { ends: store.Index<Minute> }

pub ContactIndexes is store.Indexes<Text, Contact> {
  fn add_keys(edit self, _id: Text, contact: Contact) { @ends.add(contact.ends()) }
}

// Each picture is in one of these, by the minute when it's taken.
pub data PictureIndexes { in_plan: store.Index<Minute>, out_of_plan: store.Index<Minute> }

pub PictureIndexes is store.Indexes<Text, Picture> {
  fn add_keys(edit self, _id: Text, picture: Picture) {
    if picture.is_in_plan() { @in_plan.add(picture.taken) } else { @out_of_plan.add(picture.taken) }
  }
}

pub const database = saved_state.Database<State>.new()

// Users sign in with an email address that they've shown is theirs. Their session is in a cookie.
pub const store_options: saved_state.Options = saved_state.Options {
  members: members.Options {
    token_transport: :cookie,
    names: :confirmed_emails,
    top_role: Role.lead.rank,  // This lets a lead who has left be removed by another.
  },
}

// The one that was set last, which holds from now on.
fn State.capacity(self) -> Volume {
  @capacities.all().reversed().limit(1).values().first() else @first_capacity
}

fn State.clash_with(self, contact: Contact) -> Contact? {
  claim (result is none) == @has_time_for(contact)

  nearby = @contacts
    .all_by(it => it.ends)
    .from(contact.starts)
    .through(contact.ends() + max_contact_minutes)
  nearby.values().first_where(other => other.id != contact.id and other.overlaps(contact))
}
