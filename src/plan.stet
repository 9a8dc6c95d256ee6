// The recorder's arithmetic: how full it gets, and when each picture reaches the ground.
import ../share/sizes { Gigabytes }
import ../share/utc { Minute }
import ./downlink { Arrival, mark_at }
import ./rows { Contact, Picture }

// The recorder is empty before the first of these pictures. Both lists are in order of time.
pub type Plan {
  pub readonly pictures: List<Picture>,
  pub readonly contacts: List<Contact>,
  pub readonly capacity: Gigabytes,
}

// Ids sort in the order that they were made, so they settle a tie between two pictures.
pub fn Plan.new(pictures: [Picture], contacts: [Contact], capacity: Gigabytes) -> Plan {
  Plan {
    pictures: pictures.sorted_by(picture => (picture.taken, picture.id[..])),
    contacts: contacts.sorted_by(contact => contact.starts),
    capacity,
  }
}

// A picture's turn on the downlink, which is the stretch of tape between two marks.
pub data Turn { picture: Picture, first_mark: Gigabytes, last_mark: Gigabytes, arrival: Arrival? }

// How much of the picture is still on board when the tape is at this mark.
pub fn Turn.unsent_at(self, mark: Gigabytes) -> Gigabytes {
  (@last_mark - mark).clamp(0, @picture.size)
}

// Every picture's turn, oldest first.
pub fn Plan.queue(self) -> List<Turn> {
  var turns = List<Turn>(), last_mark: Gigabytes = 0
  for picture in @pictures {
    last_mark = @last_mark_of(picture, last_mark)
    arrival = downlink.arrival_at(@contacts, last_mark)
    turns.push(Turn { picture, first_mark: last_mark - picture.size, last_mark, arrival })
  }

  turns
}

// A picture starts down once it has been taken, and the one ahead of it has all gone.
fn Plan.last_mark_of(self, picture: Picture, mark_ahead: Gigabytes) -> Gigabytes {
  max(mark_ahead, mark_at(@contacts, picture.taken)) + picture.size
}

// What the recorder holds in this minute, including any picture that's taken in it.
pub fn Plan.on_board(self, minute: Minute) -> Gigabytes {
  var last_mark: Gigabytes = 0
  for picture in @pictures {
    if picture.taken <= minute { last_mark = @last_mark_of(picture, last_mark) }
  }

  max(last_mark - mark_at(@contacts, minute), 0)
}

pub data Peak { minute: Minute, on_board: Gigabytes }

// The fullest that the recorder gets, in this minute or any later one.
pub fn Plan.peak_from(self, since: Minute) -> Peak {
  var peak = Peak { minute: since, on_board: 0 }, last_mark: Gigabytes = 0
  for picture in @pictures {
    last_mark = @last_mark_of(picture, last_mark)
    minute = max(picture.taken, since)
    on_board = last_mark - mark_at(@contacts, minute)
    if on_board > peak.on_board { peak = Peak { minute, on_board } }
  }

  peak
}

pub fn Plan.fits_from(self, since: Minute) -> Bool { @peak_from(since).on_board <= @capacity }
