// Which saved contact a row of a pasted list stands for.
import unicode
import ../share/utc { Minute }
import ./recorder_model { are_apart, is_earliest_first }
import ./rows { Contact }

pub const max_shift = 10

// The station's contact that starts nearest to this minute, or the earlier of two, if it's near
// enough to be the same pass.
pub fn contact_for(contacts: [Contact], station: Str, starts: Minute) -> Contact? {
  proved require is_earliest_first(contacts)
  claim (result is none) == contacts.all(it => not qualifies(it, station, starts))
  claim if result is some(found) {
    contacts.has(found) and qualifies(found, station, starts) and every other in contacts {
      if qualifies(other, station, starts) { is_no_worse(found, other, starts) }
    }
  }

  // A row that has been saved finds its own contact again, and so can't move a neighbor.
  claim every own in contacts {
    if are_apart(contacts) and own.starts == starts and qualifies(own, station, starts) {
      result == own
    }
  }

  first = contacts.partition_point(it => it.starts < starts - max_shift)
  end = contacts.partition_point(it => it.starts <= starts + max_shift)
  prove if end < contacts.size { contacts[end].starts > starts + 10 }
  prove every i in end..contacts.size { contacts[end].starts <= contacts[i].starts }
  prove every i, it in contacts {
    (first <= i < end) == (starts - 10 <= it.starts <= starts + 10)
  }

  name = station_key(station)
  contacts[first..end]
    .filter(it => station_key(it.station) == name)
    .min_by(it => ((it.starts - starts).abs(), it.starts))
}

// Two names are of one station if they have the same key. Beyond what `name_key` ignores, any run
// of spaces is one space, and Turkish's i, I, ı and İ are one letter.
fn station_key(station: Str) -> Text {
  // This has each accent after its letter, so İ is an i and then a dot.
  decomposed = unicode.nfd(unicode.name_key(station))
  var key = ""
  for letter in unicode.words(decomposed).join(" ").chars {
    if letter == dot_above and key.ends_with("i") { continue }
    key.push_char(if letter == 'ı' { 'i' } else { letter })
  }

  key
}

const dot_above = '\u{307}'

spec fn qualifies(contact: Contact, station: Str, starts: Minute) -> Bool {
  station_key(contact.station) == station_key(station)
    and starts - 10 <= contact.starts <= starts + 10
}

spec fn is_no_worse(found: Contact, other: Contact, starts: Minute) -> Bool {
  distance = max(found.starts - starts, starts - found.starts)
  other.starts >= starts + distance
    or other.starts < starts - distance
    or other.starts == found.starts
}
