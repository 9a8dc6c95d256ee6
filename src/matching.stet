// Which saved contact a row of a pasted list stands for.
import unicode
import ../share/utc { Minute }
import ./recorder_model { is_earliest_first }
import ./rows { Contact }

pub const max_shift = 10

// The station's contact that starts nearest to this minute, or the earlier of two, if it's near
// enough to be the same pass.
pub fn contact_for(contacts: [Contact], station: Str, starts: Minute) -> Contact? {
  proved require is_earliest_first(contacts)

  first = contacts.partition_point(it => it.starts < starts - max_shift)
  end = contacts.partition_point(it => it.starts <= starts + max_shift)
  name = unicode.name_key(station)
  contacts[first..end]
    .filter(it => unicode.name_key(it.station) == name)
    .min_by(it => ((it.starts - starts).abs(), it.starts))
}
