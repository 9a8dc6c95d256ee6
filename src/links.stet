// How far each contact runs before its report stops it. That depends on the pictures, since a
// contact uses up none of its report while it has nothing to send.
import ../share/sizes { Gigabytes }
import ../share/utc { Minute }
import ./recorder_model { are_apart, is_earliest_first, is_oldest_first, rate_of }
import ./report_model {
  between_contacts, during_a_contact, follows_reports, links_give_the_same_level, runs_the_same,
  sends_the_same, sent_by, taken_by, unreported_runs_in_full,
}
import ./rows { Contact, ContactMinutes, Picture, Rate }

// A contact's stretch of the tape in downlink.stet. It runs at its rate until it has run `length`.
pub data Link { starts: Minute, minutes: ContactMinutes, rate: Rate, length: Gigabytes }
  where 0 <= length <= rate * minutes

fn Link.new(contact: Contact) -> Link {
  Contact { starts, minutes, rate, .. } = contact
  Link { starts, minutes, rate, length: contact.can_send() }
}

pub fn Link.ends(self) -> Minute { @starts + @minutes }

// A link is only cut short if its contact would have sent more without its report.
pub fn Link.holds_data_back(self) -> Bool { @length < @rate * @minutes }

// The minutes when its speed changes. It may stop partway through one.
pub fn Link.bends(self) -> [Minute; 3] {
  (length, rate) = (@length.units, @rate.units)
  [@starts, @starts + length / rate, @starts + length.ceil_div(rate)]
}

// The link of each contact.
pub fn of(pictures: [Picture], contacts: [Contact]) -> List<Link> {
  proved require is_oldest_first(pictures) and is_earliest_first(contacts)
  claim are_links_of(result, contacts)
  claim if are_apart(contacts) { follows_reports(pictures, contacts, result) }

  // Only the contacts up to the last report have to be played out.
  played = contacts.find_last_where(it => it.received is not none).map(it => it + 1) else 0
  var links = List<Link>(), totals = Totals {}
  for i, contact in contacts {
    invariant are_links_of(links, contacts[..i])
    invariant if are_apart(contacts) { links.all(it => runs_the_same(pictures, contacts, it)) }
    invariant if are_apart(contacts) and i < played {
      totals.are_at(pictures, contacts, contacts[i].starts)
    }

    link = if i < played { totals.play(pictures, contacts, i) } else { Link(contact) }
    proof if are_apart(contacts) {
      if i >= played { unreported_runs_in_full(pictures, contacts, i, link) }
      if i + 1 < played {
        between_contacts(
          pictures,
          contacts,
          contact.starts + contact.minutes,
          contacts[i + 1].starts,
        )
      }
    }

    links.push(link)
  }

  prove every minute: Int {
    if are_apart(contacts) {
      recorder_model.level(pictures, links, minute)
        == taken_by(pictures, minute) - sent_by(pictures, contacts, minute)
    }
  } by {
    if are_apart(contacts) { links_give_the_same_level(pictures, contacts, links, minute) }
  }

  links
}

// `taken` is the size of the first `counted` pictures, and `sent` is all that has gone down.
data Totals { counted: Int = 0, taken: Gigabytes = 0, sent: Gigabytes = 0 }

spec fn Totals.count_no_later_than(self, pictures: [Picture], minute: Minute) -> Bool {
  0 <= @counted <= pictures.size
    and pictures[..@counted].all(it => it.taken <= minute)
    and @taken.units == pictures[..@counted].sum(it => it.size.units)
}

spec fn Totals.are_at(self, pictures: [Picture], contacts: [Contact], minute: Minute) -> Bool {
  @count_no_later_than(pictures, minute) and @sent.units == sent_by(pictures, contacts, minute)
}

fn Totals.count_until(edit self, pictures: [Picture], minute: Minute) {
  claim @sent == old @sent
  claim if is_oldest_first(pictures) and (old self).count_no_later_than(pictures, minute) {
    @count_no_later_than(pictures, minute) and @taken.units == taken_by(pictures, minute)
  }

  while @counted < pictures.size and pictures[@counted].taken <= minute {
    invariant if (old self).count_no_later_than(pictures, minute) {
      @count_no_later_than(pictures, minute)
    }

    @taken += pictures[@counted].size
    @counted += 1
  }
}

// Goes from the start of the contact at `i` to its end.
fn Totals.play(edit self, pictures: [Picture], contacts: [Contact], i: Int) -> Link {
  proved require is_oldest_first(pictures)
    and is_earliest_first(contacts)
    and 0 <= i < contacts.size

  spec is_right = are_apart(contacts) and (old self).are_at(pictures, contacts, contacts[i].starts)
  claim result == Link { ..Link(contacts[i]), length: result.length }
  claim if contacts[i].received is none { result == Link(contacts[i]) }
  claim if is_right {
    runs_the_same(pictures, contacts, result)
      and @are_at(pictures, contacts, result.starts + result.minutes)
  }

  (contact, sent_before) = (contacts[i], @sent)
  var link = Link(contact)
  for minute in contact.starts..contact.ends() {
    invariant link == Link { ..Link(contact), length: link.length }
    invariant if contact.received is none { link == Link(contact) }
    invariant if is_right { @are_at(pictures, contacts, minute) }
    invariant if is_right {
      every earlier in contact.starts..minute { sends_the_same(pictures, contacts, link, earlier) }
    }

    invariant if is_right and contact.received is some(received) { @sent - sent_before <= received }
    invariant if is_right and link.holds_data_back() {
      contact.received == @sent - sent_before
        and link.length.units <= link.rate.units * (minute - link.starts)
    }

    @count_until(pictures, minute)
    proof if is_right { during_a_contact(pictures, contacts, i, minute) }

    on_board = @taken - @sent
    amount = contact.sends_in_a_minute(on_board, @sent - sent_before)
    if amount < min(on_board, contact.rate) {
      link.length = min(link.length, contact.rate * (minute - contact.starts) + amount)
    }

    @sent += amount
  }

  link
}

pub spec fn are_links_of(links: [Link], contacts: [Contact]) -> Bool {
  links.size == contacts.size and every i, link in links {
    link.starts == contacts[i].starts
      and link.minutes == contacts[i].minutes
      and link.rate == contacts[i].rate
      and (contacts[i].received is not none or link.length.units == link.rate.units * link.minutes)
  }
}
