// What becomes of a lead's invitations when they stop being a lead.
import random
import tasks
import test_tabs { css }
import server/scenarios { TestClient, anonymous, kill, start }
import ./account
import ./crew { accept, id_of, invite, invited, signed_in }
import ./main { play }
import ./people
import ./reset
import ./roles { Role }

with scenarios

fn names_listed(lead: TestClient) -> List<Text> {
  lead.send(Server.people.list()).map(it => Text(it.email.cut('@').0)).sorted()
}

test "disabling or demoting a lead withdraws their invitations that haven't been accepted" {
  play(() => {
    (first, (second, second_id)) = (signed_in("admin"), invited("lee", :lead))
    (ann, bo) = (invite(second, "ann", :lead), invite(second, "bo", :observer))
    expect accept(invite(second, "cy", :flood))
    di = invite(first, "di", :observer)
    if each(false, true) {
      kill()
      start([])
    }

    (removal, restoring) = each(
      (Server.people.set_disabled(second_id, true), Server.people.set_disabled(second_id, false)),
      (Server.people.set_role(second_id, :observer), Server.people.set_role(second_id, :lead)),
    )
    for change in [removal, restoring] {
      first.send(change)
      expect not accept(ann) and not accept(bo)
      expect names_listed(first) == ["admin", "cy", "di", "lee"]
    }

    expect signed_in("cy").send(Server.account.me()).role is :flood and accept(di)
    expect accept(invite(first, "ann", :farming)) and accept(invite(signed_in("lee"), "bo", :flood))
  })
}

test "an invitation is from whoever sent it last" {
  play(() => {
    (first, (second, second_id)) = (signed_in("admin"), invited("lee", :lead))
    is_last_from_first = each(true, false)
    older = invite(if is_last_from_first { second } else { first }, "ann", :lead)
    newer = invite(if is_last_from_first { first } else { second }, "ann", :lead)
    first.send(Server.people.set_disabled(second_id, true))
    expect not accept(older) and accept(newer) == is_last_from_first
  })
}

test "making a lead a lead, or enabling one, withdraws nothing" {
  play(() => {
    (first, (second, second_id)) = (signed_in("admin"), invited("lee", :lead))
    ann = invite(second, "ann", :observer)
    first.send(Server.people.set_role(second_id, :lead))
    first.send(Server.people.set_disabled(second_id, false))
    expect accept(ann)
  })
}

test "People says what removing a lead does, and drops their invitations" with test_tabs {
  play(() => {
    (second, _) = invited("lee", :lead)
    for name in ["ann", "bo"] { _ = invite(second, name, :lead) }

    tab = signed_in("admin").open_tab("/people")
    expect tab.has_text(
      css("main"),
      "withdraws every invitation of theirs that hasn't been accepted",
    )
    tab.click("Change bo@example.com")
    tab.click("Disable account")  // That doesn't save it for later.
    tab.click("Change lee@example.com")
    tab.click(each("Disable account", "Observer"))
    expect tab.texts(css(".people small")) == ["admin@example.com", "lee@example.com"]
  })
}

test "a withdrawn invitation's link is dead, and its address can be invited afresh" with test_tabs {
  play(() => {
    lead = signed_in("admin")
    (older, tab) = (invite(lead, "ann", :flood), lead.open_tab("/people"))
    tab.click("Change ann@example.com")
    tab.click("Withdraw invitation")
    expect tab.texts(css(".people small")) == ["admin@example.com"]
    expect anonymous().send(Server.reset.set_password(older, "a-password")) fails e
      and e.message == "This link has been used or has expired."

    expect accept(invite(lead, "ann", :observer))
    expect signed_in("ann").send(Server.account.me()).role is :observer
  })
}

test "a lead who is removed as they invite someone leaves no invitation behind" {
  play(() => {
    (first, (second, second_id)) = (signed_in("admin"), invited("lee", :lead))
    removal =
      each(Server.people.set_disabled(second_id, true), Server.people.set_role(second_id, :flood))
    inviting = Server.people.invite("ann", "ann@example.com", :lead)
    simulate(only: [], () => {
      replies = tasks.map_index(2, i => if i == 0 {
        second.post_call(inviting)
      } else {
        first.post_call(removal)
      })

      expect replies[0].status() < 500 and replies[1].status() < 300
    })

    expect names_listed(first) == ["admin", "lee"]
  })
}

// ## Any changes, in any order

// Someone as a plain list has them. They have a `link` until they accept, and `sender` sent it.
data Account { name: Text, role: Role, is_disabled: Bool = false, link: Text?, sender: Text = "" }

fn Account.can_lead(self) -> Bool { @role is :lead and not @is_disabled and @link is none }

test "a link works just while whoever sent it last has stayed a lead" (seed: u32) {
  set_time_limit(5m)
  play(() => {
    var dice = random.new(seed), ended_links = List<Text>()
    var accounts = ["admin", "ann", "bo"].map(name => Account { name, role: :lead, link: none })
    for name in ["ann", "bo"] { _ = invited(name, :lead) }

    for _ in 0..30 {
      leads = accounts.filter(it => it.can_lead()).map(it => it.name)
      (actor, name) =
        (leads[dice.below(leads.size)], ["ann", "bo", "cy", "di", "ed"][dice.below(5)])
      (lead, role) = (signed_in(actor), [Role.lead, Role.lead, Role.flood][dice.below(3)])
      if name == actor { continue }

      place = accounts.find_where(it => it.name == name) else {
        accounts.push(Account { name, role, link: invite(lead, name, role), sender: actor })
        continue
      }

      edit account = accounts[place]
      match dice.below(6) {
        0 | 1 => {
          lead.send(Server.people.set_role(id_of(lead, name), role))
          account.role = role
        }
        2 | 3 => if account.link is none {
          account.is_disabled = not account.is_disabled
          lead.send(Server.people.set_disabled(id_of(lead, name), account.is_disabled))
        }
        4 => if account.link is some(link) {
          ended_links.push(link)
          account = Account { name, role, link: invite(lead, name, role), sender: actor }
        }
        else => if account.link.take() is some(link) { expect accept(link) }
      }

      removed = accounts.filter(it => not it.can_lead()).map(it => it.name)
      ended_links.extend(accounts.filter(it => removed.has(it.sender)).filter_map(it => it.link))
      accounts.retain(it => it.link is none or not removed.has(it.sender))
      expect names_listed(lead) == accounts.map(it => it.name).sorted()
    }

    for link in ended_links { expect not accept(link) }
    for link in accounts.filter_map(it => it.link) { expect accept(link) }
  })
}
