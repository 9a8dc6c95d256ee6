// What becomes of a lead's invitations when they stop being a lead.
import server/scenarios { TestClient, anonymous, checkpoint, kill, start }
import ./account { mailed_code, signed_in }
import ./main { play }
import ./people { id_of, invited }
import ./reset
import ./roles { Role }

with scenarios

// Returns the code in the link that they're mailed.
fn invite(lead: TestClient, name: Str, role: Role) -> Text {
  since = checkpoint()
  lead.send(Server.people.invite(name, "{name}@example.com", role))
  mailed_code(name, since)
}

// Returns whether the link worked.
fn accept(code: Str) -> Bool {
  anonymous().send(Server.reset.set_password(code, "a-password")) catch refusal {
    expect refusal.code == "bad-link"
    return false
  }

  true
}

fn names_listed(lead: TestClient) -> List<Text> {
  lead.send(Server.people.list()).map(it => Text(it.email.cut('@').0)).sorted()
}

test "disabling or demoting a lead withdraws their invitations that haven't been accepted" {
  play(() => {
    (first, (second, second_id)) = (signed_in("admin"), invited("lee", :lead))
    (ann, bo) = (invite(second, "ann", :lead), invite(second, "bo", :observer))
    expect accept(invite(second, "cy", :flood))
    di = invite(first, "di", :observer)
    if each(false, true) {
      kill()
      start([])
    }

    (removal, restoring) = each(
      (Server.people.set_disabled(second_id, true), Server.people.set_disabled(second_id, false)),
      (Server.people.set_role(second_id, :observer), Server.people.set_role(second_id, :lead)),
    )
    for change in [removal, restoring] {
      first.send(change)
      expect not accept(ann) and not accept(bo)
      expect names_listed(first) == ["admin", "cy", "di", "lee"]
    }

    expect signed_in("cy").send(Server.account.me()).role is :flood and accept(di)
    expect accept(invite(first, "ann", :farming)) and accept(invite(signed_in("lee"), "bo", :flood))
  })
}

test "an invitation is from whoever sent it last" {
  play(() => {
    (first, (second, second_id)) = (signed_in("admin"), invited("lee", :lead))
    is_last_from_first = each(true, false)
    older = invite(if is_last_from_first { second } else { first }, "ann", :lead)
    newer = invite(if is_last_from_first { first } else { second }, "ann", :lead)
    first.send(Server.people.set_disabled(second_id, true))
    expect not accept(older) and accept(newer) == is_last_from_first
  })
}

test "making a lead a lead, or enabling one, withdraws nothing" {
  play(() => {
    (first, (second, second_id)) = (signed_in("admin"), invited("lee", :lead))
    ann = invite(second, "ann", :observer)
    first.send(Server.people.set_role(second_id, :lead))
    first.send(Server.people.set_disabled(second_id, false))
    expect accept(ann)
  })
}
