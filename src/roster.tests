// Plays generated changes to people's accounts, and compares who gets in, and as what, with a
// roster that's kept by hand. That follows NOTES.md, and shares no code with the server.
import server/scenarios { TestClient, checkpoint, kill, start, wait }
import ./main { play }
import ./people
import ./roles { Role }
import ./salon { ask_for_link, gets_in, id_of, send_invitation, signed_in }

with scenarios

// The first owner changes their accounts, and isn't one of them.
type Name = kim | lee | sam | bo

// The first owner also sends an invitation if the sender who is named can't.
type Step =
  | invite(by: Name, whom: Name, role: Role)
  | set_role(Name, Role)
  | disable(Name)
  | enable(Name)
  | withdraw(Name)
  | forget_password(Name)
  | use_links(Name)
  | restart

type Steps = List<Step> where it.size <= 12

// Only `good_link` may let them in, out of all the `links` that they've been mailed.
data Line {
  role: Role,
  has_joined: Bool = false,
  is_disabled: Bool = false,
  invited_by: Name? = none,
  has_ended: Bool = false,
  good_link: Text? = none,
}

data Roster { lines: Map<Name, Line> = Map(), links: List<(Name, Text)> = [] }

fn Roster.is_owner(self, name: Name) -> Bool {
  @lines.get(name) is some(line)
    and line.has_joined
    and not line.is_disabled
    and line.role is :owner
}

fn Roster.invite(edit self, by: Name, whom: Name, role: Role, owner: TestClient) {
  invited_by = if @is_owner(by) { some(by) } else { none }
  sender = if @is_owner(by) { signed_in(by.name) } else { copy owner }
  earlier = copy @lines.get(whom)
  if earlier is some(line) and (line.has_joined or line.is_disabled or line.role != role) {
    since = checkpoint()
    expect sender.send(Server.people.invite("Another", "{whom.name}@example.com", role)) fails e
      and e.message.contains("already invited as") == (not line.has_joined and line.role != role)
    wait(20s)
    expect since.outgoing_calls("MAIL").is_empty()
    return
  }

  link = send_invitation(sender, whom.name, role)
  @links.push((whom, link))
  @lines[whom] = Line { role, invited_by, good_link: link }
}

fn Roster.use_links(edit self, name: Name) {
  for (_, link) in @links.filter(it => it.0 == name) {
    is_good = @lines.get(name)?.good_link == link
    expect gets_in(name.name, link) == is_good
    if is_good and edit @lines.get(name) is some(line) { line.has_joined = true }
  }

  @links.retain(it => it.0 != name)
  if edit @lines.get(name) is some(line) { line.good_link = none }
}

fn Roster.take_step(edit self, step: Step, owner: TestClient) {
  match step {
    :invite(by, whom, role) => @invite(by, whom, role, owner)
    :set_role(name, role) => if edit @lines.get(name) is some(line) {
      owner.send(Server.people.set_role(id_of(owner, name.name), role))
      line.role = role
    }
    :disable(name) | :enable(name) => if edit @lines.get(name) is some(line) {
      line.is_disabled = step is :disable(_)
      owner.send(Server.people.set_disabled(id_of(owner, name.name), line.is_disabled))
      if line.is_disabled { line.good_link = none }
    }
    :withdraw(name) => if @lines.get(name)?.has_joined == false {
      owner.send(Server.people.withdraw(id_of(owner, name.name)))
      @lines.swap_remove(name)
    }
    :forget_password(name) => if edit @lines.get(name) is some(line) {
      mailed = ask_for_link(name.name)
      expect (mailed is none) == (line.is_disabled or line.has_ended)
      if mailed is some(link) {
        line.good_link = link
        @links.push((name, link))
        @use_links(name)
      }
    }
    :use_links(name) => @use_links(name)
    :restart => {
      kill()
      start([])
    }
  }

  // This goes by who is an owner now, whichever step changed that.
  for name in Name.all {
    if @lines.get(name) is some(line) and not line.has_joined and line.invited_by is some(sender) {
      if not @is_owner(sender) {
        @lines[name] = Line { ..line, has_ended: true, good_link: none }
      }
    }
  }
}

fn Roster.expect_to_match(self, owner: TestClient) {
  everyone = owner.send(Server.people.list())
  for name in Name.all {
    person = everyone.first_where(it => it.email == "{name.name}@example.com")
    expect person.map(it => (it.role, it.is_invited, it.is_disabled))
      == @lines.get(name).map(it => (it.role, not it.has_joined, it.is_disabled))
    expect person is none or person?.name == name.name
    expect person?.has_invitation_ended == @lines.get(name)?.has_ended
  }
}

test "people get in just as a roster kept by hand says" (steps: Steps) {
  set_time_limit(5m)
  play(() => {
    // Every run begins with two more owners, who have each sent an invitation.
    opening: List<Step> = [
      :invite(:kim, :kim, :owner),
      :use_links(:kim),
      :invite(:kim, :lee, :owner),
      :use_links(:lee),
      :invite(:kim, :sam, :owner),
      :invite(:lee, :bo, :supporter),
    ]

    owner = signed_in("owner")
    var roster = Roster {}
    for step in opening + steps + Name.all.map(name => Step.use_links(name)) {
      roster.take_step(step, owner)
      roster.expect_to_match(owner)
    }
  })
}
