// Admins invite people and change each other's accounts at random, and a plain model says whose
// links should still work.
import server/scenarios
import ./helpers/users { accepts, id_of, invited, send_invitation, signed_in }
import ./main { play }
import ./people
import ./roles { Role }

type Sender = bea | cal
type Invitee = kim | max

// The first admin changes the senders' accounts.
type Step =
  | invite(Sender, Invitee, Role)
  | accept(Invitee)
  | withdraw(Invitee)
  | set_role(Sender, Role)
  | set_disabled(Sender, Bool)

data Account { role: Role = :admin, is_disabled: Bool = false }
data Link { code: Text, sender: Sender, is_withdrawn: Bool = false }

fn Account.may_invite(self) -> Bool { @role is :admin and not @is_disabled }

test "an invitation works just until its last sender is shut out" (
  first: [(Sender, Role); 2],
  steps: List<Step>,
) with scenarios {
  set_time_limit(2m)
  play(() => {
    (admin, ids) = (signed_in("admin"), Sender.all.map(who => invited(who.name, :admin).1))
    var accounts = [Account {}, Account {}], links = Map<Invitee, Link>(), accepted = Set<Invitee>()
    opening = Invitee.all.map(who => Step.invite(first[Int(who)].0, who, first[Int(who)].1))
    for step in opening + steps + Invitee.all.map(who => Step.accept(who)) {
      match step {
        :invite(sender, who, role) => if accounts[Int(sender)].may_invite()
            and not accepted.has(who) {
          links[who] = Link {
            code: send_invitation(signed_in(sender.name), who.name, role),
            sender,
          }
        }
        :accept(who) => if links.swap_remove(who) is some(link) {
          expect accepts(link.code) != link.is_withdrawn
          if not link.is_withdrawn { accepted.add(who) }
        }
        :withdraw(who) => if edit links.get(who) is some(link) and not link.is_withdrawn {
          admin.send(Server.people.withdraw(id_of(admin, who.name)))
          link.is_withdrawn = true
        }
        :set_role(who, role) => {
          admin.send(Server.people.set_role(ids[Int(who)], role))
          accounts[Int(who)].role = role
        }
        :set_disabled(who, is_disabled) => {
          admin.send(Server.people.set_disabled(ids[Int(who)], is_disabled))
          accounts[Int(who)].is_disabled = is_disabled
        }
      }

      for _, edit link in links {
        if not accounts[Int(link.sender)].may_invite() { link.is_withdrawn = true }
      }

      listed = admin.send(Server.people.list()).map(person => person.name)
      expect Invitee.all.filter(who => listed.has(who.name))
        == Invitee.all.filter(who => accepted.has(who) or links.get(who)?.is_withdrawn == false)
    }
  })
}
