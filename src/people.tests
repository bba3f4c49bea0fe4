import calls { ExportCall }
import test_tabs { open_tab }
import server/scenarios { TestClient, anonymous, checkpoint }
import ./account { mailed_code, signed_in }
import ./main { play }
import ./people
import ./reset
import ./roles { Role }

// Returns someone whom the admin has invited, and their account's id.
pub fn invited(name: Str, role: Role = :member) -> (TestClient, Text) {
  (admin, since) = (signed_in("admin"), checkpoint())
  handle = name.lower_ascii()
  admin.send(Server.people.invite(name, "{handle}@example.com", role))
  anonymous().send(Server.reset.set_password(mailed_code(name, since), "a-password"))
  (signed_in(handle), id_of(admin, handle))
}

fn id_of(staff: TestClient, name: Str) -> Text {
  everyone = staff.send(Server.people.list())
  copy (everyone.first_where(it => it.email == "{name}@example.com") else panic("not listed")).id
}

test "an admin invites an organizer, demotes them, and disables them" with scenarios, test_tabs {
  play(() => {
    (office, since) = (signed_in("admin").open_tab("/account"), checkpoint())
    office.click("People")
    office.type("Their name", "ann")
    office.type("Their email", "ann@example.com")
    office.type("Their role", "organizer")
    office.click("Invite")
    anonymous().send(Server.reset.set_password(mailed_code("ann", since), "a-password"))

    ann = signed_in("ann")
    expect ann.send(Server.people.list()).size == 2
    office.click("Make ann@example.com member")
    expect ann.send(Server.people.list()) fails e and e.kind is :forbidden
    office.click("Disable ann@example.com")
    expect ann.send(Server.people.list()) fails e and e.kind is :signed_out
  })
}

test "an organizer can't give a role, or change their equals or an admin" with scenarios {
  play(() => {
    ((ann, _), _) = (invited("ann", :organizer), invited("bo", :organizer))
    inviting = Server.people.invite("cy", "cy@example.com", :organizer)
    expect ann.send(inviting) fails e and e.kind is :forbidden
    for person in ann.send(Server.people.list()) {
      expect ann.send(Server.people.set_disabled(person.id, true)) fails e and e.kind is :forbidden
    }
  })
}

test "an admin can disable another, even the first, but not themselves" with scenarios {
  play(() => {
    ((ann, ann_id), first) = (invited("ann", :admin), signed_in("admin"))
    ann.send(Server.people.set_disabled(id_of(ann, "admin"), true))
    expect first.send(Server.people.list()) fails e and e.kind is :signed_out
    expect ann.send(Server.people.set_disabled(ann_id, true)) fails e and e.kind is :forbidden
  })
}

type Actor = admin | olive | mo

type Step =
  | invite(Actor, as_organizer: Bool)
  | set_role(Actor, to_organizer: Bool)
  | withdraw(Actor)
  | use_link(is_latest: Bool)

type Steps = List<Step> where it.size <= 10

// What should be known of Ann, who is the only guest so that the steps all bear on each other.
data Guest { id: Text, is_organizer: Bool, is_invited: Bool }

fn role_for(is_organizer: Bool) -> Role {
  if is_organizer { :organizer } else { :member }
}

fn outranks(actor: Actor, is_organizer: Bool) -> Bool {
  actor is :admin or (actor is :olive and not is_organizer)
}

// Sends the call, and checks that it's either accepted or plainly refused, as `is_due` says.
fn attempt(client: TestClient, call: ExportCall<()>, is_due: Bool) -> Bool {
  status = client.post_call(call).status()
  expect if is_due { status == 200 } else { 400 <= status < 429 }
  is_due
}

test "only an admin makes an organizer, and only a live link sets a password" (steps: Steps)
    with scenarios {
  set_time_limit(2m)
  play(() => {
    clients = [signed_in("admin"), invited("olive", :organizer).0, invited("mo").0]
    var ann: Guest? = none, latest_code = "never-sent", earlier_code = "never-sent"
    for step in [Step.invite(:admin, false)] + steps {
      match step {
        :invite(actor, as_organizer) => {
          is_due =
            outranks(actor, as_organizer or ann?.is_organizer == true) and ann?.is_invited != false
          since = checkpoint()
          inviting = Server.people.invite("ann", "ann@example.com", role_for(as_organizer))
          if attempt(clients[Int(actor)], inviting, is_due) {
            ann = Guest {
              id: id_of(clients[0], "ann"),
              is_organizer: as_organizer,
              is_invited: true,
            }

            earlier_code = replace(edit latest_code, mailed_code("ann", since))
          }
        }
        :set_role(actor, to_organizer) => if edit ann is some(guest) {
          promoting = Server.people.set_role(guest.id, role_for(to_organizer))
          if attempt(clients[Int(actor)], promoting, actor is :admin) {
            guest.is_organizer = to_organizer
          }
        }
        :withdraw(actor) => if copy ann is some(guest) {
          is_due = guest.is_invited and outranks(actor, guest.is_organizer)
          if attempt(clients[Int(actor)], Server.people.withdraw(guest.id), is_due) { ann = none }
        }
        :use_link(is_latest) => {
          setting = Server.reset.set_password(
            if is_latest { latest_code } else { earlier_code },
            "a-password",
          )
          if attempt(anonymous(), setting, is_latest and ann?.is_invited == true)
              and edit ann is some(guest) {
            guest.is_invited = false
          }
        }
      }

      listed = clients[0].send(Server.people.list()).first_where(it => it.name == "ann")
      expect listed.map(it => (it.role, it.is_invited))
        == ann.map(it => (role_for(it.is_organizer), it.is_invited))
      signing_in = Server.account.sign_in("ann@example.com", "a-password")
      if step is :use_link(_) {
        _ = attempt(anonymous(), signing_in, ann?.is_invited == false)
      }
    }
  })
}
