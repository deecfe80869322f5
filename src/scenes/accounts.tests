// Members, their roles, and signing in.
import json
import random
import tasks
import server/scenarios { Reply, TestClient, anonymous, power_loss, start }
import ../access { Role }
import ./office {
  Seat, hire, log_in, member_path, new_member, open_duopoly, reviewed, stage, three_companies,
  try_login, with_server,
}

with scenarios

test "only an admin adds members, changes their roles and removes them" {
  with_server(() => {
    (root, sue) = (log_in("root"), hire("sue", :senior))
    id = root.get("/members").text_at("members.1.id")
    expect anonymous().post("/members", new_member("eve", :analyst)).status() == 401
    expect sue.post("/members", new_member("eve", :analyst)).status() == 403
    expect sue.put("/members/{id}/role", `{"role":"admin"}`).status() == 403
    expect sue.delete("/members/{id}").status() == 403

    expect root.put("/members/{id}/role", `{"role":"analyst"}`).status() == 204
    expect root.get("/members").text_at("members.1.role") == "analyst"
    expect root.delete("/members/{id}").status() == 204
    expect sue.post("/filings", three_companies).status() == 401
  })
}

fn set_role(client: TestClient, path: Str, role: Role) -> Reply {
  client.put("{path}/role", json.object().put("role", role).finish())
}

test "an admin demotes or removes any other admin, and the first one stays removed" {
  with_server(() => {
    (root, second, third) = (log_in("root"), hire("second", :admin), hire("third", :admin))
    filed = stage(root, three_companies)
    expect set_role(second, member_path(second, "third"), :analyst).status() == 204
    expect third.get("/members").status() == 403
    expect third.post("{filed}/commit", reviewed(0)).status() == 403
    expect second.delete(member_path(second, "root")).status() == 204
    expect root.get(filed).status() == 401

    own = member_path(second, "second")
    for refused in [second.delete(own), set_role(second, own, :analyst)] {
      expect refused.status() == 403 and refused.text_at("error") == "outranked"
    }

    start([])
    expect try_login("root", "root's password").status() == 401
    expect second.get(filed).text_at("staged.name") == "root"
  })
}

// With no role, this removes the member.
fn set_access(client: TestClient, path: Str, role: Role?) -> Reply {
  if role is some(given) { set_role(client, path, given) } else { client.delete(path) }
}

data AccessChange { by: Seat, of: Seat, role: Role? }

test "a member's access is whatever another admin last made it" (changes: [AccessChange; 6]) {
  with_server(() => {
    people = [log_in("root"), hire("second", :admin), hire("third", :admin)]
    paths = ["root", "second", "third"].map(name => member_path(people[0], name))
    var roles: List<Role?> = [:admin, :admin, :admin]
    for AccessChange { by, of, role } in changes {
      expected = match roles[by] {
        none => 401
        some(:admin) if by != of => if roles[of] is none { 404 } else { 204 }
        else => 403
      }

      expect set_access(people[by], paths[of], role).status() == expected
      if expected == 204 { roles[of] = role }
      expect (roles[of], people[of].get("/members").status()) is (none, 401)
        | (some(:admin), 200)
        | (some(:analyst | :senior), 403)
    }
  })
}

test "of two admins who demote or remove each other at once, one remains" {
  roles: List<Role?> = [each(none, some(Role.senior)), each(none, some(Role.analyst))]
  with_server(() => {
    admins = [log_in("root"), hire("second", :admin)]
    rivals = ["second", "root"].map(name => member_path(admins[0], name))
    statuses = simulate(only: [], () => {
      tasks.map_index(2, i => set_access(admins[i], rivals[i], roles[i]).status())
    })

    expect statuses.count(status => status == 204) == 1
    for i, admin in admins {
      expect (admin.get("/members").status() == 200) == (statuses[i] == 204)
    }
  })
}

test "a member can replace the password that the admin gave them" {
  with_server(() => {
    change = `{"old_password":"ann's password","new_password":"only Ann knows"}`
    expect hire("ann", :analyst).put("/me/password", change).status() == 200
    expect try_login("ann", "ann's password").status() == 401
    expect try_login("ann", "only Ann knows").status() == 200
  })
}

test "signing out ends just that session, and the health check needs none" {
  with_server(() => {
    (ann, _) = open_duopoly()
    again = log_in("ann")
    expect again.post("/logout", "").status() == 204
    expect again.get("/groups").status() == 401
    expect ann.get("/groups").status() == 200
    expect anonymous().get("/healthz").status() == 200
  })
}

fn start_with_admin(name: Str) {
  start(["ADMIN_NAME={name}", "ADMIN_PASSWORD={name}'s password"])
}

test "a start with an admin's name that's new regains access, and one that's been used doesn't" {
  with_server(() => {
    lost = hire("lost", :admin)
    expect set_role(lost, member_path(lost, "root"), :analyst).status() == 204
    start([])
    expect log_in("root").get("/members").status() == 403

    start_with_admin("rescue")
    rescue = log_in("rescue")
    expect rescue.delete(member_path(rescue, "lost")).status() == 204
  })
}

test "a start doesn't bring back a removed member, but an admin may add their name again" {
  with_server(() => {
    (root, _, _) = (log_in("root"), hire("ann", :analyst), hire("sue", :senior))
    remaining = root.get("/members")
    _ = (hire("second", :admin), hire("bob", :analyst))
    for name in ["second", "bob"] { expect root.delete(member_path(root, name)).status() == 204 }

    for name in ["second", "Second", "bob"] {
      start_with_admin(name)
      expect try_login(name, "{name}'s password").status() == 401
      expect root.get("/members").body == remaining.body
    }

    bob = hire("bob", :analyst)
    start_with_admin("bob")
    expect bob.get("/filings").status() == 200 and bob.get("/members").status() == 403

    start_with_admin("rescue")
    expect log_in("rescue").get("/members").status() == 200
  })
}

// Signing in takes some of these pairs for one name, and some for two.
const spellings: List<(Text, Text)> = [
  ("bob", "bob"),
  ("bob", "BOB"),
  ("bob", "bobby"),
  ("Élise", "élise"),
  ("\u{e9}lise", "e\u{301}lise"),
  ("ΝΙΚΟΣ", "νικος"),
  ("Weiß", "WEISS"),
  ("İpek", "ipek"),
  ("علی\u{200c}رضا", "علیرضا"),
]

test "a start adds an admin just if no member could ever have signed in by that name" (seed: u32) {
  with_server(() => {
    var rng = random.new(seed)
    root = log_in("root")
    for number, (one, other) in spellings {
      var names: List<Text> = ["{one}{number}", "{other}{number}"]
      rng.shuffle(edit names)
      (name, typed) = (names[0], names[1])
      _ = hire(name, Role.all[rng.below(Role.all.size)])
      is_used = try_login(typed, "{name}'s password").status() == 200

      // They're removed and added again by turns.
      for turn in 0..rng.below(4) {
        if turn % 2 == 0 {
          expect root.delete(member_path(root, name)).status() == 204
        } else {
          _ = hire(name, :analyst)
        }
      }

      before = root.get("/members")
      power_loss()
      start_with_admin(typed)
      after = root.get("/members")
      if is_used {
        expect after.body == before.body
      } else {
        expect after.text_at("members.{before.int_at("members.size")}.role") == "admin"
      }
    }
  })
}
