// Members, their passwords and sessions, and the admin that ADMIN_NAME creates.
import json
import server/scenarios { TestClient, anonymous, as_user, start }
import ../access { Role }
import ../main { with_server }
import ../team { hire, log_in, warns_of_admin }

with scenarios

// ## Adding and removing members

test "the admin adds and removes members, and nobody else does" {
  with_server(() => {
    (ada, sue) = (log_in("ada"), hire("sue", "supervisor"))
    new = `{"name":"mal","password":"mal password","role":"clerk"}`
    expect anonymous().post("/members", new).status() == 401
    expect sue.post("/members", new).status() == 403

    listed = ada.get("/members")
    expect listed.int_at("members.size") == 2 and listed.text_at("members.1.role") == "supervisor"
    expect sue.delete("/members/{listed.text_at("members.0.id")}").status() == 403
    expect ada.delete("/members/{listed.text_at("members.0.id")}").status() == 403
    expect ada.delete("/members/{listed.text_at("members.1.id")}").status() == 204
    expect sue.post("/trays/T1/passes", "").status() == 401
  })
}

test "the members are listed all at once, whatever the limit" {
  with_server(() => {
    _ = hire("cy", "clerk")
    listed = log_in("ada").get("/members?limit=1")
    expect listed.int_at("members.size") == 2 and not listed.body.contains(`"next"`)
    expect listed.text_at("members.0.name") == "ada" and listed.text_at("members.1.name") == "cy"
  })
}

test "an admin from ADMIN_NAME removes those who were added, or named earlier" {
  with_server(() => {
    (ada, bob, _) = (log_in("ada"), hire("bob", "admin"), hire("cy", "admin"))
    for (caller, name) in [(bob, "cy"), (bob, "ada"), (ada, "ada")] {
      expect caller.delete(team.member_path(name)).status() == 403
    }

    expect ada.delete(team.member_path("bob")).status() == 204
    expect bob.get("/trays").status() == 401

    team.restart_with_admin("dee")
    dee = log_in("dee")
    listed = dee.get("/members")
    for i, name in ["ada", "cy", "dee"] {
      expect listed.text_at("members.{i}.name") == name
      expect listed.text_at("members.{i}.role") == "admin"
    }

    expect ada.delete(team.member_path("dee")).status() == 403
    expect dee.delete(team.member_path("ada")).status() == 204
    expect ada.get("/trays").status() == 401
  })
}

// A new admin is added by the one before or named at a restart. Or a restart names an old one.
type Arrival = added | named | named_again(u8)
type FewArrivals = List<Arrival> where it.size <= 5

data SomeAdmin {
  name: Text,
  client: TestClient,
  path: Text,
  is_named: Bool,
  is_removed: Bool = false,
}

fn some_admin(name: Str, is_named: Bool) -> SomeAdmin {
  SomeAdmin { name, client: log_in(name), path: team.member_path(name), is_named }
}

test "however the admins came, each removes just those that they may" (
  arrivals: FewArrivals,
  newest_first: Bool,
) {
  set_time_limit(120s)
  with_server(() => {
    var admins: List<SomeAdmin> = [some_admin("ada", is_named: true)]
    for arrival in arrivals {
      name = "admin{admins.size}"
      match arrival {
        :added => {
          new = json.object()
            .put("name", name)
            .put("password", "{name} password")
            .put("role", "admin")
          expect admins[admins.size - 1].client.post("/members", new.finish()).status() == 201
        }
        :named => team.restart_with_admin(name)
        :named_again(choice) => {
          team.restart_with_admin(admins[Int(choice) % admins.size].name)
          continue
        }
      }

      admins.push(some_admin(name, is_named: arrival is :named))
    }

    for turn in 0..admins.size {
      caller = if newest_first { admins.size - 1 - turn } else { turn }
      for target in 0..admins.size {
        if admins[target].is_removed { continue }
        may_remove = admins[caller].is_named and (target < caller or not admins[target].is_named)
        expected = if admins[caller].is_removed { 401 } else if may_remove { 204 } else { 403 }
        expect admins[caller].client.delete(admins[target].path).status() == expected
        admins[target].is_removed = expected == 204
      }
    }
  })
}

// ## Restarting with ADMIN_NAME

test "a restart warns about the admin's name only if no working admin has it" {
  with_server(() => {
    (ada, _) = (log_in("ada"), hire("cy", "clerk"))
    for name in ["ada", "cy", "dee", "ada"] { expect warns_of_admin(name) == (name == "cy") }
    expect team.members_of(ada) == "ada(admin) cy(clerk) dee(admin)"

    dee = log_in("dee")
    expect ada.delete(team.member_path("dee")).status() == 403
    expect dee.delete(team.member_path("ada")).status() == 204
    expect warns_of_admin("ada") and team.members_of(dee) == "cy(clerk) dee(admin)"
  })
}

test "however a member came, their name gets a warning unless they're a working admin" {
  set_time_limit(120s)
  with_server(() => {
    role = each(Role.all)
    if role is :admin and each(false, true) {
      expect not warns_of_admin("cy")
    } else {
      _ = hire("cy", role.name)
    }

    spelling = each("cy", "CY", " cy ")
    expect warns_of_admin(spelling) == (role is not :admin)

    // Now another admin outranks them.
    expect not warns_of_admin("dee")
    expect warns_of_admin(spelling) == (role is not :admin)

    expect log_in("dee").delete(team.member_path("cy")).status() == 204
    expect warns_of_admin(spelling)

    _ = hire("cy", "admin")
    expect not warns_of_admin(spelling)
  })
}

test "a removed clerk's name makes a new admin, and doesn't bring the clerk's token back" {
  with_server(() => {
    (ada, clerk) = (log_in("ada"), hire("cy", "clerk"))
    expect ada.delete(team.member_path("cy")).status() == 204
    expect not warns_of_admin("cy")
    expect team.members_of(ada) == "ada(admin) cy(admin)"
    expect clerk.get("/trays").status() == 401
  })
}

// ## Passwords and sessions

test "a member replaces the password that the admin chose" {
  with_server(() => {
    cleo = hire("cleo", "clerk")
    passwords = `{"old_password":"cleo password","new_password":"only mine now"}`
    expect cleo.post("/password", passwords).status() == 200
    expect anonymous().post("/login", `{"name":"cleo","password":"cleo password"}`).status() == 401
    login = anonymous().post("/login", `{"name":"cleo","password":"only mine now"}`)
    expect login.text_at("role") == "clerk"
    expect as_user("cleo").with_login(login).post("/trays/T1/passes", "").status() == 403
  })
}

test "logging out ends just that session, even across a restart" {
  with_server(() => {
    (first, second) = (hire("cy", "clerk"), log_in("cy"))
    expect first.post("/logout", "").status() == 204
    if each(false, true) { start([]) }
    expect first.get("/trays").status() == 401 and second.get("/trays").status() == 200
  })
}
