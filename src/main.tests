// Tests of the whole service at once. Those of a single job, such as signing off, are in scenes/.
import json
import server/access_test { Customer }
import server/request_search
import server/scenarios { anonymous }
import server/two_worlds
import ./history
import ./state { ImageId }
import ./team { decide, decide_at, hire, log_in, scan, sign_off, upload }

// Runs the real server on a simulated network, disk and clock. Its admin is ada.
pub fn with_server(scenario: fn()) { scenarios.run(main, settings: team.admin_settings, scenario) }

// ## Every route, and who may use it (rule 7)

// This passes through a stretch, a conflict, a decision, a deletion and a sign-off, and leaves one
// pass open, so that `access_test` and `request_search` can find a working request for each route.
fn set_up_team(name: Str) -> Customer {
  clerk = hire("{name}-clerk", "clerk")
  operator = hire("{name}-operator", "operator")
  supervisor = hire("{name}-supervisor", "supervisor")
  _ = scan(operator, "A B C D", "[] [B] []")
  _ = scan(operator, "A C", "[] [C]")
  keep = [
    ImageId { tray: "T1", pass: 1, position: 3 },
    ImageId { tray: "T1", pass: 2, position: 1 },
  ]
  _ = decide(supervisor, "A", [(1, 1)])
  _ = scan(operator, "B", "[]")
  revision = supervisor.get("/envelopes/D").int_at("revision")
  ruling = json.object().put("revision", revision).put("keep", keep).put("note", "By the postmark.")
  _ = supervisor.post("/envelopes/D/decisions", ruling.finish())
  _ = upload(operator, "C D", "[C] []")
  _ = operator.delete(upload(operator, "D", "[D]"))
  _ = sign_off(supervisor, 2, "C D", "Torn.")
  _ = clerk.get("/envelopes/B/image")
  passwords =
    json.object().put("old_password", "{name}-spare password").put("new_password", "a new password")
  _ = hire("{name}-spare", "clerk").post("/password", passwords.finish())

  Customer {
    people: [log_in("ada"), supervisor, operator, clerk],
    refused: [
      (clerk, "POST PUT DELETE /* except /login /logout /password"),
      (operator, "POST /envelopes/*"),
      (operator, "POST /trays/:tray/sign-offs"),
      (operator, "/members/*"),
      (supervisor, "/members/*"),
    ],
  }
}

// The team shares all of its data, so this tests the roles, and that a stranger sees nothing.
test "each route turns away those who may not use it" with scenarios {
  set_time_limit(5m)
  access_test.run(with_server, set_up_team, [:shared("/*")])
}

test "a stranger or a removed member can't tell that a tray was scanned" with scenarios {
  set_time_limit(5m)
  two_worlds.run(with_server, worlds => {
    (ada, olga, rex) = (log_in("ada"), hire("olga", "operator"), hire("rex", "supervisor"))
    expect ada.delete("/members/{ada.get("/members").text_at("members.2.id")}").status() == 204
    _ = worlds.secretly(
      owner: olga,
      outsiders: [rex, anonymous()],
      () => scan(olga, "A B", "[A] []"),
    )
    for outsider in [rex, anonymous()] { _ = decide_at(outsider, "A", 1, [(1, 1)]) }
    worlds.also_get(["/trays/T1/passes/1/images/1", "/envelopes/A/image"])
  })
}

// This fails if a generated request breaks one of `State.rules`, causes a panic or gets a 500.
test "no sequence of requests breaks a rule" (seed: request_search.Seed) with scenarios {
  set_time_limit(5m)
  request_search.run(with_server, seed, set_up_team)
}

// ## Random histories

type Name = a | b | c
type Shot = unlabeled | labeled(Name) | doubled
type FewShots = List<(Shot, Name?)> where it.size <= 4
type FewNames = List<Name> where 1 <= it.size <= 4

// A shot's `Name?` picks one of three files that may be sent again, or else a new one.
type Step = rescan(FewNames, FewShots) | rule(Name, u8?)
type FewSteps = List<Step> where it.size <= 6

fn image_of(shot: Shot, file: Name?) -> Text {
  read = match shot {
    :unlabeled => ""
    :labeled(envelope) => envelope.name
    :doubled => "a+b"
  }

  "{file?.name else ""}[{read}]"
}

test "no history of rescans and decisions loses an image, shares one or hides a gap" (
  steps: FewSteps,
) with scenarios {
  set_time_limit(120s)
  with_server(() => {
    sue = hire("sue", "supervisor")
    var sent: List<Text> = ["a[] []"]  // each pass's images
    _ = scan(sue, "a b a", sent[0])
    for step in steps {
      match step {
        :rescan(log, shots) => {
          pictures = shots.map(((shot, file)) => image_of(shot, file)).join(" ")
          _ = scan(sue, log.map(it => it.name).join(" "), pictures)
          sent.push(pictures)
        }
        :rule(envelope, choice) => if sue.get("/envelopes/{envelope.name}").status() == 200 {
          keep = [choice].filter_map(it => it).map(n => (Int(n) / 2 % 3 + 1, Int(n) % 2 + 1))
          expect decide(sue, envelope.name, keep).status() is 201 | 400 | 409
        }
      }

      tray = sue.get("/trays/T1")
      expect tray.int_at("envelopes_logged") == 2
      var owners = Map<Text, Name>()
      for envelope in Name.all {
        shown = sue.get("/envelopes/{envelope.name}")
        if shown.status() == 404 { continue }
        count = shown.int_at("images.size")
        expect (count == 0) == tray.json_at("envelopes_without_image").contains(envelope.name)
        for i in 0..count {
          expect owners.get_or_insert(shown.text_at("images.{i}.sha256"), envelope) == envelope
        }
      }
    }

    for at, pictures in sent {
      for i, image in pictures.words().list() {
        path = "/trays/T1/passes/{at + 1}/images/{i + 1}"
        expect sue.get(path).bytes() == team.file_of(image, path)
      }
    }
  })
}

test "trays, conflicts and each clerk's image agree with a plain model" (seed: u32) with scenarios {
  set_time_limit(5m)
  with_server(() => history.play(seed, steps: 33))
}
