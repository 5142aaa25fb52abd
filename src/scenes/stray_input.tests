// A write to a game, and the way home, refuses any query parameter or body that it doesn't read.
import server/scenarios { served_routes }
import ./helpers { call_in_turn, new_game, sign_up, start_game, with_server, with_target }

test "a take-back whose row is misplaced or misspelt removes nothing" with scenarios {
  with_server(() => {
    ann = sign_up("ann")
    path = start_game(ann)
    call_in_turn([ann], path, "plain")
    before = ann.get(path).body
    for body in [`{"ends": "999999"}`, `{"ends": "135264"}`] {
      expect ann.call("DELETE", "{path}/leads/1", body).status() == 400
    }

    for query in ["end=999999", "ends=135264&end=1"] {
      refused = ann.delete("{path}/leads/1?{query}")
      expect refused.status() == 400 and refused.text_at("field") == "end"
    }

    stale = ann.delete("{path}/leads/1?ends=999999")
    expect stale.status() == 409 and stale.text_at("error") == "moved_on"
    expect ann.get(path).body == before
    expect ann.call("DELETE", "{path}/leads/1?ends=135264", "").status() == 204
  })
}

test "a misplaced input is refused, changes nothing and gives no game away" with scenarios {
  with_server(() => {
    (ann, bo, cy) = (sign_up("ann"), sign_up("bo"), sign_up("cy"))
    path = start_game(ann, [bo], with_target(new_game("Minor"), `{"max": 720}`))
    call_in_turn([ann], path, "plain")
    expect bo.post("{path}/leads?from=999999", `{"call": "plain"}`).status() == 400
    before = ann.get(path).body
    for (method, rest, body, field) in [
      ("POST", "/leads?from=999999", `{"call": "plain"}`, some("from")),
      ("POST", "/leads?from=135264", "", some("from")),
      ("GET", "/way-home?cal=bob", "", some("cal")),
      ("DELETE", "?lead=1", "", some("lead")),
      ("DELETE", "/seats/1?name=bo", "", some("name")),
      ("PUT", "/target?min=120", `{"max": 600}`, some("min")),
      ("PUT", "/target?min=120", "", some("min")),
      ("GET", "/way-home", `{"call": "bob"}`, none),
      ("DELETE", "/target", `{"min": 5}`, none),
    ] {
      refused = ann.call(method, "{path}{rest}", body)
      expect refused.status() == 400
      if field is some(name) { expect refused.text_at("field") == name }

      hidden = cy.call(method, "{path}{rest}", body)
      missing = cy.call(method, "/games/missing{rest}", body)
      expect hidden.status() == missing.status() and hidden.body == missing.body
      if rest.starts_with("/target") {
        denied = bo.call(method, "{path}{rest}", body)
        expect denied.status() == 403 and denied.text_at("error") == "not_captain"
        expect hidden.status() == 404
      }
    }

    expect ann.get("{path}?x=1").body == before
  })
}

test "the first stray parameter is named before any other refusal, except in a change of target"
    with scenarios {
  with_server(() => {
    (ann, bo, cy) = (sign_up("ann"), sign_up("bo"), sign_up("cy"))
    path = start_game(ann, [bo])
    call_in_turn([ann], path, "plain")
    for client in [ann, bo, cy] {
      for refused in [
        client.delete("{path}/leads/1?b=1&a=2"),
        client.delete("{path}?b=1&a=2"),
        client.post("{path}/leads?b=1", "\{"),
      ] {
        expect refused.status() == 400 and refused.text_at("field") == "b"
      }
    }

    replies = [ann, bo, cy].map(client => client.delete("{path}/target?b=1&a=2"))
    expect replies.map(reply => reply.status()) == [400, 403, 404]
    expect replies[0].text_at("field") == "b"
  })
}

// The query parameter and the body that a route reads. One that isn't listed reads neither.
table input_of(route: Str) -> (Str, Str) {
  "POST /games/:id/leads"         => ("", `{"call":"bob"}`)
  "DELETE /games/:id/leads/:lead" => ("ends=135264", "")
  "PUT /games/:id/target"         => ("", `{"max":600}`)
  "GET /games/:id/way-home"       => ("call=bob", "")
  else                            => ("", "")
}

// These are names that some route reads, and near misses of those.
const stray_names: List<Text> = [
  "ends", "from", "call", "min", "id", "Ends", "calls", "ends[]", "é",
]

const stray_bodies: List<Text> = [`{"ends":"135264"}`, "\{}", "null", " ", "call=bob"]

// This asks the server for its routes, so it covers any that are added later.
test "every write to a game, and the way home, goes ahead just when it reads all that was sent"
    with scenarios {
  with_server(() => {
    ann = sign_up("ann")
    strict = served_routes().filter(((method, pattern)) => {
      pattern.starts_with("/games/:id") and (method != "GET" or pattern.ends_with("/way-home"))
    })

    expect strict.size >= 7
    for (method, pattern) in strict {
      game = start_game(ann)
      call_in_turn([ann], game, "plain")
      before = ann.get(game).body
      path = pattern.replace("/games/:id", game).replace(":lead", "1").replace(":seat", "1")
      (query, body) = input_of("{method} {pattern}")
      for name in stray_names.filter(name => not query.starts_with("{name}=")) {
        stray = name.percent_encode()
        for sent in ["{stray}=1&{query}", "{query}&{stray}=", "{query}&{stray}"] {
          refused = ann.call(method, "{path}?{sent}", body)
          expect refused.status() == 400 and refused.text_at("field") == name
        }
      }

      if body.is_empty() {
        for stray in stray_bodies {
          expect ann.call(method, "{path}?{query}", stray).status() == 400
        }
      }

      expect ann.get(game).body == before
      expect ann.call(method, "{path}?{query}", body).status() is 200 | 201 | 204
    }
  })
}

test "a body that's sent in chunks is refused just when it isn't empty" with scenarios {
  (chunks, status) = each(("", 204), ("1\r\nx\r\n", 400))
  with_server(() => {
    ann = sign_up("ann")
    var head =
      "DELETE {start_game(ann)} HTTP/1.1\r\nhost: localhost\r\ntransfer-encoding: chunked\r\n"
    for (name, value) in ann.headers { head.add("{name}: {value}\r\n") }
    scenarios.connect_to("raw", scenarios.port)
    replies = scenarios.write("raw", "{head}\r\n{chunks}0\r\n\r\n", 1s)
    expect replies[0].status() == status
  })
}
