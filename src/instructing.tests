// Scenes in which a game is created and set up, and its players find it.
import server/scenarios { anonymous, kill }
import ./main { with_server }
import ./scenes { create_game, has_field, new_game, set_up_example, sign_up, start_example_week }

with scenarios

test "a game whose tracks don't cross is refused, with the reason" {
  with_server(() => {
    refused = sign_up("ida").post("/games", new_game("Week one").replace("48}", "96}"))
    expect refused.status() == 400 and refused.text_at("error") == "mark_off_track"
    expect refused.text_at("message").contains("lap_hours")
  })
}

test "a game is created once for each idempotency key, even across a crash" {
  with_server(() => {
    ida = sign_up("ida").with_header("idempotency-key", "k")
    id = ida.post("/games", new_game("Week one")).text_at("id")
    kill()
    scenarios.start([])
    expect ida.post("/games", new_game("Week one")).text_at("id") == id
    expect anonymous().post("/games", new_game("Week one")).status() == 401
  })
}

test "a player is in a game for as long as they have a satellite in it" {
  with_server(() => {
    ida = create_game(sign_up("ida"))
    ann = ida.seat_for(sign_up("ann"))
    expect ann.view().status() == 404
    expect ida.place("a", "nobody", "polar").text_at("error") == "no_such_player"
    expect ida.place("a", "Ann", "polar").status() == 201
    expect ida.place("b", "ann", "low").status() == 201
    expect ann.view().text_at("satellites.0.operator") == "ann"
    expect ann.client.get("/games").int_at("games.size") == 1
    expect ann.client.delete(ann.game).status() == 403

    for name in ["a", "b"] { expect ida.remove(name).status() == 204 }
    expect ann.view().status() == 404 and ann.client.get("/games").int_at("games.size") == 0
    expect ida.client.delete(ida.game).status() == 204 and ida.view().status() == 404
  })
}

test "games are listed 50 at a time" {
  with_server(() => {
    eve = sign_up("eve")
    created = List.filled_by(51, _ => create_game(eve).game)
    first = eve.get("/games")
    second = eve.get("/games?from={first.text_at("next")}")
    expect first.int_at("games.size") == 50
    expect second.int_at("games.size") == 1 and not has_field(second, "next")

    var listed = List<Text>()
    for page in [first, second] {
      for at in 0..page.int_at("games.size") {
        expect page.text_at("games.{at}.instructor") == "eve"
        listed.push("/games/{page.text_at("games.{at}.id")}")
      }
    }

    expect listed.sorted() == created.sorted()
  })
}

test "a player can tell their instructor's game from a stranger's copy" {
  with_server(() => {
    (ida, ann, _, _) = start_example_week()
    eve = set_up_example(sign_up("eve"))
    expect eve.start().status() == 200
    expect anonymous().post("/join", "name=IDA&password=a+long+password", :form).status() == 409

    listed = ann.client.get("/games")
    expect listed.int_at("games.size") == 2
    named = [0, 1].map(at => {
      (listed.text_at("games.{at}.instructor"), "/games/{listed.text_at("games.{at}.id")}")
    })

    expect named.sorted() == [("eve", eve.game), ("ida", ida.game)]
    for (instructor, game) in named {
      expect ann.client.get(game).text_at("instructor") == instructor
    }
  })
}

test "every reply with a game names its instructor, as they spelled it when they joined" {
  with_server(() => {
    ida = create_game(sign_up("Ida"))
    ann = ida.seat_for(sign_up("ann"))
    for reply in [
      ida.view(),
      ida.place("a", "ann", "polar"),
      ida.start(),
      ida.try_skip(168),
      ann.view(),
    ] {
      expect reply.text_at("instructor") == "Ida"
    }

    for reader in [ida, ann] {
      expect reader.client.get("/games").text_at("games.0.instructor") == "Ida"
    }
  })
}
