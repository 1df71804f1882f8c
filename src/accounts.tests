import server/scenarios { anonymous, as_user }
import ./main { with_server }
import ./scenes { start_example_week }

test "logging out ends a token, and logging in gives one for the same games" with scenarios {
  with_server(() => {
    (_, ann, _, _) = start_example_week()
    expect ann.client.post("/logout", "").status() == 204
    expect ann.view().status() == 401

    login = anonymous().post("/login", "name=ann&password=ann+password", :form)
    seen = ann.seat_for(as_user("ann").with_login(login)).view()
    expect seen.json_at("satellites.0.fuel") == `{"remaining":7,"offered":0,"uncommitted":7}`
  })
}
