// Who may see a flight, delete one, or add an account.
import keys
import server/access_test { Customer }
import server/scenarios { anonymous }
import server/two_worlds
import ./helpers {
  Entry, add_member, admin, ids_in, new_members_token, saved_flights_and_points, server_keys,
  upload, upload_on_page, with_server, with_token,
}

with scenarios, Keys, KeyChecks = server_keys()

test "only staff add accounts and hand out tokens, and a new token ends the last one" {
  with_server(() => {
    ann = add_member("ann")
    expect ann.post("/accounts", `{"name":"bo","role":"staff"}`).status() == 403
    expect ann.post("/accounts/2/token", "").status() == 403
    expect admin().post("/accounts/2/token", "").status() == 201
    expect ann.post("/accounts/2/token", "").status() == 401
  })
}

test "an account has the role that it was given" {
  (role, status) = each(("staff", 204), ("member", 404))
  with_server(() => {
    _ = upload(add_member("ann"))
    expect with_token("bo", new_members_token("bo", role)).delete("/flights/1").status() == status
    expect saved_flights_and_points() == if status == 204 { (0, 0) } else { (1, 9) }
  })
}

test "a flight can be deleted by its flier or by staff, and by nobody else" {
  with_server(() => {
    (ann, bo) = (add_member("ann"), add_member("bo"))
    for _ in 0..3 { _ = upload(ann) }
    expect bo.delete("/flights/1").status() == 404
      and anonymous().delete("/flights/1").status() == 401
    expect ann.delete("/flights/1").status() == 204 and admin().delete("/flights/2").status() == 204
    expect ann.get("/flights/1").status() == 404 and ann.get("/flights/1/sheet").status() == 404
    expect ids_in(bo.get("/flights")) == [3] and saved_flights_and_points() == (1, 9)
  })
}

test "a stranger can't tell that a flight has been uploaded, even from a refusal" {
  set_time_limit(5m)
  two_worlds.run(with_server, worlds => {
    (ann, former) = (add_member("ann"), add_member("bo"))
    expect admin().post("/accounts/3/token", "").status() == 201
    outsiders = [anonymous(), former, with_token("guesser", "0".repeat(64))]
    entry = Entry { site: "Black Rock" }
    _ = worlds.secretly(owner: ann, outsiders: outsiders, () => upload(ann, entry))
    for outsider in outsiders { expect upload_on_page(outsider, entry).status() == 401 }

    worlds.also_get(["/?site=rock", "/flights?site=rock", "/flights/1", "/flights/1/sheet"])
  })
}

fn set_up_member(name: Str) -> Customer {
  member = add_member(name)
  for _ in 0..2 { _ = upload(member, Entry { site: name }) }
  _ = upload_on_page(member, Entry { site: name })
  Customer { people: [member], staff: [admin()], staff_only: ["/accounts/*"] }
}

// This finds each route by itself, so it also covers those that are added later.
test "no route lets a stranger see a flight, or a member change another's" {
  set_time_limit(5m)
  access_test.run(with_server, set_up_member, [
    :shared("GET /"),
    :shared("GET /flights"),
    :shared("GET /flights/:id"),
    :shared("GET /flights/:id/sheet"),
  ])
}

test "a browser sees flights only while it holds a good token" {
  with_server(() => {
    token = new_members_token("ann")
    _ = upload(admin(), Entry { site: "Black Rock" })
    var browser = anonymous().with_cookies()
    expect browser.get("/").contains("Sign in") and not browser.get("/").contains("Black Rock")
    expect browser.post("/sign-in", "token=a%3Bb").status() == 400
    expect browser.post("/sign-in", "token={"0".repeat(64)}").contains("Sign in")
    expect browser.get("/flights/1/sheet").status() == 401

    expect browser.post("/sign-in", "token={token}").contains("Black Rock")
    expect browser.get("/flights/1/sheet").status() == 200
    expect browser.post_cross_site("/upload", "").status() == 403
    expect browser.post("/sign-out", "").contains("Sign in")

    _ = browser.post("/sign-in", "token={token}")
    _ = admin().post("/accounts/2/token", "")
    expect browser.get("/").contains("Sign in") and browser.get("/flights/1").status() == 401
  })
}
