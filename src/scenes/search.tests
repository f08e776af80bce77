// Searching the club's flights.
import keys
import server/scenarios { anonymous }
import ./helpers { Entry, add_member, admin, flights_at, ids_in, server_keys, upload, with_server }

with scenarios, Keys, KeyChecks = server_keys()

test "members search the whole club's flights by motor class, site and date" {
  with_server(() => {
    (ann, bo) = (add_member("ann"), add_member("bo"))
    _ = upload(ann, Entry { motor_class: "H", site: "Black Rock", flown_on: "2026-09-19" })
    _ = upload(bo, Entry { motor_class: "1/2A", site: "Öland", flown_on: "2026-05-02" })
    _ = upload(bo, Entry { motor_class: "H", site: "Rock Lake", flown_on: "2026-09-20" })
    _ = upload(ann, Entry { motor_class: "A", flown_on: "2026-09-19" })

    cases: List<(Text, List<Int>)> = [
      ("", [3, 4, 1, 2]),
      ("motor_class=&site=&date=&from=&to=", [3, 4, 1, 2]),
      ("motor_class=h", [3, 1]),
      ("motor_class=A", [4]),
      ("motor_class=1/2a", [2]),
      ("site=ROCK", [3, 1]),
      ("site=%C3%B6land", [2]),
      ("site=%25", []),
      ("site=r_ck", []),
      ("date=2026-09-19", [4, 1]),
      ("from=2026-09-19", [3, 4, 1]),
      ("to=2026-09-19", [4, 1, 2]),
      ("from=2026-09-20&to=2026-09-19", []),
      ("motor_class=H&site=rock&from=2026-09-01&to=2026-09-19", [1]),
    ]
    for (query, ids) in cases { expect ids_in(ann.get("/flights?{query}")) == ids }

    first = ann.get("/flights?limit=2")
    expect first.json_at("items.0") == ann.get("/flights/3").body
    expect ids_in(ann.get("/flights?limit=2&after={first.text_at("next")}")) == [1, 2]

    for query in ["motor_class=Z", "date=soon", "site=%00"] {
      expect ann.get("/flights?{query}").status() == 400
    }

    expect anonymous().get("/flights").status() == 401
  })
}

test "a search takes the four Turkish i's for one letter, and other accents still count" {
  with_server(() => {
    for site in ["İzmir", "Aydın", "Muğla"] { _ = upload(admin(), Entry { site }) }
    for site in ["izmir", "İZMİR", "IZMIR"] { expect flights_at(site) == [1] }
    for site in ["AYDIN", "aydin"] { expect flights_at(site) == [2] }
    expect flights_at("MUĞLA") == [3] and flights_at("mugla") == []
  })
}
