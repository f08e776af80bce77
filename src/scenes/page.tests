// What the page shows, and its forms. `expect_refusal` checks how it shows each refusal.
import keys
import tasks
import server/scenarios { TestClient, as_user }
import ../simulated { Timing, usual_log }
import ./helpers {
  Entry, add_member, admin, columns, default_layout, entry_in_feet, entry_in_hpa, expect_refusal,
  layout_fields, layout_of, new_members_token, server_keys, sheet_text, shifted_entry, times_in,
  upload, upload_on_page, with_server, with_settings,
}

with scenarios, Keys, KeyChecks = server_keys()

test "the page's form uploads a log, and leads to its apogee" {
  with_settings(["DESCENT_SAMPLES=2"], () => {
    browser = as_user("ann").with_header("cookie", "token={new_members_token("ann")}")
    saved = upload_on_page(browser, Entry { site: "<b>Lake</b>", flown_on: "2026-09-19" })
    expect saved.status() == 303
    shown = browser.get(saved.header("location")).body
    expect shown.contains("120.06 m at 4.00 s") and shown.contains(`href="/flights/1/sheet"`)
    expect shown.contains("&lt;b&gt;Lake") and not shown.contains("<b>")

    expect expect_refusal(Entry { log: "t,p" }, "no_header", client: browser)
      .contains("pressure_pa")
  })
}

test "the page rounds the apogee's time, and the JSON gives it in full" {
  (added, in_full, shown) = each(
    (0, "11.000000", "11.00"),
    (4_999, "11.004999", "11.00"),
    (5_000, "11.005000", "11.01"),
    (-4_000, "10.996000", "11.00"),
    (-11_004_000, "-0.004000", "0.00"),
  )
  with_server(() => {
    expect upload(admin(), shifted_entry(added)).json_at("apogee_time_s") == in_full
    expect admin().get("/").body.contains("<td>550.01 m at {shown} s<")
  })
}

test "a flight with no descent has no time on the page, and no marked row" {
  with_server(() => {
    sheet = sheet_text(upload(admin(), Entry { log: usual_log(Timing { to: 6.0 }) }))
    expect times_in(sheet).size == 661 and times_in(sheet)[660] == "6.00"
    expect not sheet.contains("APOGEE") and admin().get("/").contains("No descent was confirmed")
  })
}

test "the page's link to older flights keeps the search" {
  with_server(() => {
    for site in ["A&B", "C", "A&B"] { _ = upload(admin(), Entry { site }) }
    first = admin().get("/?site=a%26b&limit=1").body
    link = (first.cut_text(`<p><a href="`).1 else panic("there's no link")).cut('"').0
    older = admin().get(link.replace("&amp;", "&")).body
    expect [1, 2, 3].filter(id => older.contains("/flights/{id}/sheet")) == [1]
  })
}

// ## The columns and units that its form starts with

fn between(text: Str, start: Str, end: Str) -> Text {
  (text.cut_text(start).1 else panic("{start} is missing")).cut_text(end).0
}

// What the upload form's four fields start with, as it's written in the page.
fn layout_in_form(client: TestClient) -> List<Text> {
  page = client.get("/").body
  layout_fields.map(field => {
    if field.ends_with("column") {
      return between(page, "<input name=\"{field}\" value=\"", "\"")
    }

    between(between(page, "<select name=\"{field}\">", "</select>"), `<option selected="">`, "<")
  })
}

test "the page's form starts with the columns and units of the member's last upload" {
  with_server(() => {
    (ann, bo) = (add_member("ann"), add_member("bo"))
    expect upload(ann, Entry { ..entry_in_hpa(), flown_on: "2026-09-19" }).status() == 201
    in_feet = Entry { ..entry_in_feet(), flown_on: "2026-05-02" }
    expect upload_on_page(ann, in_feet).status() == 303
    expect upload(ann, entry_in_hpa(reading_unit: "Pa")).status() == 422
    expect layout_in_form(ann) == ["T", "s", "Alt", "ft"]
    expect layout_in_form(bo) == default_layout and layout_in_form(admin()) == default_layout

    expect ann.delete("/flights/2").status() == 204
    expect layout_in_form(ann) == ["zeit (ms)", "ms", "Druck", "hPa"]

    blank = Entry { log: usual_log(), layout: layout_of(["", "", " ", " "]) }
    expect upload_on_page(ann, blank).status() == 303
    expect layout_in_form(ann) == default_layout
  })
}

test "the page's form offers every unit, and a title can't add to its markup" {
  with_server(() => {
    _ = upload(admin(), Entry {
      log: "t;\"a\"\"><b>\"\n0;101325\n1;101325",
      layout: columns("t", `a"><b>`),
    })

    expect layout_in_form(admin())[2] == "a&quot;&gt;&lt;b&gt;"
    page = admin().get("/").body
    for unit in ["s", "ms", "us", "Pa", "hPa", "mbar", "kPa", "atm", "m", "ft"] {
      expect page.contains(">{unit}</option>")
    }
  })
}

test "members who upload at the same time each get their own form" {
  with_server(() => {
    fliers = ["ann", "bo"].map(name => add_member(name))
    _ = tasks.map_index(
      2,
      i => upload(fliers[i], if i == 0 { entry_in_hpa() } else { entry_in_feet() }),
    )
    expect fliers.map(flier => layout_in_form(flier)[3]) == ["hPa", "ft"]
  })
}
