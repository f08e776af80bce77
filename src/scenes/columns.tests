// Reading an altimeter's own file, by the columns and units that a flier gives.
import json
import keys
import server/scenarios
import ../simulated { header, usual_log }
import ./helpers {
  Entry, admin, columns, default_layout, entry_in_hpa, expect_flight, expect_layout, expect_refusal,
  expect_restart, has_apogee, layout_of, server_keys, sheet_text, upload, upload_bytes,
  upload_on_page, with_server,
}

with scenarios, Keys, KeyChecks = server_keys()

test "columns can be chosen by title or by number" {
  (longest, rows) = ("é".repeat(100), usual_log().trim_prefix(header))
  with_server(() => {
    usual = sheet_text(upload(admin(), Entry { log: usual_log() }))
    for layout in [columns(" -1 ", longest), columns("1", " 02 ")] {
      expect sheet_text(upload(admin(), Entry { log: "-1,{longest}\n{rows}", layout })) == usual
    }
  })
}

test "a title matches in Turkish capitals, and other accents still count" {
  log = usual_log().replace(header, "ZAMAN,BASINÇ\n")
  with_server(() => {
    expect has_apogee(upload(admin(), Entry { log, layout: columns("zaman", "basınç") }), 550.01)
    _ = expect_refusal(Entry { log, layout: columns("zaman", "basınc") }, "no_header")
  })
}

test "a log in hPa and milliseconds, below a summary, gets the usual log's sheet" {
  expect entry_in_hpa().log.lines()[4] == "-60000;21,5;1013,25;"
  with_server(() => {
    (own, usual) = (expect_flight(entry_in_hpa()), expect_flight(Entry { log: usual_log() }))
    expect sheet_text(own) == sheet_text(usual)
  })
}

test "a log with no titles is read by its columns' numbers" {
  entry = Entry {
    log: simulated.untitled_log_in_feet(),
    elevation_m: "1190",
    layout: columns("1", "2") + [("reading_unit", "ft")],
  }

  with_server(() => {
    reply = expect_flight(entry, accepted: 1_200, skipped: 1)
    expect reply.json_at("first_skipped") == `[{"line":903,"reason":"unreadable"}]`
  })
}

test "a flight shows its columns as they were typed, and its units as they're spelled" {
  with_server(() => {
    expect_layout(upload(admin(), entry_in_hpa()), ["zeit (ms)", "ms", "Druck", "hPa"])
    expect_layout(upload(admin(), Entry { log: usual_log() }), default_layout)
    for (unit, pad) in [
      ("Pa", "101325"),
      ("mbar", "1013"),
      ("kPa", "101"),
      ("atm", "1"),
      ("m", "0"),
      ("ft", "0"),
    ] {
      layout = layout_of([" 01 ", " US ", "2", " {unit.upper_ascii()} "])
      expect_layout(upload(admin(), Entry { log: "0,{pad}\n1,{pad}", layout }), [
        "01",
        "us",
        "2",
        unit,
      ])
    }
  })
}

// ## Refusals

test "a bad column or unit is refused by its field's name" {
  cases: List<(List<(Text, Text)>, Text)> = [
    (columns("0", "2"), "time_column"),
    (columns("x".repeat(101), "0"), "time_column"),
    (columns("a\nb", ""), "time_column"),
    (columns("1", "00"), "reading_column"),
    (columns("", "a\u{0}b"), "reading_column"),
    ([("reading_column", "TIME_S")], "reading_column"),
    (columns("Höhe", " HÖHE"), "reading_column"),
    (columns("2", "02"), "reading_column"),
    ([("time_column", "1")], "reading_column"),
    (columns("T", "2"), "reading_column"),
    ([("time_unit", "min")], "time_unit"),
    ([("reading_unit", "psi")], "reading_unit"),
  ]
  with_server(() => {
    for (layout, field) in cases {
      _ = expect_refusal(Entry { log: usual_log(), layout }, field, status: 400)
    }
  })
}

test "if no table is found, the message gives both columns as they were typed" {
  (time, reading) = each(
    (`<b>"Zeit"`, `{wanted} \ Höhe`),
    ("Zeit", `{message}`),
    ("1", "30"),
    ("99999999999999999998", "99999999999999999999"),
  )
  entry = Entry { layout: columns(time, reading) }
  with_server(() => {
    message = expect_refusal(entry, "no_header")
    expect message.contains(time) and message.contains(reading)
    expect not upload_on_page(admin(), entry).body.contains("<b>")
  })
}

test "the message for a missing table is exact, and the server's log has neither title" {
  (time, reading, wanted) = each(
    ("Zeit", "Höhe", `both of the titles "Zeit" and "Höhe"`),
    ("3", "04", "a number in both of the columns 3 and 04"),
  )
  entry = Entry { log: usual_log(), layout: columns(time, reading) }
  message = "None of the log's first 1,000 lines has {wanted}."
  with_server(() => {
    since = scenarios.checkpoint()
    expect expect_refusal(entry, "no_header") == message
    expect upload(admin(), entry).body
      == json.object().text("error", message).text("code", "no_header").finish()
    expect since.was_logged("POST /flights")
    expect ["Zeit", "Höhe", wanted].all(typed => not since.was_logged(typed))
  })
}

test "a log isn't read if it's in UTF-16, or its lines end in a carriage return alone" {
  log = usual_log()
  file = match each(0..3) {
    0 => concat([[0xff, 0xfe], log.bytes.flat_map(byte => [byte, 0])])
    1 => concat([[0xfe, 0xff], log.bytes.flat_map(byte => [0, byte])])
    else => log.bytes.replace("\n", "\r")
  }

  with_server(() => {
    reply = upload_bytes(file)
    expect reply.status() == 422 and reply.text_at("code") == "no_header"
  })
}

test "a log in hPa is refused for a restart, the wrong unit or the wrong title" {
  var restarted = entry_in_hpa()
  for time in 20_000..21_000 by 100 { restarted.log = restarted.log.replace("\n{time};", "\n0;") }
  with_server(() => {
    expect_restart(restarted, line: 805)
    _ = expect_refusal(entry_in_hpa(reading_unit: "Pa"), "wrong_pad_pressure")

    message = expect_refusal(entry_in_hpa(reading_column: "Pressure"), "no_header")
    expect message.contains("zeit (ms)") and message.contains("Pressure")
  })
}
