// The page for a browser, with forms to sign in, upload a log and search. It has no scripts.
import error
import markup
import server/db { Page, Tx }
import server/http { Anyone, SignedIn }
import server/page
import server/rate
import server/verbs { Verbs }
import ./access
import ./error_messages
import ./flights { Flight }
import ./layout { Layout, ReadingUnit, TimeUnit }
import ./search { Paging, Search }
import ./shown_time
import ./uploads { Upload }

pub fn add_routes(edit router: http.Router<Text>) {
  router.read("GET /", home)
  router.with(http.Options { sensitive: true }, group => group.write("POST /sign-in", sign_in))
  router.write("POST /sign-out", sign_out)
  router.with(uploads.limits, group => group.change_after("POST /upload", uploads.prepare, upload))
}

// A failure is a page on the routes above, and JSON on the others.
pub fn show_error(request: http.Request, failure: error.Error) -> http.Response {
  if request.path is not "/" | "/sign-in" | "/sign-out" | "/upload" {
    return error_messages.json_reply(request, failure)
  }

  if failure.status == 401 { return framed(401, sign_in_form) }
  framed(
    failure.status,
    "<p role='alert'>{error_messages.for_client(failure)}</p><p><a href='/'>Back to the flights</a></p>",
  )
}

type SignIns {}

SignIns is http.Limit {
  rate = rate.Rate { name: "sign_ins", n: 600, per: 1h, burst: 100 }
}

data SignInForm is http.Form { token: Text }

const cookie_seconds = 30 * 24 * 60 * 60

// A form can't send a bearer token, so the browser keeps the token in a cookie. That grants nothing
// by itself, since each request's token is checked.
fn sign_in(_: Anyone<SignIns>, form: SignInForm) -> http.Response {
  token = form.token.trim()
  fits_cookie = token.bytes.all(byte => byte is '!'..='~' and not `",;\`.has(byte))
  error.check(fits_cookie and 1 <= token.size <= 1_000, "That isn't a token.")
  http.redirect("/").cookie(access.token_cookie, token, cookie_seconds)
}

fn sign_out(_: Anyone<SignIns>) -> http.Response {
  http.redirect("/").cookie(access.token_cookie, "", 0)
}

fn upload(flier: SignedIn<Text>, edit tx: Tx, prepared: Upload) -> http.Response {
  flight = uploads.save(flier, edit tx, prepared)
  http.redirect("/?date={flight.flown_on}")
}

fn home(member: SignedIn<Text>, wanted: Search, paging: Paging) -> http.Response {
  found = search.find_flights(member, wanted, paging)
  last = flights.last_layout(member)
  framed(200, "{upload_form(last)}{search_form(wanted)}{results(found, wanted)}{sign_out_form}")
}

const style: Html = embed "style.html"

fn framed(status: u16, content: Html) -> http.Response {
  page.html(status, """
    <!doctype html><html lang="en"><meta charset="utf-8">
    <meta name="viewport" content="width=device-width, initial-scale=1">
    <title>Club flights</title>{style}<h1>Club flights</h1>{content}</html>
    """)
}

const sign_in_form: Html = """
  <p>Sign in with the token that your club gave you. If you just did, it wasn't recognized.</p>
  <form method="post" action="/sign-in">
    <label>Token <input name="token" type="password" required></label>
    <button>Sign in</button>
  </form>
  """

const sign_out_form: Html =
  "<form method='post' action='/sign-out'><button>Sign out</button></form>"

fn upload_form(last: Layout) -> Html {
  usual = Layout {}
  time_units = TimeUnit.all.map(unit => option(unit.name, unit == last.time_unit))
  reading_units = ReadingUnit.all.map(unit => option(unit.symbol, unit == last.reading_unit))
  """
    <h2>Upload a log</h2>
    <form method="post" action="/upload" enctype="multipart/form-data">
      <label>Altimeter's log <input name="log" type="file" required></label>
      <label>Motor class <select name="motor_class" required>{motor_options(none)}</select></label>
      <label>Site <input name="site" maxlength="100"></label>
      <label>Site's elevation (m) <input name="elevation_m" type="number" step="any" required></label>
      <label>Date <input name="flown_on" type="date"></label>
      <label>Time column (title or number) <input name="time_column" value="{last.time_column}" placeholder="{usual.time_column}" maxlength="100"></label>
      <label>Time unit <select name="time_unit">{time_units}</select></label>
      <label>Pressure or height column (title or number) <input name="reading_column" value="{last.reading_column}" placeholder="{usual.reading_column}" maxlength="100"></label>
      <label>Pressure or height unit <select name="reading_unit">{reading_units}</select></label>
      <button>Upload</button>
    </form>
    """
}

fn search_form(wanted: Search) -> Html {
  """
    <h2>Flights</h2>
    <form action="/">
      <label>Motor class <select name="motor_class">{motor_options(wanted.motor_class)}</select></label>
      <label>Site <input name="site" value="{or_blank(wanted.site)}"></label>
      <label>From <input name="from" type="date" value="{or_blank(wanted.from else wanted.date)}"></label>
      <label>To <input name="to" type="date" value="{or_blank(wanted.to else wanted.date)}"></label>
      <button>Search</button>
    </form>
    """
}

fn motor_options(chosen: Text?) -> List<Html> {
  var options: List<Html> = ["<option></option>"]
  for class in flights.motor_classes { options.push(option(class, chosen == class)) }

  options
}

fn option(text: Str, is_chosen: Bool) -> Html { "<option selected={is_chosen}>{text}</option>" }

fn results(found: Page<Flight>, wanted: Search) -> Html {
  if found.items.is_empty() { return "<p>No flights were found.</p>" }

  older: Html = if found.next is some(after) {
    """
      <p><a href="/?motor_class={or_blank(wanted.motor_class)}&site={or_blank(wanted.site)}&date={or_blank(wanted.date)}&from={or_blank(wanted.from)}&to={or_blank(wanted.to)}&after={after}">Older flights</a></p>
      """
  } else {
    ""
  }

  """
    <table>
      <tr><th>Date<th>Flier<th>Motor<th>Site<th>Apogee above the pad<th>Highest in the log<th>Samples<th></tr>
      {found.items.map(flight => flight_row(flight))}
    </table>
    {older}
    """
}

fn flight_row(flight: Flight) -> Html {
  apogee = if flight.apogee_altitude_m is some(meters) and flight.apogee_time_s is some(seconds) {
    "{meters} m at {shown_time.rounded(seconds)} s"
  } else {
    "No descent was confirmed"
  }

  """
    <tr><td>{flight.flown_on}<td>{flight.flier}<td>{flight.motor_class}<td>{or_blank(flight.site)}
    <td>{apogee}<td>{flight.highest_altitude_m} m
    <td><a href="/flights/{flight.id}">{flight.accepted_samples} used, {flight.skipped_rows} skipped</a>
    <td><a href="/flights/{flight.id}/sheet">Spreadsheet</a></tr>
    """
}

fn or_blank<T: Shown>(value: T?) -> Text {
  if value is some(given) { "{given}" } else { "" }
}
