// Searches the club's flights by motor class, site and date.
import filters { Filter }
import time { Date }
import server/db { Page }
import server/db_query
import server/http { SignedIn }
import server/owned
import server/verbs { Verbs }
import ./access
import ./flights { Flight }
import ./names

pub fn add_routes(edit router: http.Router<Text>) { router.read("GET /flights", find_flights) }

// A flight has to match all that are given. `from` and `to` include their own days.
pub data Search {
  motor_class: Text? = none,
  site: Text? = none,
  date: Date? = none,
  from: Date? = none,
  to: Date? = none,
}

pub Search is http.Query

// Reads `after` and `limit` from the query string.
pub type Paging = owned.Wanted<100>

pub fn find_flights(member: SignedIn<Text>, search: Search, paging: Paging) -> Page<Flight> {
  newest_first = filters.parse_sort("-flown_on,-id")
  query = db_query.build("flights", search.filter(), newest_first, _ => flights_table(member))
  query.page<Flight>(paging.page())
}

fn Search.filter(self) -> Filter {
  var terms = List<Filter>()
  if @motor_class is some(class) {
    terms.push(filters.compare("motor_class", :equal, :text(flights.parse_motor_class(class))))
  }

  if @site is some(site) {
    terms.push(filters.compare("site_key", :contains, :text(names.key(site))))
  }

  if @date is some(day) { terms.push(filters.compare("flown_on", :equal, :date(day))) }
  if @from is some(day) {
    terms.push(filters.compare("flown_on", :at_least, :date(day)))
  }

  if @to is some(day) {
    terms.push(filters.compare("flown_on", :at_most, :date(day)))
  }

  :all_of(terms)
}

fn flights_table(member: SignedIn<Text>) -> db_query.Table {
  db_query.table(
    access.club_flights(member),
    fields: [
      db_query.column("id", :int),
      db_query.column("flier", :text),
      db_query.column("motor_class", :text),
      db_query.column("site", :text),
      db_query.column("site_key", :text),
      db_query.column("elevation_m", :decimal),
      db_query.column("flown_on", :date),
      db_query.column("apogee_altitude_m", :decimal),
      db_query.column("apogee_time_s", :decimal),
      db_query.column("confirmed_time_s", :decimal),
      db_query.column("highest_altitude_m", :decimal),
      db_query.column("accepted_samples", :int),
      db_query.column("skipped_rows", :int),
      db_query.column("first_skipped", :text),
      db_query.column("time_column", :text),
      db_query.column("time_unit", :text),
      db_query.column("reading_column", :text),
      db_query.column("reading_unit", :text),
      db_query.column("descent_samples", :int),
      db_query.column("max_pressure_rate", :int),
      db_query.column("launch_altitude_m", :decimal),
    ],
    rule: filters.everything(),
  )
}
