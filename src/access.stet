// Who is calling, and which rows they may reach. A statement takes each table from one of these
// functions, and the library adds the owner's condition, so a handler can't forget it.

import json { Json }
import keys
import sql { Row }
import server/auth
import server/db { Db, Tx }
import server/http { MaybeStaff, SignedIn, Staff }
import server/owned
import server/row_ids
import server/tables
import ./flights { FlightRow }

// ## Callers

// In order of rank, since the library knows a role by its number.
pub type Role = member | staff
pub Role is Json
pub Role is Row

// The first migration adds this account, which is staff.
const admin_id: Str = "1"

data TokenOwner is Row { id: Int, role: Role }

// A browser sends its token in this cookie.
pub const token_cookie: Str = "token"

// The admin's token is a setting. Every other is stored, as its hash.
pub fn sign_in(request: http.SignInRequest, admin_token: keys.Key) -> auth.SignIn<Text> {
  token = request.bearer() else request.cookie(token_cookie)
  proof = auth.verify_key("ADMIN_TOKEN", token, admin_token) catch e {
    return auth.key_unavailable(e)
  }

  if proof is not none {
    return auth.by_proof_lookup(proof, _ => :found(copy admin_id, Int(Role.staff)))
  }

  auth.by_hash(token, hash => {
    claim if succeeds and result is :found(id, role) {
      any owned.Whole<Accounts, auth.MemberMarker>.find_by_token<TokenOwner>(
        _, _, sought, _,
      ) returned some(found) {
        sought == hash and id == "{found.id}" and role == Int(found.role)
      }
    }

    owner = Accounts.whole().find_by_token<TokenOwner>("token_hash", hash) else return :unknown
    :found("{owner.id}", Int(owner.role))
  })
}

// ## Tables

pub type Accounts {}

Accounts is tables.OfMember {
  name = "account"
  member_column = "id"
}

pub type Flights {}

Flights is tables.OfMember {
  name = "flight"
  member_column = "flier_id"
}

// A reply that has an `Id<Flights>` isn't repeated after that flight has been deleted.
pub Flights is row_ids.Table {
  Key = Int
  fn column() -> row_ids.Column { Flights.whole().ids_in("id") }
}

pub type Points {}

Points is tables.OfParent {
  Parent = Flights
  name = "point"
  parent_column = "flight_id"
}

pub fn accounts_for_staff(staff: Staff<Text>) -> sql.Writable<Accounts, sql.Everyone> {
  Accounts.whole().for_staff(staff)
}

pub fn own_flights(flier: SignedIn<Text>) -> sql.Writable<Flights> {
  claim before tables.OfMember.writable<Flights>(member, _) {
    flier.owner() returns me and member.id == me.id
  }

  claim if succeeds {
    last tables.OfMember.writable<Flights> returned rows and identical(rows, result)
  }

  Flights.writable(flier.owner())
}

data FlightKey is Row { id: Int }

// Staff may delete any flight, and a member only their own.
pub fn delete_flight(user: MaybeStaff<Text>, edit tx: Tx, id: Int) {
  claim never uses Db.write except [Tx.delete]
  claim Tx.delete.calls.size <= 1
  claim if succeeds {
    Tx.delete<Flights, sql.Everyone, FlightKey> called
      or Tx.delete<Flights, sql.OneOwner, FlightKey> called
  }

  claim before Tx.delete<Flights, sql.Everyone, FlightKey>(_, _, key) {
    user.staff is not none and key.id == id
  }

  claim before Tx.delete<Flights, sql.OneOwner, FlightKey>(_, rows, key) {
    user.staff is none and key.id == id and any own_flights(flier) returned own {
      flier.id == user.caller.id and identical(rows, own)
    }
  }

  if user.staff is some(staff) {
    tx.delete(Flights.whole().for_staff(staff), FlightKey { id })
  } else {
    tx.delete(own_flights(user.caller), FlightKey { id })
  }
}

pub fn own_points(flier: SignedIn<Text>, flight_id: Int) -> sql.Writable<Points> {
  Points.under(Flights.as_parents(flier.owner())).writable().under_parent(flight_id)
}

// Every member sees all of the club's flights, each with its flier's name.
pub fn club_flights(_: SignedIn<Text>) -> sql.Rows<FlightRow> {
  (flights, accounts) =
    (Flights.whole().shared().read_only(), Accounts.whole().shared().read_only())
  "select flight.*, account.name as flier from {flights} join {accounts} on account.id = flight.flier_id"
}

pub fn club_points(_: SignedIn<Text>) -> sql.Rows<Points> {
  Points.whole(Flights.whole()).shared().read_only()
}
