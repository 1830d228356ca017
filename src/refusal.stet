// Why a request was refused.
import ./names { FlightId }

// The client gets "ERR", the case's name and its explanation.
pub table Refusal | explanation: Str {
  login           | "begin with LOGIN and a valid token"
  unknown         | "there is no such command"
  syntax          | "the arguments don't fit the command"
  bad_name        | "a name is 1 to 64 of a-z, 0-9, - and _"
  bad_time        | "a time is RFC 3339 in whole seconds, from 1970 to 9998"
  bad_point       | "a point is x,y,z in meters, to 2 decimals, each within 10000 and z not below 0"
  bad_box         | "a closure needs its earlier time and its lower x, y and z first"
  bad_separation  | "a separation is 1 to 1000 meters, to 2 decimals"
  bad_drift       | "a drift is 0 to 1000 meters, to 2 decimals"
  bad_seconds     | "seconds are a whole number from 0 to 86400"
  bad_count       | "a count is a whole number from 1 to 1000"
  bad_path        | "a path has 2 to 200 waypoints, each later than the last, within 86400 seconds"
  forbidden       | "only its own team may amend a flight, and only the manager may cancel another's, say GROUNDED, close or reopen airspace, or extend a closure"
  exists          | "that name is in use, or was given twice"
  missing         | "that name isn't in the draft (for DROP and REPLAN) or on file (for the rest)"
  too_many        | "that would be over a limit"
  no_cursor       | "send CHECK first, and again after each change to the draft"
  empty           | "the draft has no flights"
  count           | "the draft has a different number of flights"
  unsure          | "an earlier line was refused, so check DRAFT and send COMMIT count ANYWAY, or ROLLBACK"
  past            | "a departure is in the past"
  departed        | "a filed flight has departed, so nobody may amend it and only the manager may cancel it"
  airborne        | "the flight is in the air, so send CANCEL team/name GROUNDED once it's down"
  earlier         | "that's before the closure's present end, which CLOSURES lists"
  self_conflict   | "two of the draft's flights conflict with each other"
  conflict        | "the draft conflicts with a filed flight or a closure"
  blocked         | "no delay in the window is clear"
  too_long        | "a line has at most 16384 bytes"
  busy            | "the server has too much to do"
  not_saved       | "nothing was saved, so try again later"
  unconfirmed     | "the change may or may not have been saved"
}

// A `CLOSE` or an `EXTEND` was refused because filed flights would enter the closure. This is the
// one that would enter first.
pub data Occupied { flight: FlightId }

// This flight is no longer on file as it was when an amendment copied it.
pub data Stale { flight: FlightId }
