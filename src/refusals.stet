// The database keeps many of the rules. This tells the caller which one their request broke. A
// handler that checks one of those rules for itself takes its refusal from here too.
import error
import server/http

pub fn respond(request: http.Request, e: error.Error) -> http.Response {
  http.json_errors(request, explained(e))
}

fn explained(e: error.Error) -> error.Error {
  (:duplicate(name) | :foreign_key(name) | :constraint(name)) = e.cause else return e
  match name {
    "admin_token" =>
      error.conflict("To replace the admin's token, change ADMIN_TOKEN.", code: "admin_token")
    "admin_account" => error.conflict("The admin's account can't be closed.", code: "admin_account")
    "account_closed" => error.conflict("The account is closed.", code: "account_closed")
    "seat_name_taken" => error.conflict("Another seat has that name.", code: "name_taken")
    "party_name_taken" => error.conflict("Another party has that name.", code: "name_taken")
    "unknown_party" => error.new(422, "There is no such party.", code: "unknown_party")
    "unknown_member" | "unknown_partner" => unknown_member()
    "unknown_seat" => error.new(422, "There is no such seat.", code: "unknown_seat")
    "days_in_order" => days_out_of_order()
    "seat_taken" =>
      error.conflict("The seat has a holder on some of those days.", code: "seat_taken")
    "already_seated" =>
      error.conflict("The member has a seat on some of those days.", code: "already_seated")
    "one_instruction" => error.bad_request("A party is instructed twice.", code: "one_instruction")
    "one_ballot" => error.bad_request("A member is listed twice.", code: "one_ballot")
    "leave_overlaps" =>
      error.conflict("The member has already asked for some of those days.", code: "leave_overlaps")
    "two_members" => error.bad_request("A member can't pair with themselves.", code: "two_members")
    "already_paired" =>
      error.conflict("A member would be in two pairs at once.", code: "already_paired")
    else => e
  }
}

pub fn unknown_member() -> error.Error {
  error.new(422, "There is no such member.", code: "unknown_member")
}

pub fn days_out_of_order() -> error.Error {
  error.bad_request("The last day is before the first.", code: "days_in_order")
}
