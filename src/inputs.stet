// What several routes read from a request.
import error
import json { Json }
import sql
import time { Date }
import server/http
import server/owned
import ./refusals

pub type Name = Text where 1 <= it.char_count() <= 200

// A list's `after` and `limit`, from the query string.
pub type Paging = owned.Wanted<100>

pub data OfMember { member_id: Int? = none }
pub OfMember is http.Query

// Just that member's rows, or all of them if no member was named.
pub fn OfMember.narrow<T: sql.Named>(self, rows: sql.Rows<T>) -> sql.Rows<T> {
  if @member_id is some(id) { rows.where("member_id = {id}") } else { rows }
}

// A new last day, which has to be sent. If it's null, there's no end.
pub data Ending { last_day: Date?? }
pub Ending is Json

pub fn Ending.date(self) -> Date? { error.check_field("last_day", @last_day, "is needed") }

// Some days, from the query string. Both ends are included, and either may be left open.
pub data Period { from: Date? = none, to: Date? = none }
pub Period is http.Query

pub fn Period.ends(self) -> (Date, Date) {
  from = @from else Date { year: 1, month: 1, day: 1 }
  to = @to else Date { year: 9999, month: 12, day: 31 }
  if to < from { fail refusals.days_out_of_order() }
  (from, to)
}
