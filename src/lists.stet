// What the routes that return a list read from the query string.
import sql
import server/http
import server/owned

// Reads `after` and `limit`.
pub type Paging = owned.Wanted<100>

pub data OfMember is http.Query { member_id: Int? = none }

pub fn OfMember.narrow<T: sql.Named>(self, take rows: sql.Rows<T>) -> sql.Rows<T> {
  member_id = @member_id else return rows
  rows.where("member_id = {member_id}")
}
