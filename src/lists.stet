// What a list reads from its query string.
import sql { Named, Rows }
import server/http
import server/owned

// Reads a list's `after` and `limit`.
pub type Paging = owned.Wanted<200>

pub data Filter is http.Query { shift_id: Int? = none, volunteer_id: Int? = none }

// The rows have to have a `shift_id` and a `volunteer_id`.
pub fn Filter.applied_to<T: Named>(self, take rows: Rows<T>) -> Rows<T> {
  var matching = rows
  if @shift_id is some(id) { matching = matching.where("shift_id = {id}") }
  if @volunteer_id is some(id) { matching = matching.where("volunteer_id = {id}") }
  matching
}
