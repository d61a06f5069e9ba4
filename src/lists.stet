// What a list reads from its query string.
import server/http
import server/owned

pub data Filter is http.Query { shift_id: Int? = none, volunteer_id: Int? = none }

// Reads a list's `after` and `limit` from the query string.
pub type Paging = owned.Wanted<200>
