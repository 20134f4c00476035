// The query of a route that lists rows. `from` is the previous reply's `next`.
import server/http

type Limit = Int where 1 <= it <= 200
pub data Paging is http.Query { from: Text = "", limit: Limit = 50 }
