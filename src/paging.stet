// The query string of a route that returns a list.
import server/http

pub type PageSize = Int where 1 <= it <= 100

// `cursor` is the `next` of the page before.
pub data Paging is http.Query { cursor: Text = "", limit: PageSize = 50 }
