// The query string of a list that's sent in pages.
import server/http

pub type PageSize = Int where 1 <= it <= 1_000

// `from` is the `next` of the page before.
pub data PageQuery { from: Text = "", limit: PageSize = 100 }
pub PageQuery is http.Query
