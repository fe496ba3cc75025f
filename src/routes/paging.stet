// How a long list is asked for and sent.
import json { Json }
import server/http

type PageSize = Int where 1 <= it <= 1_000

// `from` is the `next` of the page before.
pub data Wanted { from: Text = "", limit: PageSize = 100 }
pub Wanted is http.Query

pub data Page<T> { items: List<T>, next: Text? }
pub Page<T: Json> is Json { writes_null = true }
