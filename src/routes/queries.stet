// The query strings that forms and applications share.
import server/http

pub type PageSize = Int where 1 <= it <= 200

// A replacement names the revision that it was made from.
pub data Replacing { revision: Int }
pub Replacing is http.Query

// A deletion may name one too. An empty one is refused, and isn't taken for none.
pub data Deleting { revision: Int? }
pub Deleting is http.Query { null_is_none = false }
