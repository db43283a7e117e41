import server/http

pub type Limit = Int where 1 <= it <= 200

// The query of the service's own lists. A practice endpoint's page size comes from its contract.
pub data Paging { cursor: Text = "", limit: Limit = 50 }
pub Paging is http.Query
