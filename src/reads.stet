// The limits and the query fields that routes in several modules read by.
import server/http
import ./counts { Percent }

// For a read that can take seconds. This is the usual time limit, but a route that doesn't set one
// is also stopped at its CPU limit whenever the store is full.
pub const long_read = http.Options { time_limit: 30s }

// How many items of a list to send at once.
pub type PageSize = Int where 1 <= it <= 1_000

// A weight to answer by, in place of the reader's own. An empty one gets 400.
pub data Trial { lab_weight: Percent? }
pub Trial is http.Query { null_is_none = false }
