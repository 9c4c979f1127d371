// What the requests that change the routing may send, and how long their checks may take.
import server/http
import ./names { Address }

// As many as the highest limit on recipients.
pub type Targets = List<Address> where it.size <= 10_000, "must have at most 10,000 addresses"

// Room for that many of the longest addresses.
pub const long_lists = http.Options { max_body: 4 << 20 }

// The store gives any change a second. But a 422 names the route's own limit, so that has to match.
pub const checked_changes = http.Options { cpu: 1s }
