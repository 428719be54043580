// The options that routes in several modules share.
import server/http

// For a route that may go through the most points that a clock can have, or the largest file. That
// takes longer than the usual limit on CPU time.
pub const heavy = http.Options { cpu: 5s }

// These routes accept an API key as well as a session. Every other route refuses keys.
pub const takes_keys = http.Options { caller_kinds: ["_", "key"] }
