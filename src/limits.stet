// Keeps one student from filling the server, or their classmates' workbench.

// A plan that has had its sheet doesn't count, since it can't be deleted to make room.
pub const max_unfinished_plans = 50

// Every round of review starts with a request for a check, so only that is refused. A round that
// has begun can be finished.
pub const full_history = 200
