// The rules are tested in rules.tests, booking_rules.tests and limit_rules.tests.

// Only this module can build a State.
pub fn empty_state() -> State { State {} }
