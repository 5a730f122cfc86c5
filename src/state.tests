// Each subject's rules are tested beside its file, as in slot_rules.tests.

// Only this module can build a State.
pub fn empty_state() -> State { State {} }
