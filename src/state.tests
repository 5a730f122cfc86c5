// Only this module can build a State.
pub fn empty_state() -> State { State {} }
