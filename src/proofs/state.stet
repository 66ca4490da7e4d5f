// What's proved about a State, besides its rules.
part of state

pub proof fn new_state_is_valid() { claim State {}.is_valid() }
