// Values for the tests that call a module directly, with no server.
import server/saved_state { Tx }
import ./features { Feature }
import ./readers { Reader }

pub fn tx_for(name: Str, role: Int = 0) -> Tx { saved_state.fake_tx(name, Moment.epoch(), role) }

pub fn reader(name: Str) -> Reader { readers.of_change(tx_for(name)) }

pub fn word(text: Str) -> Feature { Feature { kind: :word, text } }
