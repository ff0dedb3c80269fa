// The player's choice of how the band spells, which is the same for every tune.
import storage
import ./dialect { Dialect }

live choice = storage.slot("british_spelling", false)
pub live is_british = @choice.value
pub live dialect = if @is_british { Dialect.british() } else { Dialect.american() }

pub fn set_british(is_ticked: Bool) { @choice.set(is_ticked) }
