// What the carpenter wrote down about a log. Packing carries it through unchanged.
import ./units { Distance }

pub type Label = Text where not it.is_blank() and is_printable(it)
pub type StationName = Text where is_printable(it)

pub data Station { distance: Distance, name: StationName }
pub data Record { label: Label, length: Distance, stations: List<Station> = [] }

// Names are printed as they are, between tabs, so they can't hold control characters.
fn is_printable(name: Str) -> Bool { name.chars.all(char => not char.is_unsafe_to_print()) }
