// A script as a tree, in which each name has been replaced by the index of what it stands for.
import ./beats { Beats, Grid }
import ./instrument { Instrument, Range }
import ./interval { Interval }
import ./pitch { Pitch }
import ./place { Place }

// The definitions are in the order that they were written, and `play` says which of them is the
// `play` statement. Each only uses the ones before it. Every length in the script falls on the
// grid. The instruments are in the order that they were declared.
pub data Script {
  definitions: List<Definition>,
  play: Size,
  instruments: List<Instrument>,
  range: Range?,
  grid: Grid,
} where play < definitions.size

pub data Definition { name: Text, place: Place, phrase: Phrase }

// Items that are played one after another.
pub data Phrase { items: List<Item> }

pub data Item { place: Place, form: Form }

pub type Form =
  | note(Pitch, Beats)
  | rest(Beats)
  | named(definition: Size)
  | transpose(Phrase, Interval)
  | invert(Phrase, axis: Pitch)
  | reverse(Phrase)
  | layer(List<Phrase>)
  | on(Phrase, instrument: Size)
