// Builds the motif that a script plays.
import ./beats { Beats, Grid }
import ./motif { Motif, Overflow }
import ./syntax { Item, Phrase, Script }

// `defined` has a motif for each of the definitions so far.
type Scope { grid: Grid, defined: List<Motif> }

pub fn piece(script: Script) -> Motif {
  var scope = Scope { grid: script.grid, defined: [] }
  for definition in script.definitions { scope.defined.push(scope.phrase(definition.phrase)) }
  scope.phrase(script.play.phrase)
}

fn Scope.phrase(self, phrase: Phrase) -> Motif {
  var whole = Motif.rest(0)
  for item in phrase.items {
    whole.append(@item(item)) catch Overflow(overflow) {
      fail item.place.mistake(explain(overflow))
    }
  }

  whole
}

fn Scope.item(self, item: Item) -> Motif {
  match item.form {
    :note(pitch, length) => Motif.note(pitch, @ticks(length), item.place)
    :rest(length) => Motif.rest(@ticks(length))
    :named(definition) => @defined[definition]
    :transpose(subject, by) => @phrase(subject).transposed(by, item.place)
    :invert(subject, axis) => @phrase(subject).inverted(axis, item.place)
    :reverse(subject) => @phrase(subject).reversed(item.place)
    :layer(parts) => {
      var together = Motif.rest(0)
      for at, part in parts { together.layer(@phrase(part), at + 1, item.place) }
      together
    }
  }
}

fn Scope.ticks(self, length: Beats) -> motif.Ticks { @grid.ticks(length) else fail Overflow.time }

table explain(overflow: Overflow) -> Str {
  :time  => "this makes the music too long to time exactly"
  :pitch => "this gives a note too many octaves, sharps or flats to count"
}
