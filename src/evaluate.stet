// Builds the motif that a script plays.
import ./beats { Beats, Grid }
import ./limits
import ./motif { Motif, Overflow }
import ./syntax { Item, Phrase, Script }

// `defined` has an entry for each of the definitions so far, which is none if it isn't played.
type Scope { grid: Grid, defined: List<Motif?> }

// Fails with the first place where the script goes past a limit, whether or not that is played.
pub fn piece(script: Script) -> Motif {
  limits.check(script)
  build(script) catch Overflow(_) { panic("a script that is within the limits can be built") }
}

fn build(script: Script) -> Motif {
  is_played = script.played()
  var scope = Scope { grid: script.grid, defined: [] }
  for at, definition in script.definitions[..script.play] {
    scope.defined.push(if is_played[at] { scope.phrase(definition.phrase) } else { none })
  }

  scope.phrase(script.definitions[script.play].phrase)
}

fn Scope.phrase(self, phrase: Phrase) -> Motif {
  var whole = Motif.rest(0)
  for item in phrase.items { whole.append(@item(item)) }
  whole
}

fn Scope.item(self, item: Item) -> Motif {
  match item.form {
    :note(pitch, length) => Motif.note(pitch, @ticks(length), item.place)
    :rest(length) => Motif.rest(@ticks(length))
    :named(definition) => @defined[definition] else panic("a motif that is played was built")
    :transpose(subject, by) => @phrase(subject).transposed(by, item.place)
    :invert(subject, axis) => @phrase(subject).inverted(axis, item.place)
    :reverse(subject) => @phrase(subject).reversed(item.place)
    :layer(parts) => {
      var together = Motif.rest(0)
      for at, part in parts { together.layer(@phrase(part), at + 1, item.place) }
      together
    }
  }
}

fn Scope.ticks(self, length: Beats) -> motif.Ticks { @grid.ticks(length) else fail Overflow.time }
