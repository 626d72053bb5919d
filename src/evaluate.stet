// Builds the motif that a script plays.
import ./beats { Beats, Grid }
import ./definitions
import ./limits
import ./meaning { Context, context_at, first_excess, heard }
import ./motif { Motif, Overflow }
import ./syntax { Item, Phrase, Script }

// `defined` has an entry for each of the definitions so far, which is none if it isn't played.
type Scope { grid: Grid, defined: List<Motif?> }

// Says that each motif that was built is the music of its definition.
spec fn Scope.agrees_with(self, context: Context) -> Bool {
  @grid == context.grid and @defined.size == context.named.size and every at, built in @defined {
    if built is some(motif) { heard(motif) == context.named[at] }
  }
}

// Fails with the first place where the script goes past a limit, whether or not that is played.
pub fn piece(script: Script) -> Motif {
  claim if succeeds { heard(result) == meaning.piece(script) }
  claim build never failed

  // It refuses just what the limits do, with their mistake.
  claim if limits.check(script) fails mistake { fails mistake } else { succeeds }

  limits.check(script)
  build(script) catch Overflow(_) { panic("a script that is within the limits can be built") }
}

fn build(script: Script) -> Motif {
  claim if succeeds { heard(result) == meaning.piece(script) }
  claim if first_excess(script, script.definitions.size) is none { succeeds }

  is_played = definitions.played(script)
  var scope = Scope { grid: script.grid, defined: [] }
  for at, definition in script.definitions[..script.play] {
    // Skipping a motif changes nothing about the ones that are built.
    invariant scope.agrees_with(context_at(script, at))

    proof meaning.first_excess_stays(script, at + 1, script.definitions.size)
    scope.defined.push(
      if is_played[at] {
        scope.phrase(definition.phrase, proof_only(context_at(script, at)))
      } else {
        none
      }
    )
  }

  proof meaning.first_excess_stays(script, script.play + 1, script.definitions.size)
  scope.phrase(script.definitions[script.play].phrase, proof_only(context_at(script, script.play)))
}

fn Scope.phrase(self, phrase: Phrase, context: ProofOnly<Context>) -> Motif {
  proved require @agrees_with(context)
  claim if succeeds { heard(result) == context.phrase(phrase) }
  claim if context.excess_in_phrase(phrase) is none { succeeds }

  var whole = Motif.rest(0)
  for at, item in phrase.items {
    invariant heard(whole) == context.items(phrase, at)

    proof context.excess_in_items_stays(phrase, at + 1, phrase.items.size)
    whole.append(@item(item, context))
  }

  whole
}

fn Scope.item(self, item: Item, context: ProofOnly<Context>) -> Motif {
  proved require @agrees_with(context)
  claim if succeeds { heard(result) == context.item(item) }
  claim if context.excess_in_item(item) is none { succeeds }

  match item.form {
    :note(pitch, length) => Motif.note(pitch, @ticks(length), item.place)
    :rest(length) => Motif.rest(@ticks(length))
    :named(definition) => @defined[definition] else panic("a motif that is played was built")
    :transpose(subject, by) => @phrase(subject, context).transposed(by, item.place)
    :invert(subject, axis) => @phrase(subject, context).inverted(axis, item.place)
    :reverse(subject) => @phrase(subject, context).reversed(item.place)
    :on(subject, instrument) => @phrase(subject, context).given_to(instrument, item.place)
    :layer(parts) => {
      var together = Motif.rest(0)
      for at, part in parts {
        invariant heard(together) == context.parts(parts, at, item.place)

        proof context.excess_in_parts_stays(parts, at + 1, parts.size)
        together.layer(@phrase(part, context), at + 1, item.place)
      }

      together
    }
  }
}

fn Scope.ticks(self, length: Beats) -> motif.Ticks { @grid.ticks(length) else fail Overflow.time }
