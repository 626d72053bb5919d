// Finds the first place where a script's music is too large to hold. It works on outlines and
// builds no notes, so a motif that is never played costs next to nothing.
import ./beats { Beats, Grid }
import ./definitions
import ./meaning { Context, context_at, first_excess }
import ./motif { Overflow, Ticks }
import ./outline { Outline, most_notes }
import ./parser { Stopped }
import ./place { Mistake }
import ./syntax { Item, Phrase, Script }

// `defined` has an outline for each of the definitions so far.
type Survey { grid: Grid, defined: List<Outline> }

spec fn Survey.agrees_with(self, context: Context) -> Bool {
  @grid == context.grid
    and @defined.size == context.named.size
    and every at, each in @defined { each.describes(context.named[at]) }
}

// Goes through the statements in the order that they were written.
pub fn check(script: Script) {
  spec excess = first_excess(script, script.definitions.size)
  claim if succeeds {
    excess is none and meaning.piece(script).sounds.size <= 50_000_000
  }

  // The only other refusal is of a `play` that takes too many notes, when all is well up to there.
  claim if fails mistake {
    mistake.place == excess
      or (mistake.place == script.definitions[script.play].place
        and first_excess(script, script.play + 1) is none)
  }

  var survey = Survey { grid: script.grid, defined: [] }
  for at, definition in script.definitions {
    invariant survey.agrees_with(context_at(script, at)) and first_excess(script, at) is none
    invariant at <= script.play or meaning.piece(script).sounds.size <= most_notes

    survey.defined.push(survey.phrase(definition.phrase, proof_only(context_at(script, at))))
    if at == script.play
        and notes_to_build(survey.defined, definitions.played(script)) > most_notes {
      fail definition.place.mistake(
        "this takes more than {most_notes.with_commas()} notes to build, which is too many to hold"
      )
    }
  }
}

// Each definition that is played is held whole, beside the ones that it was made from.
fn notes_to_build(defined: [Outline], is_played: [Bool]) -> Int {
  claim every at, each in defined {
    if is_played.get(at) == true { result >= each.notes }
  }

  var total = 0
  for at, each in defined {
    if is_played[at] { total += each.notes + each.carried }
  }

  total
}

// Returns the mistake to report for a script that couldn't be read to its end.
pub fn first_mistake(stopped: Stopped) -> Mistake {
  check(stopped.so_far) catch earlier { return earlier }
  stopped.mistake
}

fn Survey.phrase(self, phrase: Phrase, context: ProofOnly<Context>) -> Outline {
  proved require @agrees_with(context)
  claim if succeeds {
    context.excess_in_phrase(phrase) is none and result.describes(context.phrase(phrase))
  }

  claim if fails mistake { context.excess_in_phrase(phrase) == mistake.place }

  var whole = Outline.rest(0)
  for at, item in phrase.items {
    invariant whole.describes(context.items(phrase, at))
      and context.excess_in_items(phrase, at) is none

    proof context.excess_in_items_stays(phrase, at + 1, phrase.items.size)
    whole = whole.then(@item(item, context)) catch Overflow(overflow) {
      fail item.place.mistake(@explain(overflow))
    }
  }

  whole
}

fn Survey.item(self, item: Item, context: ProofOnly<Context>) -> Outline {
  proved require @agrees_with(context)
  claim if succeeds {
    context.excess_in_item(item) is none and result.describes(context.item(item))
  }

  claim if fails Mistake(inner) { context.excess_in_item(item) == inner.place }
  claim if fails Overflow(_) { context.excess_in_item(item) == item.place }

  match item.form {
    :note(pitch, length) => Outline.note(pitch, @ticks(length))
    :rest(length) => Outline.rest(@ticks(length))
    :named(definition) => @defined[definition].reused()
    :transpose(subject, by) => @phrase(subject, context).transposed(by).through_call()
    :invert(subject, axis) => @phrase(subject, context).inverted(axis).through_call()
    :reverse(subject) | :on(subject, _) => @phrase(subject, context).through_call()
    :layer(parts) => {
      var together = Outline.rest(0)
      for at, part in parts {
        invariant together.describes(context.parts(parts, at, item.place))
          and context.excess_in_parts(parts, at) is none

        proof context.excess_in_parts_stays(parts, at + 1, parts.size)
        together = together.beside(@phrase(part, context))
      }

      together.through_call()
    }
  }
}

fn Survey.ticks(self, length: Beats) -> Ticks { @grid.ticks(length) else fail Overflow.time }

fn Survey.explain(self, overflow: Overflow) -> Text {
  match overflow {
    :time => {
      too_long = "this makes the music too long to time exactly"
      place = @grid.divided_at else return too_long
      "{too_long}, as the lengths up to {place.text()} divide the beat into {@grid.ticks_per_beat} parts"
    }
    :pitch => "this gives a note too many octaves, sharps or flats to count"
  }
}
