// Finds the first place where a script's music is too large to hold. It works on outlines and
// builds no notes, so a motif that is never played costs next to nothing.
import ./beats { Beats, Grid }
import ./motif { Overflow, Ticks }
import ./outline { Outline, most_notes }
import ./place { Mistake }
import ./syntax { Item, Phrase, Script, Stopped }

// `defined` has an outline for each of the definitions so far.
type Survey { grid: Grid, defined: List<Outline> }

// Goes through the statements in the order that they were written.
pub fn check(script: Script) {
  var survey = Survey { grid: script.grid, defined: [] }
  for at, definition in script.definitions {
    survey.defined.push(survey.phrase(definition.phrase))
    if at == script.play and notes_to_build(survey.defined, script.played()) > most_notes {
      fail definition.place.mistake(
        "this takes more than {most_notes.with_commas()} notes to build, which is too many to hold"
      )
    }
  }
}

// Each definition that is played is held whole, beside the ones that it was made from.
fn notes_to_build(defined: [Outline], is_played: [Bool]) -> Int {
  var total = 0
  for at, outline in defined {
    if is_played[at] { total += outline.notes + outline.carried }
  }

  total
}

// Returns the mistake to report for a script that couldn't be read to its end.
pub fn first_mistake(stopped: Stopped) -> Mistake {
  check(stopped.so_far) catch earlier { return earlier }
  stopped.mistake
}

fn Survey.phrase(self, phrase: Phrase) -> Outline {
  var whole = Outline.rest(0)
  for item in phrase.items {
    whole = whole.then(@item(item)) catch Overflow(overflow) {
      fail item.place.mistake(explain(overflow))
    }
  }

  whole
}

fn Survey.item(self, item: Item) -> Outline {
  match item.form {
    :note(pitch, length) => Outline.note(pitch, @ticks(length))
    :rest(length) => Outline.rest(@ticks(length))
    :named(definition) => @defined[definition].reused()
    :transpose(subject, by) => @phrase(subject).transposed(by).through_call()
    :invert(subject, axis) => @phrase(subject).inverted(axis).through_call()
    :reverse(subject) => @phrase(subject).through_call()
    :layer(parts) => {
      var together = Outline.rest(0)
      for part in parts { together = together.beside(@phrase(part)) }
      together.through_call()
    }
  }
}

fn Survey.ticks(self, length: Beats) -> Ticks { @grid.ticks(length) else fail Overflow.time }

table explain(overflow: Overflow) -> Str {
  :time  => "this makes the music too long to time exactly"
  :pitch => "this gives a note too many octaves, sharps or flats to count"
}
