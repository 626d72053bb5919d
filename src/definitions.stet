// Finds which of a script's definitions a place is in, and which of them are played.
import ./place { Place }
import ./syntax { Phrase, Script }

// Returns the name of the definition that a note or a transformation is written in, or "play".
pub fn name_at(script: Script, place: Place) -> Str {
  begun = script.definitions.partition_point(definition => definition.place < place)
  script.definitions[begun - 1].name
}

// Says of each definition up to the `play` whether the piece has any of its music.
pub fn played(script: Script) -> List<Bool> {
  claim result.size == script.play + 1 and result[script.play]

  var is_played = List.filled(script.play + 1, false)
  is_played[script.play] = true
  for at in reverse 0..=script.play {
    if is_played[at] { mark_names(script.definitions[at].phrase, edit is_played) }
  }

  is_played
}

fn mark_names(phrase: Phrase, edit is_named: [Bool]) {
  claim every at, was_named in old is_named {
    if was_named { is_named[at] }
  }

  for item in phrase.items {
    match item.form {
      :note(_, _) | :rest(_) => {}
      :named(definition) => is_named[definition] = true
      :transpose(subject, _) | :invert(subject, _) | :reverse(subject) | :on(subject, _) =>
        mark_names(subject, edit is_named)
      :layer(parts) => for part in parts { mark_names(part, edit is_named) }
    }
  }
}
