import ./composer { Definitions }
import ./helpers { flute }
import ./motif { Note }
import ./parser
import ./trail

fn notes_of(text: Str) -> List<Note> { piece(parser.parse(text)).notes }

// Returns, for each note, the position of the first one with the same key.
fn first_alike<K: Key + Copy>(notes: [Note], key: fn(Note) -> K) -> List<Int> {
  var firsts = Map<K, Int>()
  List.filled_by(notes.size, at => firsts.get_or_insert(key(notes[at]), at))
}

fn by_route(notes: [Note]) -> List<Int> { first_alike(notes, note => note.trail.route()) }

fn by_history(notes: [Note]) -> List<Int> { first_alike(notes, note => trail.history(note.trail)) }

test "a route goes by the written note and the calls, and not by the names between them" {
  motifs = "a = C4 C4 b = a c = reverse(a b)"
  expect by_route(notes_of("{motifs} play a b c")) == [0, 1, 0, 1, 4, 5, 4, 5]
  expect by_route(notes_of("{motifs} play reverse(c a c)")) == [0, 1, 0, 1, 4, 5, 0, 1, 0, 1]
  expect by_route(notes_of("{motifs} play reverse(layer(a b, a b))")) == [0, 1, 0, 1, 4, 5, 4, 5]
}

test "notes have the same route just when they have the same history" (
  seed: u32,
  definitions: Definitions,
) {
  notes = notes_of(composer.compose(seed, definitions).script)
  expect by_route(notes) == by_history(notes)
}

// Ways to use the motifs X and Y more than once.
const reuses: List<Text> = [
  "X Y C4 X",
  "Y reverse(X Y X)",
  "transpose(Y X X, up P1) X",
  "invert(X C4 Y X, around C4)",
  "layer(X Y, r, Y X X) Y",
  "on(X on(X X, flute) X, flute)",
]

test "routes match histories for every three ways to reuse motifs, one inside another" {
  b = each(reuses).replace("X", "a").replace("Y", "C4")
  c = each(reuses).replace("X", "b").replace("Y", "a")
  played = each(reuses).replace("X", "c").replace("Y", "b")
  notes = notes_of("{flute}a = C4 C4 b = {b} c = {c} play {played}")
  expect by_route(notes) == by_history(notes)
}
