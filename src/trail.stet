// Where a note came from: the pitch that was written, and each transformation since.
import ./interval { Interval }
import ./pitch { Pitch }
import ./place { Place }

// An instrument goes by its index among those that the script declares.
pub type Change =
  | transposed(Interval)
  | inverted(Pitch)
  | reversed
  | layered(part: Int)
  | given(instrument: Size)

// A transformation, and where the script asks for it.
pub data Step { change: Change, place: Place }

// A note's pitch and instrument are kept only here, so nothing can change them without leaving a
// step. The earlier trail is shared, since a motif that is used many times has the same past each
// time. `number` tells it from the other trails that end at the same call, and is from a Numbering.
pub type Trail {
  pub readonly pitch: Pitch,
  pub readonly number: u32,
  pub readonly instrument: Size?,
  pub readonly origin: Origin,
}
  claim if @origin is :carried(step, earlier) { explains(step.change, earlier.pitch, @pitch) }
  claim @instrument == match @origin {
    :written(_) => none
    :carried(step, earlier) => instrument_after(step.change, earlier.instrument)
  }

pub type Origin = written(Place) | carried(Step, Frozen<Trail>)

// Says that the change turns `from` into `to`.
pub spec fn explains(change: Change, from: Pitch, to: Pitch) -> Bool {
  match change {
    :transposed(by) => interval.spans(by, from, to)
    :inverted(axis) => interval.mirrors(axis, from, to)
    :reversed | :layered(_) | :given(_) => to == from
  }
}

// Only `on` changes a note's instrument, and the last to be applied is the outermost.
spec fn instrument_after(change: Change, earlier: Size?) -> Size? {
  if change is :given(instrument) { instrument } else { earlier }
}

// Says that `later` is all of `earlier`, and then just this step.
pub spec fn follows(later: Trail, earlier: Trail, step: Step) -> Bool {
  later.origin is :carried(last, rest)
    and last == step
    and identical(rest.value, earlier)
    and explains(step.change, earlier.pitch, later.pitch)
    and later.instrument == instrument_after(step.change, earlier.instrument)
}

pub fn start(pitch: Pitch, place: Place) -> Frozen<Trail> {
  claim result.pitch == pitch and result.origin is :written(at) and at == place

  Frozen.of(Trail { pitch, number: 0, instrument: none, origin: :written(place) })
}

// Returns none if no Pitch can hold the step's result.
pub fn extend(earlier: Frozen<Trail>, step: Step, number: u32) -> Frozen<Trail>? {
  claim if result is some(later) { follows(later.value, earlier.value, step) }
  claim if result is none {
    every to: Pitch { not explains(step.change, earlier.pitch, to) }
  }

  pitch = match step.change {
    :transposed(by) => try interval.transpose(earlier.pitch, by)
    :inverted(axis) => try interval.invert(earlier.pitch, axis)
    :reversed | :layered(_) | :given(_) => earlier.pitch
  }

  instrument = if step.change is :given(to) { some(to) } else { earlier.instrument }
  Frozen.of(Trail { pitch, number, instrument, origin: :carried(step, earlier) })
}

// Stands for a whole trail, which may be too long to walk for every note. Two notes of a piece have
// the same route just when they have the same history.
pub data Route { last_place: Place, number: u32 }

pub fn Trail.route(self) -> Route {
  last_place = match @origin {
    :written(place) => place
    :carried(step, _) => step.place
  }

  Route { last_place, number: @number }
}

// Numbers the notes that go through a call, in order. Each gets the position, among that call's
// notes, of the first one with the same history.
//
// This needs no walk down a trail, because each written note and each call is built once, and its
// notes stay together and in order wherever they are used. So it's enough to know where the notes
// from each place first began. Their own numbers count on from there.
pub type Numbering { position: u32, began: Map<Place, u32> }

pub fn Numbering.from(position: Size) -> Numbering {
  Numbering { position: u32(position), began: Map() }
}

pub fn Numbering.next(edit self, earlier: Trail) -> u32 {
  route = earlier.route()
  number = @began.get_or_insert(route.last_place, @position) + route.number
  @position += 1
  number
}

// One line of a note's history: the pitch that it had after something happened at `place`. The
// change is none for the line where it was written.
pub data Entry { place: Place, change: Change?, pitch: Pitch }

spec fn entries(trail: Trail) -> [Entry] {
  match trail.origin {
    :written(place) => [Entry { place, change: none, pitch: trail.pitch }]
    :carried(step, earlier) => entries(earlier.value)
      + [Entry { place: step.place, change: step.change, pitch: trail.pitch }]
  }
}

// Lists the written note first, and then each step in the order that it was applied.
pub fn history(trail: Frozen<Trail>) -> List<Entry> {
  claim result == entries(trail.value)

  var newest_first = List<Entry>(), rest = trail
  loop {
    invariant entries(rest.value) + newest_first.reversed() == entries(trail.value)

    match rest.origin {
      :written(place) => {
        newest_first.push(Entry { place, change: none, pitch: rest.pitch })
        return newest_first.reversed()
      }
      :carried(step, earlier) => {
        newest_first.push(Entry { place: step.place, change: step.change, pitch: rest.pitch })
        rest = earlier
      }
    }
  }
}
