// Chooses the shapes for a bar's notes and rests, so that they show its beats.
import big { Nat }
import ./fraction { Fraction }
import ./piece { Bar }
import ./shape { Shape }
import ./timeline { Timeline, distance }

const max_shapes = 16  // This limit is the owner's, and is for each note.

pub type Spelling =
  | shapes(List<Shape>)
  | whole_bar_rest  // It's copied as one sign, however long it is.
  | impossible

// Returns a spelling for each note and rest. The bar mustn't be overfull.
pub fn of_bar(bar: Bar, timeline: Timeline) -> List<Spelling> {
  if bar.notes.size == 1 and bar.notes[0].is_rest and timeline.fill() is :full {
    return [:whole_bar_rest]
  }

  grid = Grid(timeline)
  var spellings = List<Spelling>(), start = timeline.start
  for at, note in bar.notes {
    end = start.add(timeline.notes[at])
    found = if note.depth > 0 {
      shape.split(note.written, max_shapes)
    } else {
      grid.shapes_for(start, end, note.is_rest)
    }

    spellings.push(if found is some(shapes) { :shapes(shapes) } else { :impossible })
    start = end
  }

  spellings
}

// The times in a bar at which its beats begin, and then its end. Like all times here, they're in
// ticks from the first beat.
type Grid { ticks_per_whole: Nat, boundaries: List<Nat> } where not ticks_per_whole.is_zero()

fn Grid.new(timeline: Timeline) -> Grid {
  var boundaries: List<Nat> = [Nat.zero()]
  for at, beat in timeline.beats { boundaries.push(boundaries[at].add(beat)) }
  Grid { ticks_per_whole: timeline.ticks_per_whole, boundaries }
}

// Returns none if the note can't be written in few enough shapes.
fn Grid.shapes_for(self, start: Nat, end: Nat, is_rest: Bool) -> List<Shape>? {
  if @sits_well(start, end, is_rest) and Shape.of(@length(start, end)) is some(single) {
    return [single]
  }

  var shapes = List<Shape>(), from = start
  while from.compare(end) < 0 {
    to = @end_of_part(from, end)
    var part = try shape.split(@length(from, to), max_shapes - shapes.size)
    if not @is_boundary(from) and @is_boundary(to) { part.reverse() }
    shapes.append(part)
    from = to
  }

  shapes
}

fn Grid.sits_well(self, start: Nat, end: Nat, is_rest: Bool) -> Bool {
  first = @beat_at(start)
  if end.compare(@boundaries[first + 1]) <= 0 { return true }
  if not @is_boundary(start) { return false }
  if @is_boundary(end) { return true }
  if is_rest { return false }

  for beat in first..=@beat_at(end) {
    if not @is_undotted(beat) { return false }
  }

  true
}

// A part is the longest run of whole beats that adds up to a shape. If there's none, it goes on to
// the end of its beat, or of the note.
fn Grid.end_of_part(self, from: Nat, end: Nat) -> Nat {
  next = @beat_at(from) + 1
  if end.compare(@boundaries[next]) <= 0 { return end }

  if @is_boundary(from) {
    for later in reverse next + 1..=@beat_at(end) {
      if Shape.of(@length(from, @boundaries[later])) is not none { return @boundaries[later] }
    }
  }

  @boundaries[next]
}

// Returns the index of the last boundary that isn't after this time.
fn Grid.beat_at(self, time: Nat) -> Size {
  @boundaries.partition_point(boundary => boundary.compare(time) <= 0) - 1
}

fn Grid.is_boundary(self, time: Nat) -> Bool { @boundaries[@beat_at(time)].compare(time) == 0 }

fn Grid.is_undotted(self, beat: Size) -> Bool {
  Shape.of(@length(@boundaries[beat], @boundaries[beat + 1])) is some(found) and found.dots == 0
}

fn Grid.length(self, from: Nat, to: Nat) -> Fraction {
  Fraction { numerator: distance(from, to), denominator: @ticks_per_whole }
}
