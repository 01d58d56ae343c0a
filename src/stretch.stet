// A stretch of history: dumps that are laid along one line of bytes, with no hole in it.

// A dump's recorded bytes are the stretch's from `start` up to `end`.
pub data Place { dump: Int, start: Size, end: Size } where start < end

// The two share bytes, and `next` neither starts nor ends earlier.
fn Place.leads_to(self, next: Place) -> Bool { @start <= next.start < @end <= next.end }

pub type Stretch { pub readonly places: List<Place> }
  claim @places.size > 0 and @places[0].start == 0
  claim every i in 1..@places.size { @places[i - 1].leads_to(@places[i]) }

// Returns none unless the places begin at 0, and each leads to the next.
pub fn Stretch.of(take places: List<Place>) -> Stretch? {
  claim if result is some(stretch) { stretch.places == old places }

  if places.is_empty() or places[0].start != 0 { return none }
  if not every i in 1..places.size { places[i - 1].leads_to(places[i]) } { return none }
  Stretch { places }
}

pub fn Stretch.size(self) -> Size { @places[@places.size - 1].end }

pub fn Stretch.holds(self, dump: Int) -> Bool { @places.any(place => place.dump == dump) }

// The stretch's bytes from `start` up to `end`, which are read from the dump at `place`.
pub data Part { place: Place, start: Size, end: Size }

// Says which dump to read each byte of a range from.
pub fn Stretch.parts(self, start: Size, end: Size) -> List<Part> {
  require start < end <= @size()

  // The parts follow each other from `start` to `end`, so no byte is left out or sent twice.
  claim result.size > 0 and result[0].start == start and result[result.size - 1].end == end
  claim every i in 1..result.size { result[i - 1].end == result[i].start }
  claim every part in result {
    @places.has(part.place) and part.place.start <= part.start < part.end <= part.place.end
  }

  var parts = List<Part>(), at = start
  for index, place in @places {
    invariant index == 0 or at == end or at >= @places[index - 1].end
    invariant if parts.is_empty() {
      at == start
    } else {
      parts[0].start == start and parts[parts.size - 1].end == at
    }

    upto = min(place.end, end)
    if at < upto {
      parts.push(Part { place, start: at, end: upto })
      at = upto
    }
  }

  parts
}
