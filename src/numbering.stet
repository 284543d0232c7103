// The movements that numerals imply, and which of them a numbered track holds.
import ./numerals { Count, Numeral }
import ./tokens

// `section` is 1 throughout, unless each act, part or book numbers its movements from I again. A
// book doesn't imply those before it.
pub data Number { section: Count, numeral: Numeral, is_book: Bool = false }

// How a track finds a movement. A name can come back, as in Allegro, Adagio, Allegro, so its
// appearances are counted. Tracks find a listed movement by its row, and no track holds an act
// that's missing.
pub type Place = numbered(Number) | named(key: Text, appearance: Int) | listed | missing_act

pub data Movement { place: Place, shown: Text }

pub fn Number.order(self) -> (Int, Int, Int) { (@section, @numeral.first, @numeral.part else 1) }

// A track that's just IV holds IVa and IVb.
pub fn Number.covers(self, place: Place) -> Bool {
  place is :numbered(other)
    and other.section == @section
    and @numeral.first <= other.numeral.first <= @numeral.last
    and (@numeral.part is none or @numeral.part == other.numeral.part)
}

// Whether it's this movement of this section, or a part of it.
pub spec fn Movement.is_at(self, section: Int, count: Int) -> Bool {
  @place is :numbered(number) and number.section == section and number.numeral.first == count
}

// It's 0 if the movement isn't divided.
pub spec fn Movement.part(self) -> Int {
  if @place is :numbered(number) and number.numeral.part is some(part) { part } else { 0 }
}

pub spec fn has_movement(movements: [Movement], section: Int, count: Int) -> Bool {
  any movement in movements { movement.is_at(section, count) }
}

pub spec fn has_part(movements: [Movement], section: Int, count: Int, part: Int) -> Bool {
  any movement in movements { movement.is_at(section, count) and movement.part() == part }
}

// The movements have all that this number names or implies: the acts, the movements and the parts
// before it, and a second part after a first.
pub spec fn knows(movements: [Movement], number: Number) -> Bool {
  (number.is_book or every section in 1..number.section { has_movement(movements, section, 1) })
    and knows_numeral(movements, number.section, number.numeral)
}

pub spec fn knows_numeral(movements: [Movement], section: Int, numeral: Numeral) -> Bool {
  (every count in 1..=numeral.last { has_movement(movements, section, count) })
    and if numeral.part is some(last) {
      every part in 1..=max(last, 2) { has_part(movements, section, numeral.first, part) }
    }
}

pub proof fn stays_known(fewer: [Movement], more: [Movement], number: Number) {
  require every movement in fewer { more.has(movement) }
  claim if knows(fewer, number) { knows(more, number) }
}

// A number that's known holds something of each movement that it names.
pub proof fn holds_some_of(movements: [Movement], number: Number, count: Int) {
  require knows(movements, number), number.numeral.first <= count <= number.numeral.last
  claim any each in movements {
    each.is_at(number.section, count) and number.covers(each.place)
  }
}

// The numbered movements are in the order of their numbers, and none is there twice.
pub spec fn are_in_order(movements: [Movement]) -> Bool {
  every later in 0..movements.size {
    every earlier in 0..later { may_precede(movements[earlier], movements[later]) }
  }
}

pub spec fn may_precede(earlier: Movement, later: Movement) -> Bool {
  if earlier.place is :numbered(one) and later.place is :numbered(other) {
    one.section < other.section
      or (one.section == other.section
        and (one.numeral.first < other.numeral.first
          or (one.numeral.first == other.numeral.first and earlier.part() < later.part())))
  }
}

// A numeral implies those before it, and nobody numbers an only movement or an only part.
pub fn implied_by(numbers: [Number], is_sectioned: Bool) -> List<Movement> {
  claim are_in_order(result)
  claim every number in numbers { knows(result, number) }

  var movements = List<Movement>()
  last_act =
    numbers.filter(number => not number.is_book).map(number => Int(number.section)).max() else 0
  last_section = numbers.map(number => Int(number.section)).max() else 0
  for section in 1..last_section + 1 {
    invariant every movement in movements {
      movement.place is :numbered(number) and number.section < section
    }

    invariant every done in 1..min(section, last_act) { has_movement(movements, done, 1) }
    invariant every number in numbers {
      if number.section < section { knows_numeral(movements, number.section, number.numeral) }
    }

    here = numbers.filter(number => number.section == section).map(number => number.numeral)
    prove every number in numbers {
      if number.section == section { here.has(number.numeral) }
    }

    if section < last_act or not here.is_empty() {
      movements.append(movements_of(section, here, is_sectioned))
    }
  }

  movements
}

fn movements_of(section: Count, here: [Numeral], is_sectioned: Bool) -> List<Movement> {
  claim are_in_order(result) and has_movement(result, section, 1)
  claim every movement in result {
    movement.place is :numbered(number) and number.section == section
  }

  claim every numeral in here { knows_numeral(result, section, numeral) }

  var movements = List<Movement>()
  fewest = if is_sectioned { 1 } else { 2 }
  last = max(here.map(numeral => Int(numeral.last)).max() else 1, fewest)
  for count in 1..last + 1 {
    invariant every movement in movements {
      movement.place is :numbered(number)
        and number.section == section
        and number.numeral.first < count
    }

    invariant every done in 1..count { has_movement(movements, section, done) }
    invariant every numeral in here {
      if numeral.first < count and numeral.part is some(finest) {
        every part in 1..=max(finest, 2) { has_part(movements, section, numeral.first, part) }
      }
    }

    roman = tokens.format_roman(count)
    shown = if is_sectioned { "{section}/{roman}" } else { roman }
    movements.append(parts_of(section, count, last_part_of(count, here), shown))
  }

  movements
}

fn last_part_of(count: Count, here: [Numeral]) -> Count? {
  claim every numeral in here {
    if numeral.first == count and numeral.part is some(part) {
      result is some(last) and part <= last
    }
  }

  here.filter_map(numeral => if numeral.first == count { numeral.part } else { none }).max()
}

fn parts_of(section: Count, count: Count, last_part: Count?, shown: Str) -> List<Movement> {
  claim are_in_order(result) and has_movement(result, section, count)
  claim every movement in result { movement.is_at(section, count) }
  claim if last_part is some(finest) {
    every part in 1..=max(finest, 2) { has_part(result, section, count, part) }
  }

  whole = Numeral { first: count, last: count }
  last =
    last_part else return [Movement { place: :numbered(Number { section, numeral: whole }), shown }]
  parts = List.filled_by(max(last, 2), at => Movement {
    place: :numbered(Number { section, numeral: Numeral { ..whole, part: at + 1 } }),
    shown: "{shown}.{at + 1}",
  })

  parts
}
