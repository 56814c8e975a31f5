import random

const owners: [Owner; 3] = [:counter(0), :counter(1), :pool(0)]

type Plain { number: Int, line: Int, threshold: Int }

// A roster with three lines, and a list of the same triggers. A payload is its trigger's threshold.
type Pair {
  roster: Roster<Int> = Roster.new(),
  lines: [Link; 3] = [nobody; 3],
  model: List<Plain> = [],
  last_number: Int = 0,
}

fn Pair.add(edit self, line: Int, threshold: Int) {
  number = @roster.add(edit @lines[line], owners[line], threshold, threshold)
  expect number > @last_number
  @last_number = number
  @model.push(Plain { number, line, threshold })
}

fn Pair.remove(edit self, at: Int) {
  plain = @model.swap_remove(at)
  link = @roster.find(plain.number) else panic("a trigger was lost")
  expect @roster.owner(link) == owners[plain.line] and @roster.number(link) == plain.number
  expect @roster.remove(edit @lines[plain.line], link) == plain.threshold
  expect @roster.find(plain.number) is none
}

fn Pair.expect_same(self) {
  expect @roster.is_sound() and @roster.size == @model.size
  for line, first in @lines {
    thresholds = @model.filter(plain => plain.line == line).map(plain => plain.threshold)
    expect @roster.line_size(first, owners[line]) == thresholds.size
    expect @roster.lowest(first) == thresholds.min()
  }
}

// The numbers start near 2^32 too, where their links wrap around.
test "it agrees with a list as it grows and shrinks" (seed: u16) {
  var pair = Pair {}, rng = random.new(seed)
  pair.roster.next_number = each(0, (1 << 32) - 100)
  for adding in [0.55, 0.8, 0.3, 0.7] {
    for step in 0..100 {
      if pair.model.is_empty() or rng.chance(adding) {
        pair.add(rng.below(3), 1 + rng.below(20))
      } else {
        pair.remove(rng.below(pair.model.size))
      }

      if step % 10 == 0 { pair.expect_same() }
    }
  }
}

test "a steady turnover needs no more memory, and skips few numbers" {
  var pair = Pair {}
  for n in 1..=45 { pair.add(0, n) }
  for n in 1..=1000 {
    pair.add(0, n)
    pair.remove(45)
  }

  pair.expect_same()
  expect pair.roster.entries.size == 64 and pair.last_number <= 4 * 1045
}

test "an old number doesn't find the trigger that has its place now" {
  var pair = Pair {}
  pair.add(0, 5)
  gone = pair.last_number
  for _ in 0..100 {
    pair.remove(0)
    pair.add(0, 5)
    expect pair.roster.find(gone) is none
  }
}

test "an alert keeps its place through laps and growth, until it's removed" {
  var pair = Pair {}, line = nobody
  pair.roster.next_number = each(0, (1 << 32) - 100)
  numbers = List.filled_by(20, _ => pair.roster.add_silent())
  for period in 1..=10 {
    for n in 0..10 * period { pair.add(0, 1 + n) }
    while not pair.model.is_empty() { pair.remove(0) }
    pair.expect_same()

    for number in numbers {
      expect pair.roster.find(number) is none
      pair.roster.resume(edit line, number, 1, period, number)
    }

    expect pair.roster.is_sound() and pair.roster.line_size(line, :pool(1)) == numbers.size
    for number in numbers {
      link = pair.roster.find(number) else panic("an alert was lost")
      expect pair.roster.remove(edit line, link) == number
    }
  }

  for number in numbers { pair.roster.remove_silent(number) }
  expect pair.roster.is_sound() and pair.roster.taken == 0
}

// Each trigger is in its place, and has a number that was issued.
fn Roster.is_sound(self) -> Bool {
  lap = Int(@mask) + 1
  taken = List
    .filled_by(@entries.size, place => place)
    .filter(place => @entries[place].contents is not :vacant)
  lap.is_power_of_two()
    and @entries.size <= lap
    and @next_number >= 0
    and @taken == taken.size
    and @size == taken.count(place => @entries[place].contents is not :silent)
    and taken.all(place => {
      number = @entries[place].number
      0 < number < @next_number and 0 < place and place == number % lap
    })
}

// How many triggers are in this line, or none if it isn't a heap of this owner's triggers.
fn Roster.line_size(self, line: Link, owner: Owner) -> Int? {
  // Each link has to be on its own way down, and have a threshold that's at least its parent's.
  var size = 0, to_visit: List<(Link, Int, Int, Int)> = [(line, 0, 0, 1)]
  while to_visit.pop() is some((link, depth, way, least)) {
    if link == nobody { continue }
    entry = try @entries.get(link & @mask)
    if depth > 32 or Int(link) % (1 << depth) != way or entry.threshold < least { return none }
    if @find(entry.number) != link or @owner(link) != owner { return none }
    size += 1
    for side, child in entry.children {
      to_visit.push((child, depth + 1, way + (side << depth), entry.threshold))
    }
  }

  size
}
