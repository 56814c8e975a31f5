// The triggers that are waiting, kept in one list and found by their numbers without hashing.
//
// A trigger's place in the list is the low bits of its number. Numbers go round the list in laps,
// skipping the places that are taken, so they always increase and none is used twice.
//
// Triggers that watch the same counters stand in a *line*, with the lowest threshold first. A line
// is a heap that's linked through the list, so it needs no memory of its own. The bits of a
// trigger's link spell out its way down the heap, so its depth is logarithmic in the list's size.

// The low 32 bits of a waiting trigger's number. A line goes by the link of its first trigger.
pub type Link = u32

// The empty line. No trigger has this link, because the list's first place is kept to stand in as
// the parent of a line that's being changed.
pub const nobody: Link = 0

// What holds a trigger's line.
pub type Owner = counter(u32) | pool(u32)

// The payload needs a tag anyway, so that also says which kind of owner the entry has.
type Contents<Payload: Owned> = vacant | of_counter(Payload) | of_pool(Payload)

type Entry<Payload: Owned> {
  number: Int = 0,
  threshold: Int = 0,
  children: [Link; 2] = [nobody; 2],
  owner: u32 = 0,
  contents: Contents<Payload> = :vacant,
}

pub type Roster<Payload: Owned> {
  // This only grows as far into the lap as the numbers have reached.
  entries: List<Entry<Payload>> = [],
  // One less than the length of a lap, which is a power of two.
  mask: u32 = 7,
  pub readonly size: Size = 0,
  pub readonly next_number: Int = 0,
}

pub fn Roster.new() -> Roster<Payload> { Roster {} }

// Returns the link of the trigger with this number, if it's waiting.
pub fn Roster.find(self, number: Int) -> Link? {
  link = u32.wrap(number)
  entry = try @entries.get(link & @mask)
  if entry.number == number and entry.contents is not :vacant { link } else { none }
}

pub fn Roster.number(self, link: Link) -> Int { @entry(link).number }

pub fn Roster.threshold(self, link: Link) -> Int { @entry(link).threshold }

// Returns the lowest threshold in a line, or none if it's empty.
pub fn Roster.lowest(self, line: Link) -> Int? {
  if line == nobody { none } else { @threshold(line) }
}

pub fn Roster.owner(self, link: Link) -> Owner {
  entry = @entry(link)
  if entry.contents is :of_counter(_) { :counter(entry.owner) } else { :pool(entry.owner) }
}

// Adds a trigger to its owner's line, and returns its number.
pub fn Roster.add(
  edit self,
  edit line: Link,
  owner: Owner,
  threshold: Int,
  take payload: Payload,
) -> Int {
  number = @take_number()
  link = u32.wrap(number)
  @entry(link) = match owner {
    :counter(at) => Entry { number, threshold, owner: at, contents: :of_counter(payload) }
    :pool(at) => Entry { number, threshold, owner: at, contents: :of_pool(payload) }
  }

  @size += 1
  line = @join(line, link)
  number
}

// Takes a trigger out of its line, and returns its payload.
pub fn Roster.remove(edit self, edit line: Link, link: Link) -> Payload {
  line = @leave(line, link)
  @size -= 1
  match replace(edit @entry(link).contents, :vacant) {
    :of_counter(payload) | :of_pool(payload) => payload
    :vacant => panic("a line only holds triggers that are waiting")
  }
}

fn Roster.entry(self, link: Link) -> edit Entry<Payload> { @entries[link & @mask] }

// Returns the next number whose place is vacant. At least a quarter of each lap is.
fn Roster.take_number(edit self) -> Int {
  loop {
    number = @next_number
    @next_number += 1
    place = u32.wrap(number) & @mask
    if place == 0 {
      if 4 * @size > 3 * Int(@mask) { @double_lap() }
    } else if place >= @entries.size {
      @reach(place)
      return number
    } else if @entries[place].contents is :vacant {
      return number
    }
  }
}

fn Roster.double_lap(edit self) {
  lap = Int(@mask) + 1
  @mask = 2 * @mask + 1

  // If no number has gone past the first lap, they're all in their places.
  if @next_number <= lap + 1 { return }
  for place in 0..@entries.size {
    if @entries[place].contents is not :vacant and @entries[place].number & lap != 0 {
      @reach(place + lap)
      @entries.swap(place, place + lap)
    }
  }
}

fn Roster.reach(edit self, place: Int) {
  while @entries.size <= place { @entries.push(Entry {}) }
}

// Which child of a trigger at this depth is on the way to `link`.
fn side_of(link: Link, depth: Int) -> Int { (link >> depth) & 1 }

// Puts a new trigger in a line, and returns the line's first trigger.
fn Roster.join(edit self, line: Link, link: Link) -> Link {
  @entry(nobody).children[0] = line
  var parent = nobody, side = 0, sinking = link, depth = 0
  while @entry(parent).children[side] != nobody {
    var upper = @entry(parent).children[side]
    if @threshold(sinking) < @threshold(upper) {
      children = replace(edit @entry(upper).children, [nobody; 2])
      @entry(sinking).children = children
      @entry(parent).children[side] = sinking
      swap(edit upper, edit sinking)
    }

    (parent, side, depth) = (upper, side_of(sinking, depth), depth + 1)
  }

  @entry(parent).children[side] = sinking
  @entry(nobody).children[0]
}

// Takes a trigger out of a line, and returns the line's first trigger.
fn Roster.leave(edit self, line: Link, link: Link) -> Link {
  @entry(nobody).children[0] = line
  var parent = nobody, side = 0, depth = 0
  while @entry(parent).children[side] != link {
    (parent, side, depth) = (@entry(parent).children[side], side_of(link, depth), depth + 1)
  }

  // The child with the lower threshold moves up into each gap.
  var children = @entry(link).children
  loop {
    [left, right] = children
    lower = Int(left == nobody or (right != nobody and @threshold(right) < @threshold(left)))
    heir = children[lower]
    @entry(parent).children[side] = heir
    if heir == nobody { return @entry(nobody).children[0] }
    children = replace(edit @entry(heir).children, children)
    (parent, side) = (heir, lower)
  }
}

// Only claims and tests use the rest.

pub spec fn Roster.payload(self, link: Link) -> Payload? {
  match @entries[link & @mask].contents {
    :of_counter(payload) | :of_pool(payload) => payload
    :vacant => none
  }
}

// Each trigger is in its place, and has a number that was issued.
pub fn Roster.is_sound(self) -> Bool {
  lap = Int(@mask) + 1
  taken = List
    .filled_by(@entries.size, place => place)
    .filter(place => @entries[place].contents is not :vacant)
  lap.is_power_of_two()
    and @entries.size <= lap
    and @next_number >= 0
    and @size == taken.size
    and taken.all(place => {
      number = @entries[place].number
      0 < number < @next_number and 0 < place and place == number % lap
    })
}

// How many triggers are in this line, or none if it isn't a heap of this owner's triggers.
pub fn Roster.line_size(self, line: Link, owner: Owner) -> Int? {
  // Each link has to be on its own way down, and have a threshold that's at least its parent's.
  var size = 0, to_visit: List<(Link, Int, Int, Int)> = [(line, 0, 0, 1)]
  while to_visit.pop() is some((link, depth, way, least)) {
    if link == nobody { continue }
    entry = try @entries.get(link & @mask)
    if depth > 32 or Int(link) % (1 << depth) != way or entry.threshold < least { return none }
    if @find(entry.number) != link or @owner(link) != owner { return none }
    size += 1
    for side, child in entry.children {
      to_visit.push((child, depth + 1, way + (side << depth), entry.threshold))
    }
  }

  size
}
