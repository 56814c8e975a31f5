// The triggers that are waiting, kept in one list and found by their numbers without hashing.
//
// A trigger's place in the list is the low bits of its number. Numbers go round the list in laps,
// skipping the places that are taken, so they always increase and none is used twice.
//
// An alert waits many times under one number. So its place stays taken while it's silent.
//
// Triggers that watch the same counters stand in a *line*, with the lowest threshold first. A line
// is a heap that's linked through the list, so it needs no memory of its own. The bits of a
// trigger's link spell out its way down the heap, so its depth is logarithmic in the list's size.

part proofs/lines, proofs/roster

import ./limits { narrow, tally }

// The low 32 bits of a waiting trigger's number. A line goes by the link of its first trigger.
pub type Link = u32

// The empty line. No trigger has this link, because the list's first place is kept to stand in as
// the parent of a line that's being changed.
pub const nobody: Link = 0

// What holds a trigger's line.
pub type Owner = counter(u32) | pool(u32)

// The payload needs a tag anyway, so that also says which kind of owner the entry has, and whether
// it's an alert's. An alert's owner is a pool.
type Contents<Payload: Owned> =
  | vacant
  | of_counter(Payload)
  | of_pool(Payload)
  | of_alert(Payload)
  | silent

type Entry<Payload: Owned> {
  number: Int = 0,
  threshold: Int = 0,
  children: [Link; 2] = [nobody; 2],
  owner: u32 = 0,
  contents: Contents<Payload> = :vacant,
}

pub type Roster<Payload: Owned> {
  // This only grows as far into the lap as the numbers have reached.
  entries: List<Entry<Payload>> = [],
  // One less than the length of a lap, which is a power of two.
  mask: u32 = 7,
  // How many triggers are waiting.
  pub readonly size: Size = 0,
  // How many places those and the silent alerts have.
  taken: Size = 0,
  pub readonly next_number: Int = 0,
  pub readonly alert_numbers: ProofOnly<SpecSet<Int>> = proof_only(SpecSet<Int>()),
  // Where each trigger sits in its line.
  plan: ProofOnly<Plan> = proof_only(Plan.empty()),
}

internal fn Roster.new() -> Roster<Payload> {
  claim result.is_valid() and result.size == 0 and result.next_number == 0
  claim every link: Link { result.get(link) is none }
  claim every owner: Owner { result.first(owner) == nobody }
  claim every number: Int { not result.alert_numbers.has(number) }

  Roster {}
}

// Returns the link of the trigger with this number, if it's waiting.
internal fn Roster.find(self, number: Int) -> Link? {
  claim (result is none) == (@numbered(number) is none)
  claim result is none or result == u32.wrap(number)

  link = u32.wrap(number)
  entry = try @entries.get(link & @mask)
  if entry.number == number and entry.contents is not :vacant | :silent { link } else { none }
}

internal fn Roster.number(self, link: Link) -> Int {
  proved require @get(link) is not none
  claim never panics
  claim @get(link) is some(trigger) and result == trigger.number

  @entry(link).number
}

internal fn Roster.threshold(self, link: Link) -> Int {
  proved require @get(link) is not none
  claim never panics
  claim @get(link) is some(trigger) and result == trigger.threshold

  @entry(link).threshold
}

// Returns the lowest threshold in a line, or none if it's empty.
internal fn Roster.lowest(self, line: Link) -> Int? {
  proved require line == nobody or @get(line) is not none
  claim never panics
  claim result == if line == nobody { none } else { @get(line)?.threshold }

  if line == nobody { none } else { @threshold(line) }
}

internal fn Roster.owner(self, link: Link) -> Owner {
  proved require @get(link) is not none
  claim never panics
  claim @get(link) is some(trigger) and result == trigger.owner

  entry = @entry(link)
  if entry.contents is :of_counter(_) { :counter(entry.owner) } else { :pool(entry.owner) }
}

// Adds a trigger to its owner's line, and returns its number.
internal fn Roster.add(
  edit self,
  edit line: Link,
  owner: Owner,
  threshold: Int,
  take payload: Payload,
) -> Int {
  proved require @is_valid() and line == @first(owner)
  claim terminates
  claim never panics except [narrow, tally]
  claim @is_valid() and old @next_number <= result < @next_number and not @alert_numbers.has(result)
  claim @has_gained(old self, Trigger { number: result, owner, threshold, payload })
  claim line == @first(owner)

  number = @take_number()
  link = u32.wrap(number)
  proof still_follows(old self, self, nobody)
  proof who_sits(old self, nobody, none, owner, 1)
  spec before = self
  @entry(link) = match owner {
    :counter(at) => Entry { number, threshold, owner: at, contents: :of_counter(payload) }
    :pool(at) => Entry { number, threshold, owner: at, contents: :of_pool(payload) }
  }

  @size += 1
  @taken += 1

  proof still_follows_without(before, self, link)
  line = @join(line, link)
  number
}

// Adds a silent alert, and returns its number. It keeps its place until `remove_silent`.
internal fn Roster.add_silent(edit self) -> Int {
  proved require @is_valid()
  claim terminates
  claim never panics except [narrow, tally]
  claim @is_valid() and @has_triggers_of(old self) and old @next_number <= result < @next_number
  claim @get(u32.wrap(result)) is none and not (old @alert_numbers).has(result)
  claim identical(@alert_numbers, (old @alert_numbers).with_key(result))

  number = @take_number()
  @entry(u32.wrap(number)) = Entry { number, contents: :silent }
  @taken += 1
  @alert_numbers = proof_only(@alert_numbers.with_key(number))
  number
}

// Adds a silent alert to a pool's line.
internal fn Roster.resume(
  edit self,
  edit line: Link,
  number: Int,
  pool: u32,
  threshold: Int,
  take payload: Payload,
) {
  proved require @is_valid() and line == @first(:pool(pool)) and @is_silent(number)
  claim terminates
  claim never panics
  claim @is_valid() and 0 < number < @next_number and line == @first(:pool(pool))
  claim @has_gained(old self, Trigger { number, owner: :pool(pool), threshold, payload })

  link = u32.wrap(number)
  proof who_sits(self, nobody, none, :pool(pool), 1)
  @entry(link) = Entry { number, threshold, owner: pool, contents: :of_alert(payload) }
  @size += 1
  proof still_follows_without(old self, self, link)
  line = @join(line, link)
}

// Gives up a silent alert's place.
internal fn Roster.remove_silent(edit self, number: Int) {
  proved require @is_valid() and @is_silent(number)
  claim never panics
  claim @is_valid() and @has_triggers_of(old self)
  claim identical(@alert_numbers, (old @alert_numbers).without(number))

  @entry(u32.wrap(number)).contents = :vacant
  @taken -= 1
  @alert_numbers = proof_only(@alert_numbers.without(number))
}

// Takes a trigger out of its line, and returns its payload. An alert is left silent.
internal fn Roster.remove(edit self, edit line: Link, link: Link) -> Payload {
  proved require @is_valid() and @get(link) is some(trigger) and line == @first(trigger.owner)
  claim terminates
  claim never panics
  claim @is_valid() and @size == old @size - 1 and @next_number == old @next_number
  claim @get(link) is none
  claim every other: Link {
    other == link or identical(@get(other), (old self).get(other))
  }

  claim (old self).get(link) is some(trigger)
    and identical(result, trigger.payload)
    and line == @first(trigger.owner)
    and @has_other_lines_of(old self, trigger.owner)
  claim link == old line or line == old line

  line = @leave(line, link)
  spec before = self
  @size -= 1
  is_alert = @entry(link).contents is :of_alert(_)
  if not is_alert { @taken -= 1 }
  contents = replace(edit @entry(link).contents, if is_alert { :silent } else { :vacant })

  proof still_follows_without(self, before, link)
  match take contents {
    :of_counter(payload) | :of_pool(payload) | :of_alert(payload) => payload
    :vacant | :silent => never
  }
}

fn Roster.entry(self, link: Link) -> edit Entry<Payload> { @entries[link & @mask] }

// Returns the next number whose place is vacant. At least a quarter of each lap is.
fn Roster.take_number(edit self) -> Int {
  proved require @is_in_place()
  claim terminates
  claim never panics except [narrow, tally]
  claim @is_in_place() and @has_entries_of(old self) and identical(@plan, old @plan)
  claim old @next_number <= result and @next_number == result + 1
  claim 0 < u32.wrap(result) & @mask < @entries.size
  claim not @in_place_of(u32.wrap(result)).is_taken()

  // The search is short, so it doesn't use up the numbers, and a lap only grows when it's crowded.
  claim result - old @next_number <= 3 * (Int(old @mask) + 1)
  claim @mask == old @mask or (@mask == 2 * old @mask + 1 and (old self).is_crowded())

  loop {
    invariant @is_in_place() and @has_entries_of(old self) and old @next_number <= @next_number
    invariant @next_number + @numbers_to_skip() <= old @next_number + (old self).numbers_to_skip()
    decreases @numbers_to_skip()

    number = @next_number
    tally(edit @next_number)
    proof next_place(number, @mask)
    place = u32.wrap(number) & @mask
    if place == 0 {
      if @is_crowded() { @double_lap() }
    } else if place >= @entries.size {
      @reach(place)
      return number
    } else if @entries[place].contents is :vacant {
      return number
    }

    proof search_is_short(self)
  }
}

inline fn Roster.is_crowded(self) -> Bool { 4 * @taken > 3 * Int(@mask) }

fn Roster.double_lap(edit self) {
  proved require @is_in_place()
  claim terminates
  claim never panics except [narrow]
  claim @is_in_place() and @has_entries_of(old self) and identical(@plan, old @plan)
  claim @next_number == old @next_number and @mask == 2 * old @mask + 1

  lap = Int(@mask) + 1
  @mask = narrow(2 * lap - 1)
  prove every entry in @entries {
    if entry.is_taken() {
      u32.wrap(entry.number) & @mask
          == (u32.wrap(entry.number) & old @mask) + if entry.number & lap == 0 { 0 } else { lap }
        and (entry.number > lap or entry.number & lap == 0)
    }
  }

  // If no number has gone past the first lap, they're all in their places.
  if @next_number <= lap + 1 { return }
  for place in 0..@entries.size {
    invariant old @entries.size <= @entries.size <= 2 * lap
    invariant @taken == @entries.count(entry => entry.is_taken())
    invariant @size == @entries.count(entry => entry.is_waiting())
    invariant every at, entry in old @entries {
      if entry.is_taken() {
        moved = if at < place { Int(u32.wrap(entry.number) & @mask) } else { at }
        moved < @entries.size and identical(@entries[moved], entry)
      }
    }

    invariant every at, entry in @entries {
      if entry.is_taken() {
        from = Int(u32.wrap(entry.number) & old @mask)
        from < old @entries.size
          and identical((old @entries)[from], entry)
          and at == if from < place { Int(u32.wrap(entry.number) & @mask) } else { from }
      }
    }

    if @entries[place].contents is not :vacant and @entries[place].number & lap != 0 {
      @reach(place + lap)
      @entries.swap(place, place + lap)
    }
  }
}

fn Roster.reach(edit self, place: Int) {
  proved require place < 1 << 32
  claim terminates
  claim never panics
  claim identical(self, Roster { ..old self, entries: @entries })
  claim @entries.size == max(old @entries.size, place + 1)
  claim every at, entry in @entries {
    if at < old @entries.size { identical(entry, (old @entries)[at]) } else { not entry.is_taken() }
  }

  claim @entries.count(entry => entry.is_taken()) == (old @entries).count(entry => entry.is_taken())
  claim @entries.count(entry => entry.is_waiting())
    == (old @entries).count(entry => entry.is_waiting())

  while @entries.size <= place { @entries.push(Entry {}) }
}

inline fn Roster.is_lower(self, a: Link, b: Link) -> Bool {
  @entry(a).threshold < @entry(b).threshold
}

// Which child of a trigger at this depth is on the way to `link`.
fn side_of(link: Link, depth: Int) -> Int {
  proved require 0 <= depth < 32
  claim result == bit_of(link, depth)

  (link >> depth) & 1
}

// Puts a new trigger in a line, and returns the line's first trigger.
fn Roster.join(edit self, line: Link, link: Link) -> Link {
  spec owner = (old self).in_place_of(link).full_owner()
  proved require @is_in_place() and @plan.is_in_order() and @follows_plan(link, none)
  proved require @has(link) and line == @first(owner)
  proved require @in_place_of(link).children[0] == nobody
    and @in_place_of(link).children[1] == nobody
  claim terminates
  claim never panics
  claim @is_relinked(old self) and @plan.is_in_order() and @follows_plan(nobody, none)
  claim @has_other_lines_of(old self, owner)
  claim result == @first(owner)
  claim result
    == if line == nobody or @in_place_of(link).threshold < @in_place_of(line).threshold {
      link
    } else {
      line
    }

  @entry(nobody).children[0] = line
  proof still_follows(old self, self, link)
  var parent = nobody, side = 0, sinking = link, depth = 0
  spec var seat = 1
  while @entry(parent).children[side] != nobody {
    invariant @is_relinked(old self) and @plan.is_in_order()
    invariant @has(sinking) and @in_place_of(sinking).full_owner() == owner
    invariant @in_place_of(sinking).children[0] == nobody
      and @in_place_of(sinking).children[1] == nobody
    invariant 0 <= depth <= 32 and seat == seat_on_way(sinking, depth) and seat < 1 << 33
    invariant @hangs_from(parent, side, owner, seat)
    invariant @follows_plan(sinking, none)
    invariant parent == nobody or @has(parent)
    invariant @entries[0].children[0] == @first(owner)
    invariant depth == 0
      or @plan.sitter(owner, seat / 2).threshold <= @in_place_of(sinking).threshold
    invariant @has_other_lines_of(old self, owner)
    invariant if depth == 0 {
      sinking == link and @first(owner) == line
    } else {
      line != nobody
        and @first(owner)
          == if @in_place_of(link).threshold < @in_place_of(line).threshold { link } else { line }
    }

    decreases 32 - depth

    var upper = @entry(parent).children[side]
    spec before = self
    proof who_sits(self, sinking, none, owner, seat / 2)
    proof who_sits(self, sinking, none, owner, seat)
    prove upper == @plan.link(owner, seat)
    proof ways_part(sinking, depth, upper, @plan.depth(upper))
    proof in_order_around(@plan, owner, seat)
    if @is_lower(sinking, upper) {
      spec sitter = Sitter { link: sinking, threshold: @in_place_of(sinking).threshold }
      proof stays_in_order(@plan, owner, seat, depth, sitter)
      @plan = proof_only(@plan.with_sitter(owner, seat, depth, sitter))
      children = replace(edit @entry(upper).children, [nobody; 2])
      @entry(sinking).children = children
      @entry(parent).children[side] = sinking
      prove @is_relinked(before)
      prove @has_linked_in(before, sinking, upper, parent, side, owner, seat)
      proof sinking_sits(before, self, sinking, parent, side, owner, seat, depth)
      swap(edit upper, edit sinking)
    }

    proof next_seat(sinking, depth)
    proof next_seat(sinking, depth + 1)
    (parent, side, depth) = (upper, side_of(sinking, depth), depth + 1)
    spec seat = 2 * seat + side
  }

  spec before = self
  proof who_sits(self, sinking, none, owner, seat / 2)
  prove @plan.link(owner, seat) == nobody
  spec sitter = Sitter { link: sinking, threshold: @in_place_of(sinking).threshold }
  proof in_order_around(@plan, owner, seat)
  proof stays_in_order(@plan, owner, seat, depth, sitter)
  @plan = proof_only(@plan.with_sitter(owner, seat, depth, sitter))
  @entry(parent).children[side] = sinking
  proof sinking_sits(before, self, sinking, parent, side, owner, seat, depth)
  @entry(nobody).children[0]
}

// Takes a trigger out of a line, and returns the line's first trigger.
fn Roster.leave(edit self, line: Link, link: Link) -> Link {
  spec owner = (old self).in_place_of(link).full_owner()
  proved require @is_in_place() and @plan.is_in_order() and @follows_plan(nobody, none)
  proved require @has(link) and line == @first(owner)
  claim terminates
  claim never panics
  claim @is_relinked(old self) and @plan.is_in_order() and @follows_plan(link, none)
  claim @has_other_lines_of(old self, owner)
  claim result == @first(owner) and (link == line or result == line)

  @entry(nobody).children[0] = line
  proof still_follows(old self, self, nobody)
  proof where_it_sits(self, nobody, none, link)
  var parent = nobody, side = 0, depth = 0
  spec var seat = 1
  while @entry(parent).children[side] != link {
    invariant 0 <= depth <= @plan.depth(link)
      and seat == seat_on_way(link, depth)
      and seat < 1 << 33
    invariant @hangs_from(parent, side, owner, seat)
    decreases 32 - depth

    spec upper = @plan.link(owner, seat)
    proof who_sits(self, nobody, none, owner, seat)
    prove upper == @in_place_of(parent).children[side]
    proof way_is_taken(@plan, owner, link, depth, @plan.depth(link))
    (parent, side, depth) = (@entry(parent).children[side], side_of(link, depth), depth + 1)
    spec seat = 2 * seat + side
  }

  proof who_sits(self, nobody, none, owner, seat)
  proof leaves_a_gap(self, link)
  proof ways_part(link, depth, link, @plan.depth(link))

  // The child with the lower threshold moves up into each gap.
  var children = @entry(link).children
  spec var level = depth
  loop {
    invariant 0 <= level <= 32
      and seat == seat_on_way(@plan.link(owner, seat), level)
      and seat < 1 << 33
    invariant @plan.link(owner, seat) != nobody and @hangs_from(parent, side, owner, seat)
    invariant children[0] == @plan.link(owner, 2 * seat)
      and children[1] == @plan.link(owner, 2 * seat + 1)

    // But for the gap, the line is a heap without the trigger that's leaving.
    invariant @follows_plan(link, (owner, seat))
    invariant @entries[0].children[0] == @first(owner)
    invariant link == line or (seat > 1 and @first(owner) == line)
    decreases 32 - level

    proof who_sits(self, link, (owner, seat), owner, seat / 2)
    proof who_sits(self, link, (owner, seat), owner, 2 * seat)
    proof who_sits(self, link, (owner, seat), owner, 2 * seat + 1)
    [left, right] = children
    proof in_order_around(@plan, owner, seat)
    lower = Int(left == nobody or (right != nobody and @is_lower(right, left)))
    heir = children[lower]
    spec below = 2 * seat + lower
    spec sitter = @plan.sitter(owner, below)
    prove sitter.link == heir
    prove if heir != nobody {
      @plan.depth(heir) == level + 1 and seat_on_way(heir, level) == seat
    } by {
      next_seat(heir, @plan.depth(heir) - 1)
      ways_part(heir, @plan.depth(heir) - 1, @plan.link(owner, seat), level)
    }

    prove heir == nobody or (@has(heir) and heir & @mask != parent & @mask)
    spec before = self
    proof stays_in_order(@plan, owner, seat, level, sitter)
    @plan = proof_only(@plan.with_sitter(owner, seat, level, sitter))
    @entry(parent).children[side] = heir
    if heir == nobody {
      proof heir_moves_up(before, self, link, parent, side, owner, seat, level, lower)
      return @entry(nobody).children[0]
    }

    children = replace(edit @entry(heir).children, children)
    prove @has_linked_in(before, heir, link, parent, side, owner, seat)
    proof heir_moves_up(before, self, link, parent, side, owner, seat, level, lower)
    (parent, side) = (heir, lower)
    spec seat = below
    spec level += 1
  }
}

// The claims above are written in terms of these definitions, and those in proofs/.

pub data Trigger<Payload: Owned> { number: Int, owner: Owner, threshold: Int, payload: Payload }

// The trigger that has this link, if it's waiting.
pub spec fn Roster.get(self, link: Link) -> Trigger<Payload>? {
  opaque

  claim if result is some(trigger) { u32.wrap(trigger.number) == link }

  entry = @in_place_of(link)
  if u32.wrap(entry.number) != link { return none }
  match entry.contents {
    :of_counter(payload) | :of_pool(payload) | :of_alert(payload) => Trigger {
      number: entry.number,
      owner: entry.full_owner(),
      threshold: entry.threshold,
      payload,
    }
    :vacant | :silent => none
  }
}

pub spec fn Roster.numbered(self, number: Int) -> Trigger<Payload>? {
  if @get(u32.wrap(number)) is some(trigger) and trigger.number == number { trigger } else { none }
}

pub spec fn Roster.is_valid(self) -> Bool {
  opaque
  @is_in_place() and @plan.is_in_order() and @follows_plan(nobody, none) and @knows_alerts()
}

pub spec fn Roster.is_silent(self, number: Int) -> Bool {
  @alert_numbers.has(number) and @numbered(number) is none
}

// The same triggers are waiting, in the same lines.
pub spec fn Roster.has_triggers_of(self, before: Roster<Payload>) -> Bool {
  @size == before.size
    and (every link: Link { identical(@get(link), before.get(link)) })
    and every owner: Owner { @first(owner) == before.first(owner) }
}

// The trigger is new, and has only gone to the front if its threshold is lower than all the others.
pub spec fn Roster.has_gained(self, before: Roster<Payload>, trigger: Trigger<Payload>) -> Bool {
  newcomer = u32.wrap(trigger.number)
  line = before.first(trigger.owner)
  is_behind = before.get(line) is some(first) and first.threshold <= trigger.threshold
  @size == before.size + 1
    and before.get(newcomer) is none
    and identical(@get(newcomer), some(trigger))
    and (every link: Link { link == newcomer or identical(@get(link), before.get(link)) })
    and @has_other_lines_of(before, trigger.owner)
    and @first(trigger.owner) == if is_behind { line } else { newcomer }
}

pub spec fn Roster.has_other_lines_of(self, before: Roster<Payload>, changed: Owner) -> Bool {
  every owner: Owner { owner == changed or @first(owner) == before.first(owner) }
}

// The link of an owner's line.
pub spec fn Roster.first(self, owner: Owner) -> Link { @plan.link(owner, 1) }
