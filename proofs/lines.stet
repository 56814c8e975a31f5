// Why each line is a heap of just its owner's triggers.
//
// The proof keeps a plan of every line, whose *seats* are numbered as a heap's are in an array. The
// first is 1, and seat n has 2n and 2n + 1 below it. The links have to agree with that plan.

part of roster

data Sitter { link: Link, threshold: Int }

spec type Plan { sitters: SpecMap<(Owner, Int), Sitter>, depths: SpecMap<Link, u8> }

spec fn Plan.sitter(self, owner: Owner, seat: Int) -> Sitter {
  opaque
  @sitters.get((owner, seat)) else Sitter { link: nobody, threshold: 0 }
}

spec fn Plan.depth(self, link: Link) -> Int {
  opaque

  claim result >= 0

  @depths.get(link) else 0
}

spec fn Plan.link(self, owner: Owner, seat: Int) -> Link { @sitter(owner, seat).link }

spec fn Plan.seat(self, link: Link) -> Int { seat_on_way(link, @depth(link)) }

spec fn Plan.empty() -> Plan {
  claim every owner: Owner {
    every seat: Int { result.link(owner, seat) == nobody }
  }

  Plan { sitters: SpecMap<(Owner, Int), Sitter>(), depths: SpecMap<Link, u8>() }
}

// The plan once this trigger, or nobody, has taken a seat at this depth.
spec fn Plan.with_sitter(self, owner: Owner, seat: Int, depth: Int, sitter: Sitter) -> Plan {
  opaque

  require 0 <= seat <= Int.max_value(), 0 <= depth <= 33
  claim every other: Owner {
    every at: Int {
      result.sitter(other, at)
        == if other == owner and at == seat { sitter } else { @sitter(other, at) }
    }
  }

  claim every link: Link {
    result.depth(link) == if link == sitter.link { depth } else { @depth(link) }
  }

  Plan {
    sitters: @sitters.with_entry((owner, seat), sitter),
    depths: @depths.with_entry(sitter.link, u8(depth)),
  }
}

// Whoever has this seat, the one above it is taken, and by no higher a threshold.
spec fn Plan.is_in_order_at(self, owner: Owner, seat: Int) -> Bool {
  seat <= 1
    or @link(owner, seat) == nobody
    or (@link(owner, seat / 2) != nobody
      and @sitter(owner, seat / 2).threshold <= @sitter(owner, seat).threshold)
}

spec fn Plan.is_in_order(self) -> Bool {
  opaque
  every owner: Owner {
    every seat: Int { @is_in_order_at(owner, seat) }
  }
}

// The seat at this depth that a link's bits lead to.
spec fn seat_on_way(link: Link, depth: Int) -> Int {
  opaque

  claim result >= 1 and (result == 1) == (depth <= 0)
  claim depth < 0 or result < 2 << depth
  decreases max(depth, 0)

  if depth <= 0 { 1 } else { 2 * seat_on_way(link, depth - 1) + bit_of(link, depth - 1) }
}

spec fn bit_of(link: Link, depth: Int) -> Int {
  opaque

  claim 0 <= result <= 1

  if 0 <= depth < 32 { (link >> depth) & 1 } else { 0 }
}

proof fn next_seat(link: Link, depth: Int) {
  require 0 <= depth <= 32
  claim seat_on_way(link, depth + 1) == 2 * seat_on_way(link, depth) + bit_of(link, depth)
  claim seat_on_way(link, depth) < 1 << 33
}

// Two links that lead to the same seat have the same bits on the way there.
proof fn same_way(a: Link, depth: Int, b: Link, other_depth: Int) {
  require depth >= 0, other_depth >= 0, seat_on_way(a, depth) == seat_on_way(b, other_depth)
  claim depth == other_depth and every i in 0..depth { bit_of(a, i) == bit_of(b, i) }
  decreases depth

  if depth > 0 { same_way(a, depth - 1, b, other_depth - 1) }
}

// A link only has 32 bits, so the ways of two have parted by that depth.
proof fn ways_part(a: Link, depth: Int, b: Link, other_depth: Int) {
  require depth >= 0, other_depth >= 0, seat_on_way(a, depth) == seat_on_way(b, other_depth)
  claim depth == other_depth and (a == b or depth < 32)

  same_way(a, depth, b, other_depth)
}

// Each seat on the way to one that's taken is taken too, by no higher a threshold.
proof fn way_is_taken(plan: Plan, owner: Owner, link: Link, upper: Int, depth: Int) {
  require plan.is_in_order(), 0 <= upper <= depth <= 32
  require plan.link(owner, seat_on_way(link, depth)) != nobody

  spec above = plan.sitter(owner, seat_on_way(link, upper))
  claim above.link != nobody
    and above.threshold <= plan.sitter(owner, seat_on_way(link, depth)).threshold

  decreases depth

  if upper < depth { way_is_taken(plan, owner, link, upper, depth - 1) }
}

proof fn in_order_around(plan: Plan, owner: Owner, seat: Int) {
  require plan.is_in_order(), 1 <= seat < 1 << 40
  claim plan.is_in_order_at(owner, seat)
  claim plan.is_in_order_at(owner, 2 * seat) and plan.is_in_order_at(owner, 2 * seat + 1)
}

// A change to one seat only has to be checked against the seats next to it.
proof fn stays_in_order(plan: Plan, owner: Owner, seat: Int, depth: Int, sitter: Sitter) {
  require plan.is_in_order(), 1 <= seat < 1 << 40, 0 <= depth <= 33
  require plan.with_sitter(owner, seat, depth, sitter).is_in_order_at(owner, seat)
  require plan.with_sitter(owner, seat, depth, sitter).is_in_order_at(owner, 2 * seat)
  require plan.with_sitter(owner, seat, depth, sitter).is_in_order_at(owner, 2 * seat + 1)
  claim plan.with_sitter(owner, seat, depth, sitter).is_in_order()
}

// Each trigger has a seat of its own, and its children are those in the seats below. While a line
// changes, the `loose` trigger has no seat, and what's in the `gap` isn't its own seat.
spec fn Roster.follows_plan(self, loose: Link, gap: (Owner, Int)?) -> Bool {
  opaque
  (every link: Link { @is_seated(link, loose, gap) }) and every owner: Owner {
    every seat: Int { @is_own_seat(owner, seat, loose, gap) }
  }
}

spec fn Roster.is_seated(self, link: Link, loose: Link, gap: (Owner, Int)?) -> Bool {
  opaque
  entry = @in_place_of(link)
  owner = entry.full_owner()
  seat = @plan.seat(link)
  if not @has(link) or link == loose { return true }
  @plan.depth(link) <= 32
    and seat < 1 << 33
    and @plan.link(owner, seat) == link
    and @plan.sitter(owner, seat).threshold == entry.threshold
    and not is_gap(gap, owner, seat)
    and entry.children[0] == @plan.link(owner, 2 * seat)
    and entry.children[1] == @plan.link(owner, 2 * seat + 1)
}

spec fn Roster.is_own_seat(self, owner: Owner, seat: Int, loose: Link, gap: (Owner, Int)?) -> Bool {
  opaque
  link = @plan.link(owner, seat)
  if link == nobody or is_gap(gap, owner, seat) { return true }
  @has(link)
    and link != loose
    and @in_place_of(link).full_owner() == owner
    and @plan.seat(link) == seat
}

// `follows_plan` leads from each seat to the next, so a search that looks inside it is slow. This
// lemma and the next say what it means for just one trigger or seat.
proof fn where_it_sits<Payload: Owned>(
  roster: Roster<Payload>,
  loose: Link,
  gap: (Owner, Int)?,
  link: Link,
) {
  require roster.follows_plan(loose, gap)

  spec entry = roster.in_place_of(link)
  spec seat = roster.plan.seat(link)
  claim if roster.has(link) and link != loose {
    roster.plan.depth(link) <= 32
      and seat < 1 << 33
      and roster.plan.link(entry.full_owner(), seat) == link
      and roster.plan.sitter(entry.full_owner(), seat).threshold == entry.threshold
      and not is_gap(gap, entry.full_owner(), seat)
      and entry.children[0] == roster.plan.link(entry.full_owner(), 2 * seat)
      and entry.children[1] == roster.plan.link(entry.full_owner(), 2 * seat + 1)
  }
}

proof fn who_sits<Payload: Owned>(
  roster: Roster<Payload>,
  loose: Link,
  gap: (Owner, Int)?,
  owner: Owner,
  seat: Int,
) {
  require roster.follows_plan(loose, gap), Int.min_value() <= seat <= Int.max_value()

  spec link = roster.plan.link(owner, seat)
  spec entry = roster.in_place_of(link)
  claim if link != nobody and not is_gap(gap, owner, seat) {
    roster.has(link)
      and link != loose
      and entry.full_owner() == owner
      and roster.plan.seat(link) == seat
      and roster.plan.depth(link) <= 32
      and seat < 1 << 33
      and roster.plan.sitter(owner, seat).threshold == entry.threshold
      and entry.children[0] == roster.plan.link(owner, 2 * seat)
      and entry.children[1] == roster.plan.link(owner, 2 * seat + 1)
  }
}

// It makes no difference where the entries are in the list.
proof fn still_follows<Payload: Owned>(
  before: Roster<Payload>,
  after: Roster<Payload>,
  loose: Link,
) {
  require before.follows_plan(loose, none),
    identical(after.plan, before.plan),
    after.has_entries_of(before)
  claim after.follows_plan(loose, none)
}

// A trigger that's loose might as well not be in the list.
proof fn still_follows_without<Payload: Owned>(
  lacking: Roster<Payload>,
  holding: Roster<Payload>,
  loose: Link,
) {
  require identical(lacking.plan, holding.plan), not lacking.has(loose), not lacking.has(nobody)
  require every link: Link {
    link == loose
      or (lacking.has(link) == holding.has(link)
        and (not lacking.has(link)
          or identical(lacking.in_place_of(link), holding.in_place_of(link))))
  }

  claim lacking.follows_plan(nobody, none) == holding.follows_plan(loose, none)
}

// A trigger that leaves its line is loose, and its seat is a gap.
proof fn leaves_a_gap<Payload: Owned>(roster: Roster<Payload>, leaver: Link) {
  spec gap = (roster.in_place_of(leaver).full_owner(), roster.plan.seat(leaver))

  require roster.follows_plan(nobody, none), roster.has(leaver), not roster.has(nobody)

  claim roster.follows_plan(leaver, gap)
}

// A trigger, or nobody, has been linked into this seat, between the parent and the seat's children.
// No other links have changed, except those of the one that's now loose.
spec fn Roster.has_linked_in(
  self,
  before: Roster<Payload>,
  sitter: Link,
  loose: Link,
  parent: Link,
  side: Int,
  owner: Owner,
  seat: Int,
) -> Bool {
  not before.has(nobody) and 0 <= side <= 1 and every link: Link {
    entry = @in_place_of(link)
    was = before.in_place_of(link)
    is_linked = if link == sitter {
      entry.children[0] == before.plan.link(owner, 2 * seat)
        and entry.children[1] == before.plan.link(owner, 2 * seat + 1)
    } else if link == parent {
      entry.children[side] == sitter and entry.children[1 - side] == was.children[1 - side]
    } else {
      link == loose
        or (entry.children[0] == was.children[0] and entry.children[1] == was.children[1])
    }

    @has(link) == before.has(link)
      and (not @has(link)
        or (entry.full_owner() == was.full_owner()
          and entry.threshold == was.threshold
          and is_linked))
  }
}

// A step of `join`. The loose trigger takes a seat, and whoever had it is loose instead.
proof fn sinking_sits<Payload: Owned>(
  before: Roster<Payload>,
  after: Roster<Payload>,
  sinking: Link,
  parent: Link,
  side: Int,
  owner: Owner,
  seat: Int,
  depth: Int,
) {
  spec upper = before.plan.link(owner, seat)
  spec sitter = Sitter { link: sinking, threshold: before.in_place_of(sinking).threshold }

  require 0 <= depth <= 32, seat == seat_on_way(sinking, depth), seat < 1 << 33
  require before.has(sinking), before.in_place_of(sinking).full_owner() == owner
  require before.follows_plan(sinking, none), before.hangs_from(parent, side, owner, seat)
  require identical(after.plan, before.plan.with_sitter(owner, seat, depth, sitter))
  require after.has_linked_in(before, sinking, upper, parent, side, owner, seat)

  claim after.follows_plan(upper, none)

  who_sits(before, sinking, none, owner, seat)
  who_sits(before, sinking, none, owner, seat / 2)
  prove every link: Link { after.is_seated(link, upper, none) } by {
    where_it_sits(before, sinking, none, link)
  }

  prove every other: Owner {
    every at: Int { after.is_own_seat(other, at, upper, none) }
  } by {
    who_sits(before, sinking, none, other, at)
  }
}

// A step of `leave`. One of the gap's children fills it, and its own seat is the next gap.
proof fn heir_moves_up<Payload: Owned>(
  before: Roster<Payload>,
  after: Roster<Payload>,
  loose: Link,
  parent: Link,
  side: Int,
  owner: Owner,
  seat: Int,
  depth: Int,
  lower: Int,
) {
  spec heir = before.plan.sitter(owner, 2 * seat + lower)
  spec gap = if heir.link == nobody { none } else { some((owner, 2 * seat + lower)) }

  require 0 <= depth <= 32, 1 <= seat < 1 << 33, 0 <= lower <= 1
  require heir.link == nobody or seat == seat_on_way(heir.link, depth)
  require before.follows_plan(loose, (owner, seat)), before.hangs_from(parent, side, owner, seat)
  require identical(after.plan, before.plan.with_sitter(owner, seat, depth, heir))
  require after.has_linked_in(before, heir.link, loose, parent, side, owner, seat)

  claim after.follows_plan(loose, gap)

  who_sits(before, loose, (owner, seat), owner, 2 * seat + lower)
  who_sits(before, loose, (owner, seat), owner, seat / 2)

  prove every other: Owner {
    every at: Int { after.is_own_seat(other, at, loose, gap) }
  } by {
    who_sits(before, loose, (owner, seat), other, at)
  }
}

spec fn is_gap(gap: (Owner, Int)?, owner: Owner, seat: Int) -> Bool {
  gap is some((at, number)) and at == owner and number == seat
}

spec fn Entry.full_owner(self) -> Owner {
  if @contents is :of_counter(_) { :counter(@owner) } else { :pool(@owner) }
}

// Only the links between the entries have changed.
spec fn Roster.is_relinked(self, before: Roster<Payload>) -> Bool {
  @mask == before.mask
    and @size == before.size
    and @next_number == before.next_number
    and @entries.size == before.entries.size
    and every at, entry in @entries {
      was = before.entries[at]
      entry.number == was.number
        and entry.threshold == was.threshold
        and entry.owner == was.owner
        and identical(entry.contents, was.contents)
    }
}

// The link at this side of the parent is the one for this seat.
spec fn Roster.hangs_from(self, parent: Link, side: Int, owner: Owner, seat: Int) -> Bool {
  if seat == 1 {
    parent == nobody and side == 0
  } else {
    0 <= side <= 1
      and seat % 2 == side
      and parent != nobody
      and @plan.link(owner, seat / 2) == parent
  }
}

// A line's first trigger is one of its owner's, and none of those has a lower threshold.
pub proof fn first_is_lowest<Payload: Owned>(roster: Roster<Payload>, owner: Owner) {
  require roster.is_valid()

  spec first = roster.get(roster.first(owner))
  claim (first is none) == (roster.first(owner) == nobody)
  claim if first is some(trigger) { trigger.owner == owner }
  claim every link: Link {
    if roster.get(link) is some(other) and other.owner == owner {
      first is some(trigger) and trigger.threshold <= other.threshold
    }
  } by {
    where_it_sits(roster, nobody, none, link)
    way_is_taken(roster.plan, owner, link, 0, roster.plan.depth(link))
  }

  who_sits(roster, nobody, none, owner, 1)
}
