// What always holds of a roster's list, and why.

part of roster

// The entry in a link's place, which may be vacant or another trigger's.
spec fn Roster.in_place_of(self, link: Link) -> Entry<Payload> {
  @entries.get(link & @mask) else Entry {}
}

spec fn Roster.has(self, link: Link) -> Bool {
  entry = @in_place_of(link)
  entry.is_waiting() and u32.wrap(entry.number) == link
}

// This link's trigger is waiting or silent.
spec fn Roster.holds(self, link: Link) -> Bool {
  entry = @in_place_of(link)
  entry.is_taken() and u32.wrap(entry.number) == link
}

spec fn Entry.is_waiting(self) -> Bool { @contents is not :vacant | :silent }

// `alert_numbers` has just the numbers of the alerts' entries.
spec fn Roster.knows_alerts(self) -> Bool {
  opaque
  every number: Int {
    entry = @in_place_of(u32.wrap(number))
    @alert_numbers.has(number)
      == (entry.number == number and entry.contents is :of_alert(_) | :silent)
  }
}

spec fn Entry.is_taken(self) -> Bool { @contents is not :vacant }

spec fn is_mask(mask: u32) -> Bool {
  opaque
  mask >= 7 and mask & (mask +% 1) == 0
}

// Each trigger is in its place, and has a number that was issued.
spec fn Roster.is_in_place(self) -> Bool {
  is_mask(@mask)
    and @entries.size <= Int(@mask) + 1
    and @next_number >= 0
    and @taken == @entries.count(entry => entry.is_taken())
    and @size == @entries.count(entry => entry.is_waiting())
    and every place, entry in @entries {
      if entry.is_taken() {
        0 < place and place == u32.wrap(entry.number) & @mask and 0 < entry.number < @next_number
      }
    }
}

// The same triggers are waiting or silent, with the same entries, though those may have moved.
spec fn Roster.has_entries_of(self, before: Roster<Payload>) -> Bool {
  @size == before.size and every link: Link {
    @holds(link) == before.holds(link)
      and (not @holds(link) or identical(@in_place_of(link), before.in_place_of(link)))
  }
}

// A limit on how many numbers `take_number` will pass over. If the lap is crowded, the search may
// go on to its end and then round one that's twice as long. Otherwise it stops by the first
// vacancy.
spec fn Roster.numbers_to_skip(self) -> Int {
  lap = Int(@mask) + 1
  place = Int(u32.wrap(@next_number) & @mask)
  goal = if @is_crowded() { 0 } else { vacancy_from(@entries, 1) }
  (if place <= goal { goal - place } else { goal + lap - place })
    + if @is_crowded() { 2 * lap } else { 0 }
}

spec fn vacancy_from<Payload: Owned>(entries: [Entry<Payload>], start: Int) -> Int {
  opaque

  require start >= 0
  claim result >= start and (result >= entries.size or not entries[result].is_taken())
  claim result - start <= entries[min(start, entries.size)..].count(entry => entry.is_taken())
  decreases max(entries.size - start, 0)

  if start < entries.size and entries[start].is_taken() {
    vacancy_from(entries, start + 1)
  } else {
    start
  }
}

proof fn search_is_short<Payload: Owned>(roster: Roster<Payload>) {
  require roster.is_in_place()
  claim 7 <= roster.mask and roster.taken <= roster.mask
  claim vacancy_from(roster.entries, 1) <= roster.taken + 1
}

proof fn next_place(number: Int, mask: u32) {
  require is_mask(mask), 0 <= number < Int.max_value()

  spec place = u32.wrap(number) & mask
  claim u32.wrap(number + 1) & mask == if place == mask { 0 } else { place + 1 }
}

// The size is how many numbers have a waiting trigger.
pub proof fn size_is_exact<Payload: Owned>(roster: Roster<Payload>) {
  require roster.is_valid()
  claim roster.size
    == range_list(0, Int.max_value()).count(number => roster.numbered(number) is not none)

  count_by_place(roster, roster.entries.size)
  count_same(
    range_list(0, Int.max_value()),
    number => roster.waits_before(number, roster.entries.size),
    number => roster.numbered(number) is not none,
  )
}

spec fn Roster.waits_before(self, number: Int, place: Int) -> Bool {
  entry = @in_place_of(u32.wrap(number))
  entry.number == number and entry.is_waiting() and u32.wrap(number) & @mask < place
}

proof fn count_by_place<Payload: Owned>(roster: Roster<Payload>, end: Int) {
  require roster.is_in_place(), 0 <= end <= roster.entries.size

  spec numbers = range_list(0, Int.max_value())
  claim roster.entries[..end].count(entry => entry.is_waiting())
    == numbers.count(number => roster.waits_before(number, end))

  decreases end

  if end > 0 {
    count_by_place(roster, end - 1)
    last = roster.entries[end - 1]
    count_differs_at(
      numbers,
      if last.is_waiting() { last.number } else { 0 },
      number => roster.waits_before(number, end - 1),
      number => roster.waits_before(number, end),
    )
  }
}
