// The engine's steps for registering a plain trigger.

part of thresholds

// Registers a trigger on a single counter, which needs no pool.
inline fn Engine.watch_one(
  edit self,
  keys: [K],
  threshold: Int,
  take payload: Payload,
) -> Registration<Payload> {
  proved require @is_sound() and @is_at_rest() and keys.size == 1
  claim terminates
  claim never panics except [narrow, tally]
  claim @is_sound()
    and @is_at_rest()
    and @has_registered(old self, keys, threshold, payload, result)

  at = @position_of(keys[0])
  prove (old self).totals().sum(keys) == @counters.value_at(at) by {
    unfold (old self).totals().sum(keys) 2
  }

  if @counters.value(at) >= threshold { return :fired(payload) }

  spec before = self
  proof look_at(self, :counter(at))
  proof look_at_histories(self, :counter(at))
  var line = @counters.line(at)
  number = @roster.add(edit line, :counter(at), threshold, payload)
  proof first_is_lowest(@roster, :counter(at))
  @counters.set_line(at, line, @roster.lowest(line))
  @watched = proof_only(@watched.with_entry(number, Watched { keys, positions: [at] }))
  @ledger =
    proof_only(@ledger.with_trigger(number, 1, threshold, threshold - @counters.value_at(at)))
  proof growth_keeps_armed(@pools, before.counters, @counters)
  proof newcomer_keeps_sound(before, self, :counter(at), number)
  :waiting(TriggerId { number })
}

// Registers a trigger in a pool.
inline fn Engine.watch_several(
  edit self,
  keys: [K],
  threshold: Int,
  take payload: Payload,
) -> Registration<Payload> {
  proved require @is_sound() and @is_at_rest()
  claim terminates
  claim never panics except [narrow, tally]
  claim @is_sound()
    and @is_at_rest()
    and @has_registered(old self, keys, threshold, payload, result)

  watches = @watches_of(keys)
  spec positions = positions_of(watches)
  spec before = self
  proof have_own_positions(@counters)
  proof sum_by_position(@totals(), keys, positions)
  proof same_sum((old self).totals(), @totals(), keys)
  pool = @pools.admit(edit @counters, watches, threshold) else return :fired(payload)

  proof look_at(before, :pool(pool))
  var line = @pools.at(pool).line
  number = @roster.add(edit line, :pool(pool), threshold, payload)
  spec watched = Watched { keys, positions, pool }
  @finish_joining(pool, line, number, proof_only(watched), proof_only(before))
  :waiting(TriggerId { number })
}
