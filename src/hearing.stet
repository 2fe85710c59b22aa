// What one seat hears, and what the wall changes about that.

import ./arrivals { Arrival, Echo, db_between, is_distinct, ms_between }
import ./balance { Balance, is_the_right_balance }
import ./resolution { Rate }

// What to count as an echo, and as early sound.
pub data Criteria {
  // An echo has to be stronger than this, against the first arrival. At -20, its peak has to be
  // more than a tenth as high.
  echo_strength_db: F64,
  // An echo has to come more than this long after the first arrival.
  echo_separation_ms: F64,
  // Sound is late from this long after the first arrival. It's usually 50 for speech, and 80 for
  // music.
  early_ms: F64,
}

pub fn Criteria.is_valid(self) -> Bool {
  @echo_strength_db.is_finite()
    and @echo_separation_ms.is_finite()
    and @echo_separation_ms >= 0.0
    and is_early_time(@early_ms)
}

pub fn is_early_time(ms: F64) -> Bool { ms.is_finite() and ms > 0.0 }

// What one seat has heard in one theater.
pub data Hearing {
  // This is none if no sound has reached the seat yet.
  first_arrival: Arrival?,
  // In order of time.
  echoes: List<Echo>,
  // This is none until the early time is over. Only the late sound so far is in it.
  balance: Balance?,
}

// Says that the first arrival is the earliest distinct peak in the samples, and that the echoes are
// exactly the later ones that exceed both limits, each with its true delay and strength.
spec fn lists_the_right_echoes(
  hearing: Hearing,
  samples: [F32],
  rate: Int,
  reach: Int,
  criteria: Criteria,
) -> Bool {
  first = hearing.first_arrival
    else return hearing.echoes.is_empty()
      and every tick in 0..samples.size { not is_distinct(samples, tick, reach) }

  is_distinct(samples, first.tick, reach)
    and first.peak == F64(samples[first.tick].abs())
    and (every tick in 0..first.tick { not is_distinct(samples, tick, reach) })
    and (every echo in hearing.echoes {
      is_distinct(samples, echo.tick, reach)
        and echo.delay_ms == ms_between(first.tick, echo.tick, rate)
        and echo.strength_db == db_between(first.peak, F64(samples[echo.tick].abs()))
        and echo.delay_ms > criteria.echo_separation_ms
        and echo.strength_db > criteria.echo_strength_db
    })
    and (every tick in first.tick + 1..samples.size {
      if is_distinct(samples, tick, reach)
          and ms_between(first.tick, tick, rate) > criteria.echo_separation_ms
          and db_between(first.peak, F64(samples[tick].abs())) > criteria.echo_strength_db {
        any echo in hearing.echoes { echo.tick == tick }
      }
    })
}

// Says that the echoes are in order of time, and that each is out of reach of the sound before it.
// So none is listed twice, and no clap's second swing is taken for an echo.
spec fn lists_each_sound_once(hearing: Hearing, reach: Int) -> Bool {
  first = hearing.first_arrival else return hearing.echoes.is_empty()
  echoes = hearing.echoes
  (every echo in echoes { first.tick + reach < echo.tick })
    and every i in 1..echoes.size { echoes[i - 1].tick + reach < echoes[i].tick }
}

// Says that the balance is counted from the first arrival, and that there's none without one.
spec fn has_the_right_balance(hearing: Hearing, samples: [F32], rate: Int, early_ms: F64) -> Bool {
  first = hearing.first_arrival else return hearing.balance is none
  is_the_right_balance(hearing.balance, samples, first.tick, rate, early_ms)
}

// Says the same of a balance by itself, by finding the first arrival in the samples.
pub spec fn is_the_balance_of(
  answer: Balance?,
  samples: [F32],
  rate: Int,
  reach: Int,
  early_ms: F64,
) -> Bool {
  (answer is none and every tick in 0..samples.size { not is_distinct(samples, tick, reach) })
    or any first in 0..samples.size {
      is_distinct(samples, first, reach)
        and (every tick in 0..first { not is_distinct(samples, tick, reach) })
        and is_the_right_balance(answer, samples, first, rate, early_ms)
    }
}

pub spec fn is_what_was_heard(
  hearing: Hearing,
  samples: [F32],
  rate: Int,
  reach: Int,
  criteria: Criteria,
) -> Bool {
  lists_the_right_echoes(hearing, samples, rate, reach, criteria)
    and lists_each_sound_once(hearing, reach)
    and has_the_right_balance(hearing, samples, rate, criteria.early_ms)
}

// `rate` is in ticks per second, and `reach` is how many ticks apart two sounds must be to be told
// apart.
pub fn Hearing.new(samples: [F32], rate: Rate, reach: Size, criteria: Criteria) -> Hearing {
  proved require criteria.is_valid()
  claim is_what_was_heard(result, samples, rate, reach, criteria)

  distinct = arrivals.distinct_arrivals(samples, reach)
  first = distinct.first() else return Hearing { first_arrival: none, echoes: [], balance: none }
  Hearing {
    first_arrival: first,
    echoes: arrivals.echoes(distinct, rate, criteria.echo_strength_db, criteria.echo_separation_ms),
    balance: balance.balance(samples, first.tick, rate, criteria.early_ms),
  }
}

// Returns just the balance that a hearing would have.
pub fn balance_of(samples: [F32], rate: Rate, reach: Size, early_ms: F64) -> Balance? {
  proved require is_early_time(early_ms)
  claim is_the_balance_of(result, samples, rate, reach, early_ms)

  balance.balance(samples, try arrivals.first_distinct_tick(samples, reach), rate, early_ms)
}

// What one seat has heard in each theater.
pub data Comparison {
  without_wall: Hearing,
  with_wall: Hearing,
  // This is none unless both have a balance.
  change: Change?,
}

// Each theater's balance, which is a comparison without its arrivals.
pub data Balances {
  // Each is none until the early time is over.
  without_wall: Balance?,
  with_wall: Balance?,
  // This is none unless both have a balance.
  change: Change?,
}

// What the wall adds. Each is negative if the wall takes away.
pub data Change {
  // To the energy of all the sound, early and late.
  loudness_db: F64,
  clarity_db: F64,
}

// Says that the change is from the balance without the wall to the one with it.
pub spec fn is_the_change(answer: Change?, without_wall: Balance?, with_wall: Balance?) -> Bool {
  bare = without_wall else return answer is none
  walled = with_wall else return answer is none
  change = answer else return false
  gained = (walled.early_energy + walled.late_energy) / (bare.early_energy + bare.late_energy)
  identical(change.loudness_db, 10.0 * gained.log10())
    and if walled.clarity_db == bare.clarity_db {
      change.clarity_db == 0.0
    } else {
      identical(change.clarity_db, walled.clarity_db - bare.clarity_db)
    }
}

pub fn Comparison.new(take without_wall: Hearing, take with_wall: Hearing) -> Comparison {
  claim identical(result.without_wall, without_wall) and identical(result.with_wall, with_wall)
  claim is_the_change(result.change, without_wall.balance, with_wall.balance)

  change = change_between(without_wall.balance, with_wall.balance)
  Comparison { without_wall, with_wall, change }
}

pub fn Balances.new(without_wall: Balance?, with_wall: Balance?) -> Balances {
  claim identical(result.without_wall, without_wall) and identical(result.with_wall, with_wall)
  claim is_the_change(result.change, without_wall, with_wall)

  Balances { without_wall, with_wall, change: change_between(without_wall, with_wall) }
}

fn change_between(without_wall: Balance?, with_wall: Balance?) -> Change? {
  (before, after) = (try without_wall, try with_wall)
  ratio = (after.early_energy + after.late_energy) / (before.early_energy + before.late_energy)

  // If neither has any late sound, both clarities are infinite, and their difference would be NaN.
  is_as_clear = after.clarity_db == before.clarity_db
  Change {
    loudness_db: 10.0 * ratio.log10(),
    clarity_db: if is_as_clear { 0.0 } else { after.clarity_db - before.clarity_db },
  }
}
