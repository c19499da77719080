// Shares out the minutes of one stretch among its topics.

// No meeting is longer than a day.
pub type Minutes = Int where 1 <= it <= 1_440, "Enter from 1 to 1,440 minutes."

pub data Need { minimum: Minutes, ideal: Minutes }
  where minimum <= ideal, "The ideal can't be less than the minimum."

// Returns the minutes of the topics that fit, which are the first ones. The rest drop off.
pub fn share_out(needs: [Need], available: Size) -> List<Int> {
  claim result.size <= needs.size
  claim every i in 0..result.size { needs[i].minimum <= result[i] <= needs[i].ideal }
  claim result.sum() <= available

  // A topic stays just if its minimum fits after those of the topics ahead of it.
  claim every i in 0..needs.size {
    (i < result.size) == (needs[..i + 1].sum(need => need.minimum) <= available)
  }

  // No minute is left free while a topic that fits could use it.
  claim if result.sum() < available {
    every i in 0..result.size { result[i] == needs[i].ideal }
  }

  // A topic that wants more has as many spare minutes as any later one, and at most one fewer than
  // any earlier one.
  claim every i in 0..result.size {
    every j in 0..result.size {
      if result[i] < needs[i].ideal {
        result[j] - needs[j].minimum <= result[i] - needs[i].minimum + (if j < i { 1 } else { 0 })
      }
    }
  }

  var granted = grant_minimums(needs, available)
  var spare = available - granted.sum()
  loop {
    invariant spare >= 0 and granted.sum() + spare == available
    invariant every i in 0..granted.size { needs[i].minimum <= granted[i] <= needs[i].ideal }

    // Between rounds, nobody has had more spare minutes than a topic that still wants some.
    invariant every i in 0..granted.size {
      every j in 0..granted.size {
        granted[i] == needs[i].ideal
          or granted[j] - needs[j].minimum <= granted[i] - needs[i].minimum
      }
    }

    dealt = deal_round(edit granted, needs, spare)
    spare -= dealt
    if spare == 0 or dealt == 0 { return granted }
  }
}

fn grant_minimums(needs: [Need], available: Size) -> List<Int> {
  claim result.size <= needs.size and result.sum() <= available
  claim every i in 0..result.size { result[i] == needs[i].minimum }
  claim every i in 0..needs.size {
    (i < result.size) == (needs[..i + 1].sum(need => need.minimum) <= available)
  }

  var granted = List<Int>(), used = 0
  for at, need in needs {
    invariant used == granted.sum() and used == needs[..at].sum(it => it.minimum)

    if need.minimum > available - used { break }
    granted.push(need.minimum)
    used += need.minimum
  }

  granted
}

// Gives one minute to each topic that's short of its ideal, from the top, until the spare ones run
// out. Returns how many it gave.
fn deal_round(edit granted: List<Int>, needs: [Need], spare: Int) -> Int {
  require granted.size <= needs.size and spare >= 0
  spec had = old granted
  claim granted.size == had.size and 0 <= result <= spare and granted.sum() == had.sum() + result
  claim any reached in 0..=had.size {
    (reached == had.size or result == spare) and every i in 0..had.size {
      granted[i] == had[i] + (if i < reached and had[i] < needs[i].ideal { 1 } else { 0 })
    }
  }

  claim if result == 0 { granted == had }

  var dealt = 0
  for at in 0..granted.size {
    invariant granted.sum() == had.sum() + dealt and 0 <= dealt <= spare
    invariant if dealt == 0 { granted == had }
    invariant every i in 0..had.size {
      granted[i] == had[i] + (if i < at and had[i] < needs[i].ideal { 1 } else { 0 })
    }

    if dealt == spare { break }
    if granted[at] < needs[at].ideal {
      granted[at] += 1
      dealt += 1
    }
  }

  dealt
}
