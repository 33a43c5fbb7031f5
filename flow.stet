// Gives sites as much as they need of the inspectors' time, when not everyone may go everywhere.
// This is a maximum flow, in exact numbers. site.stet explains shares.
//
// Every table here has a row for each inspector, and a column for each site.
import big { Integer }
import ./exact

// An inspector may only go where `allowed` says, and give no one site more than `limit`.
pub data Routes { allowed: List<List<Bool>>, limit: Integer? = none }

// What each inspector gives each site, the time that each has left, and what each site still needs.
pub data Flow { shares: List<List<Integer>>, spare: List<Integer>, lacking: List<Integer> }

// Where more time could come from. Some sites are the start, at step 0. An inspector who could give
// more to a site is at that site's step, and the other sites that they'd leave are at the next.
pub data Reach { sites: List<Int?>, inspectors: List<Int?> }

pub fn Flow.empty(supply: [Integer], demand: [Integer]) -> Flow {
  shares = List.filled(supply.size, List.filled(demand.size, Integer.from_int(0)))
  Flow { shares, spare: copy supply, lacking: copy demand }
}

pub fn Flow.send(edit self, who: Size, at: Size, amount: Integer) {
  @shares[who][at] = @shares[who][at].add(amount)
  @spare[who] = @spare[who].sub(amount)
  @lacking[at] = @lacking[at].sub(amount)
}

pub fn Flow.multiply(edit self, factor: Int) {
  for edit row in @shares {
    for edit share in row { share = share.mul_int(factor) }
  }

  for edit time in @spare { time = time.mul_int(factor) }
  for edit lack in @lacking { lack = lack.mul_int(factor) }
}

// Returns the fullest flow, and its bottleneck: the sites that still lack something, with all the
// inspectors and sites that they reach. None of those inspectors has time to spare.
pub fn fullest(routes: Routes, supply: [Integer], demand: [Integer]) -> (Flow, Reach) {
  var flow = Flow.empty(supply, demand)
  loop {
    reached = reach(routes, flow.shares, flow.lacking.map(lack => not lack.is_zero()))
    var helpers = List.filled_by(supply.size, who => Size(who))
    helpers.retain(who => reached.inspectors[who] is not none)
    if helpers.all(who => flow.spare[who].is_zero()) { return (flow, reached) }

    // The farthest go first, so that the time they free is passed on in the same round.
    helpers.sort_by(who => reached.inspectors[who] else panic("a helper was reached"))
    for who in reverse helpers { flow.pass_on(routes, reached, who) }
  }
}

// Uses an inspector's spare time at the sites that reached them. They give a site what it lacks, or
// else stand in for someone who's a step nearer to one that lacks something.
fn Flow.pass_on(edit self, routes: Routes, reached: Reach, who: Size) {
  step = reached.inspectors[who] else panic("a helper was reached")
  for at in 0..@lacking.size {
    if reached.sites[at] != step or not routes.allowed[who][at] { continue }
    if step == 0 {
      @give(routes, who, at)
    } else {
      for other in 0..@spare.size {
        if reached.inspectors[other] == step - 1 { @stand_in(routes, who, other, at) }
      }
    }
  }
}

fn Flow.give(edit self, routes: Routes, who: Size, at: Size) {
  if @spare[who].is_zero() or @lacking[at].is_zero() { return }
  @send(who, at, exact.lesser(@room(routes, who, at), @lacking[at]))
}

fn Flow.stand_in(edit self, routes: Routes, who: Size, other: Size, at: Size) {
  if @spare[who].is_zero() or @shares[other][at].is_zero() { return }
  amount = exact.lesser(@room(routes, who, at), @shares[other][at])
  @shares[other][at] = @shares[other][at].sub(amount)
  @spare[other] = @spare[other].add(amount)
  @shares[who][at] = @shares[who][at].add(amount)
  @spare[who] = @spare[who].sub(amount)
}

// The most that an inspector could add to their share of a site.
fn Flow.room(self, routes: Routes, who: Size, at: Size) -> Integer {
  limit = routes.limit else return @spare[who]
  exact.lesser(@spare[who], limit.sub(@shares[who][at]))
}

pub fn reach(routes: Routes, shares: [List<Integer>], starts: [Bool]) -> Reach {
  var sites: List<Int?> = starts.map(is_start => if is_start { 0 } else { none })
  var inspectors: List<Int?> = List.filled(shares.size, none)
  var step = 0
  while sites.has(step) {
    for at in 0..sites.size {
      if sites[at] != step { continue }
      for who in 0..inspectors.size {
        if inspectors[who] is none and routes.has_room(shares, who, at) { inspectors[who] = step }
      }
    }

    for who in 0..inspectors.size {
      if inspectors[who] != step { continue }
      for at in 0..sites.size {
        if sites[at] is none and not shares[who][at].is_zero() { sites[at] = step + 1 }
      }
    }

    step += 1
  }

  Reach { sites, inspectors }
}

fn Routes.has_room(self, shares: [List<Integer>], who: Size, at: Size) -> Bool {
  @allowed[who][at] and not (@limit is some(limit) and shares[who][at].compare(limit) >= 0)
}
