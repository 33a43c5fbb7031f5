// Gives sites as much as they need of the inspectors' time, when not everyone may go everywhere.
// This is a maximum flow, in exact numbers, with no cap on any one share. It's proved, since the
// counts of extra staff and the audit rest on it. site.stet explains shares.
//
// Every table here has a row for each inspector, and a column for each site. An inspector may only
// go where `allowed` says.
import big { Integer }
import ./bottleneck { Bottleneck }
import ./exact
import ./grid { cell, column_total, entry, is_allowed, keeps_to, row_total }
import ./positions

// What each inspector gives each site, the time that each has left, and what each site still needs.
pub data UncappedFlow { shares: List<List<Integer>>, spare: List<Integer>, lacking: List<Integer> }

// Where more time could come from. Some sites are the start, at step 0. An inspector who could give
// more to a site is at that site's step, and the other sites that they'd leave are at the next.
data Distances { sites: List<Int?>, inspectors: List<Int?> }

fn UncappedFlow.empty(supply: [Integer], demand: [Integer]) -> UncappedFlow {
  shares = List.filled(supply.size, List.filled(demand.size, Integer.from_int(0)))
  UncappedFlow { shares, spare: copy supply, lacking: copy demand }
}

// Returns the fullest flow, and its bottleneck: the sites that still lack something, with all the
// inspectors and sites that they reach. None of those inspectors has time to spare.
pub fn fullest(
  allowed: [List<Bool>],
  supply: [Integer],
  demand: [Integer],
) -> (UncappedFlow, Bottleneck) {
  spec is_covered = supply.size == allowed.size
    and (every time in supply { time.value() >= 0 })
    and every need in demand { need.value() >= 0 }
  claim if is_covered { result.0.serves(allowed, supply, demand) }
  claim if is_covered { result.1.is_closed(allowed, result.0.shares, demand.size) }

  claim if is_covered {
    (every at in 0..demand.size { result.1.has_site(at) or entry(result.0.lacking, at) == 0 })
      and every who in 0..supply.size {
        not result.1.has_inspector(who) or entry(result.0.spare, who) == 0
      }
  }

  var flow = UncappedFlow.empty(supply, demand)
  loop {
    invariant if is_covered { flow.serves(allowed, supply, demand) }

    distances = distances_from(flow.lacking.map(lack => not lack.is_zero()), allowed, flow.shares)
    var helpers = positions.matching(supply.size, who => distances.inspectors[who] is not none)
    if helpers.all(who => flow.spare[who].is_zero()) { return (flow, distances.bottleneck()) }

    // The farthest go first, so that the time they free is passed on in the same round.
    helpers.sort_by(who => distances.inspectors[who] else panic("a helper was reached"))
    for who in reverse helpers { flow.pass_on(allowed, distances, who) }
  }
}

// Uses an inspector's spare time at the sites that reached them. They give a site what it lacks, or
// else stand in for someone who's a step nearer to one that lacks something.
fn UncappedFlow.pass_on(edit self, allowed: [List<Bool>], distances: Distances, who: Size) {
  claim @follows(old self, allowed)

  step = distances.inspectors[who] else panic("a helper was reached")
  for at in 0..@lacking.size {
    if distances.sites[at] != step or not allowed[who][at] { continue }
    if step == 0 {
      @give(allowed, who, at)
    } else {
      for other in 0..@spare.size {
        if distances.inspectors[other] == step - 1 { @stand_in(allowed, who, other, at) }
      }
    }
  }
}

fn UncappedFlow.give(edit self, allowed: [List<Bool>], who: Size, at: Size) {
  proved require is_allowed(allowed, who, at)
  claim @follows(old self, allowed)

  if @spare[who].is_zero() or @lacking[at].is_zero() { return }
  amount = copy exact.lesser(@spare[who], @lacking[at])
  @shares[who][at] = @shares[who][at].add(amount)
  @spare[who] = @spare[who].sub(amount)
  @lacking[at] = @lacking[at].sub(amount)
}

fn UncappedFlow.stand_in(edit self, allowed: [List<Bool>], who: Size, other: Size, at: Size) {
  proved require is_allowed(allowed, who, at) and who != other
  claim @follows(old self, allowed)

  if @spare[who].is_zero() or @shares[other][at].is_zero() { return }
  amount = copy exact.lesser(@spare[who], @shares[other][at])
  @shares[other][at] = @shares[other][at].sub(amount)
  @spare[other] = @spare[other].add(amount)
  @shares[who][at] = @shares[who][at].add(amount)
  @spare[who] = @spare[who].sub(amount)
}

// Returns the starting sites and all that they reach: everyone who may visit one of them, every
// site that those inspectors visit, and so on. It's a true bottleneck if none has time to spare.
pub fn bottleneck_around(
  starts: [Bool],
  allowed: [List<Bool>],
  shares: [List<Integer>],
) -> Bottleneck {
  claim result.sites.size == starts.size and result.inspectors.size == shares.size
  claim every at, is_start in starts {
    if is_start { result.has_site(at) }
  }

  claim if keeps_to(shares, allowed, starts.size) { result.is_closed(allowed, shares, starts.size) }

  distances_from(starts, allowed, shares).bottleneck()
}

fn Distances.bottleneck(self) -> Bottleneck {
  Bottleneck {
    sites: @sites.map(step => step is not none),
    inspectors: @inspectors.map(step => step is not none),
  }
}

// Finds all that the starting sites reach, each by the fewest steps.
fn distances_from(starts: [Bool], allowed: [List<Bool>], shares: [List<Integer>]) -> Distances {
  spec is_covered = keeps_to(shares, allowed, starts.size)
  claim result.sites.size == starts.size and result.inspectors.size == shares.size
  claim every at, is_start in starts {
    if is_start { result.sites[at] is not none }
  }

  claim if is_covered { result.bottleneck().is_closed(allowed, shares, starts.size) }

  var sites: List<Int?> = starts.map(is_start => if is_start { 0 } else { none })
  var inspectors: List<Int?> = List.filled(shares.size, none)
  var step = 0
  while sites.has(step) {
    // It's closed, apart from the sites at this step.
    invariant if is_covered {
      every who in 0..shares.size {
        every at in 0..sites.size {
          (inspectors[who] is not none
              or sites[at] is none
              or sites[at] == step
              or not is_allowed(allowed, who, at))
            and (inspectors[who] is none or sites[at] is not none or cell(shares, who, at) == 0)
        }
      }
    }

    inspectors = List.filled_by(inspectors.size, who => {
      is_new = inspectors[who] is none and may_visit_at(step, sites, allowed, who)
      if is_new { step } else { inspectors[who] }
    })

    sites = List.filled_by(sites.size, at => {
      is_new = sites[at] is none and is_visited_at(step, inspectors, shares, at)
      if is_new { step + 1 } else { sites[at] }
    })

    step += 1
  }

  Distances { sites, inspectors }
}

// Whether an inspector may visit one of the sites at this step.
fn may_visit_at(step: Int, sites: [Int?], allowed: [List<Bool>], who: Size) -> Bool {
  claim result == any at in 0..sites.size { sites[at] == step and is_allowed(allowed, who, at) }

  for at, found in sites {
    if found == step and allowed[who][at] { return true }
  }

  false
}

// Whether a site has a share from one of the inspectors at this step.
fn is_visited_at(step: Int, inspectors: [Int?], shares: [List<Integer>], at: Size) -> Bool {
  claim result
    == any who in 0..inspectors.size { inspectors[who] == step and cell(shares, who, at) != 0 }

  for who, found in inspectors {
    if found == step and not shares[who][at].is_zero() { return true }
  }

  false
}

// Nothing is negative, and nobody goes where they aren't allowed.
pub spec fn UncappedFlow.is_feasible(self, allowed: [List<Bool>]) -> Bool {
  @spare.size == allowed.size
    and keeps_to(@shares, allowed, @lacking.size)
    and (every who in 0..@spare.size { @spare[who].value() >= 0 })
    and every at in 0..@lacking.size { @lacking[at].value() >= 0 }
}

pub spec fn UncappedFlow.supply(self, who: Int) -> Int {
  row_total(@shares, who) + entry(@spare, who)
}

pub spec fn UncappedFlow.demand(self, at: Int) -> Int {
  column_total(@shares, at) + entry(@lacking, at)
}

pub spec fn UncappedFlow.serves(
  self,
  allowed: [List<Bool>],
  supply: [Integer],
  demand: [Integer],
) -> Bool {
  @is_feasible(allowed)
    and @spare.size == supply.size
    and @lacking.size == demand.size
    and (every who in 0..supply.size { @supply(who) == supply[who].value() })
    and every at in 0..demand.size { @demand(at) == demand[at].value() }
}

// A feasible flow stays feasible, and no time is made or lost.
spec fn UncappedFlow.follows(self, earlier: UncappedFlow, allowed: [List<Bool>]) -> Bool {
  @spare.size == earlier.spare.size
    and @lacking.size == earlier.lacking.size
    and if earlier.is_feasible(allowed) {
      @is_feasible(allowed)
        and (every who in 0..@spare.size { @supply(who) == earlier.supply(who) })
        and every at in 0..@lacking.size { @demand(at) == earlier.demand(at) }
    } else {
      true
    }
}
