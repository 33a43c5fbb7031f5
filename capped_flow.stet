// Finds the sites that can't be served if no inspector may give any one site more than a cap.
//
// This is a maximum flow, as in uncapped_flow.stet, but it's made to be quick and is only tested.
// Spreading a team's time takes hundreds of these, and most shares in each are nothing or the whole
// cap. So it counts time in caps, and only needs long arithmetic for what's left over.
import big { Integer }
import ./bottleneck { Bottleneck }

// So many times the cap, and a rest that's less than it.
data Time { caps: Int, rest: Integer }

// What each inspector gives each site, the time that each has left, and what each site still needs.
data CappedFlow { cap: Integer, shares: List<List<Time>>, spare: List<Time>, lacking: List<Time> }

// Some sites that want more time, and the inspectors who could give more to them. The first step's
// sites lack something, and a later one's have shares from the inspectors of the step before.
data Step { sites: List<Size>, inspectors: List<Size> }

// Returns the bottleneck that falls shortest, or none if every site can be served. An inspector who
// may visit its sites is only outside it if their shares of those are all at the cap. `allowed` has
// a row for each inspector, and a column for each site.
pub fn worst_bottleneck(
  allowed: [List<Bool>],
  cap: Integer,
  supply: [Integer],
  demand: [Integer],
) -> Bottleneck? {
  require cap.sign() > 0

  var flow = CappedFlow {
    cap,
    shares: List.filled(supply.size, List.filled(demand.size, Time.new(0))),
    spare: supply.map(time => Time.of(time, cap, demand.size)),
    lacking: demand.map(need => Time.of(need, cap, supply.size)),
  }

  loop {
    (steps, reached) = flow.steps_from_lack(allowed)
    if steps.is_empty() { return none }
    if steps.all(step => step.inspectors.all(who => flow.spare[who].is_zero())) { return reached }

    // The farthest go first, so that the time they free is passed on in the same round.
    for number, step in reverse steps {
      for who in step.inspectors {
        for at in step.sites {
          if flow.spare[who].is_zero() { break }
          if not allowed[who][at] { continue }
          if number == 0 {
            flow.give(who, at)
          } else {
            flow.stand_in(who, steps[number - 1].inspectors, at)
          }
        }
      }
    }
  }
}

// Returns the steps from the sites that lack something, and all of their members together.
fn CappedFlow.steps_from_lack(self, allowed: [List<Bool>]) -> (List<Step>, Bottleneck) {
  var reached = Bottleneck.empty(@lacking.size, @spare.size)
  var steps = List<Step>(), sites = take_in(edit reached.sites, at => not @lacking[at].is_zero())
  while not sites.is_empty() {
    inspectors = take_in(
      edit reached.inspectors,
      who => sites.any(at => allowed[who][at] and @shares[who][at].caps == 0),
    )
    next = take_in(edit reached.sites, at => inspectors.any(who => not @shares[who][at].is_zero()))
    steps.push(Step { sites, inspectors })
    sites = next
  }

  (steps, reached)
}

// Marks those that are reached for the first time, and returns their positions.
fn take_in(edit is_in: List<Bool>, is_reached: fn(Size) -> Bool) -> List<Size> {
  var added = List<Size>()
  for member, edit mark in is_in {
    if mark or not is_reached(member) { continue }
    mark = true
    added.push(member)
  }

  added
}

fn CappedFlow.give(edit self, who: Size, at: Size) {
  amount = @send(who, at, @lacking[at])
  @lacking[at].sub(amount, @cap)
}

// Takes over the others' shares of a site, which frees their time.
fn CappedFlow.stand_in(edit self, who: Size, others: [Size], at: Size) {
  for other in others {
    if @shares[other][at].is_zero() { continue }
    amount = @send(who, at, @shares[other][at])
    if amount.is_zero() { return }
    @shares[other][at].sub(amount, @cap)
    @spare[other].add(amount, @cap)
  }
}

// Adds as much of what's wanted to a share as the inspector and the cap allow, and returns that.
fn CappedFlow.send(edit self, who: Size, at: Size, wanted: Time) -> Time {
  var under_cap = Time.new(1)
  under_cap.sub(@shares[who][at], @cap)
  amount = copy lesser(lesser(under_cap, wanted), @spare[who])
  @shares[who][at].add(amount, @cap)
  @spare[who].sub(amount, @cap)
  amount
}

fn Time.new(caps: Int) -> Time { Time { caps, rest: Integer.from_int(0) } }

// No flow can use up an amount that's more than `routes` caps, so it doesn't matter how much more
// it is. The true count might not fit in an Int.
fn Time.of(amount: Integer, cap: Integer, routes: Size) -> Time {
  if amount.compare(cap.mul_int(routes)) > 0 { return Time.new(routes + 1) }
  division = amount.div_rem_floor(cap) else panic("the cap is positive")
  caps = division.quotient.to_int() else panic("it's at most the number of routes")
  Time { caps, rest: division.remainder }
}

fn Time.is_zero(self) -> Bool { @caps == 0 and @rest.is_zero() }

fn lesser(a: Time, b: Time) -> read Time {
  is_first = if a.caps == b.caps { a.rest.compare(b.rest) <= 0 } else { a.caps < b.caps }
  if is_first { a } else { b }
}

fn Time.add(edit self, other: Time, cap: Integer) {
  @caps += other.caps
  if other.rest.is_zero() { return }
  @rest = @rest.add(other.rest)
  if @rest.compare(cap) >= 0 { (@caps, @rest) = (@caps + 1, @rest.sub(cap)) }
}

fn Time.sub(edit self, other: Time, cap: Integer) {
  @caps -= other.caps
  if other.rest.is_zero() { return }
  @rest = @rest.sub(other.rest)
  if @rest.sign() < 0 { (@caps, @rest) = (@caps - 1, @rest.add(cap)) }
}
