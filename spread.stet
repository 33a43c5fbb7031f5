// Shares each site out among the inspectors who may visit it, as evenly as the bars allow.
//
// It finds the lowest cap on any one share that still serves every site. At that cap there's a
// bottleneck, and every way to serve the sites has the same shares across it. So it settles those,
// and does the same for what's unsettled on each side.
//
// Most bottlenecks are just the neediest site, split equally among all who may go there, and a run
// of those is settled at once. Any other divides the inspectors, so there are fewer such
// bottlenecks than inspectors.
import big { Integer }
import ./bottleneck { Bottleneck }
import ./capped_flow
import ./coverage { Coverage }
import ./exact
import ./positions { on_side }
import ./schedule { Schedule }

// Sites that still lack time, with the neediest first, and the inspectors who could give it. Each
// of the coverage's parts of a day is cut into `scale` here.
data Unsettled { needs: List<Need>, helpers: List<Helper>, scale: Integer }

// A route is an inspector and a site that they may visit. `routes` counts those to this site.
data Need { at: Size, lack: Integer, routes: Int }

data Helper { who: Size, spare: Integer }

// The cap on a share is `total / routes`, which just lets that total through so many routes.
data Cap { total: Integer, routes: Int }

// Each of these inspectors has the same share of each of these sites that they may visit.
data Block { inspectors: List<Size>, sites: List<Size>, share: Integer, scale: Integer }

// Makes the largest share as small as it can be, then the second largest, and so on. The team has
// to be able to give this coverage.
pub fn evenly(coverage: Coverage, allowed: [List<Bool>]) -> Schedule {
  lacks = List.filled_by(coverage.shares.size, at => (Size(at), coverage.shares[at]))
  helpers = List.filled_by(allowed.size, who => Helper { who, spare: coverage.whole })
  var pending: List<Unsettled> = [Unsettled.new(lacks, helpers, Integer.from_int(1), allowed)]
  var blocks = List<Block>()
  while pending.pop() is some(next) {
    var unsettled = next
    blocks.append(unsettled.settle_neediest(allowed))
    if unsettled.needs.is_empty() { continue }

    bottleneck = unsettled.tightest_bottleneck(allowed)
    blocks.push(unsettled.settle(bottleneck, allowed))
    for side in [false, true] { pending.push(unsettled.side_of(bottleneck, side, allowed)) }
  }

  schedule_of(blocks, coverage, allowed)
}

// `lacks` has each site's position and what it lacks. This leaves out the sites that lack nothing,
// and the inspectors who have nothing to spare, so it counts the routes afresh.
fn Unsettled.new(
  take lacks: List<(Size, Integer)>,
  take helpers: List<Helper>,
  scale: Integer,
  allowed: [List<Bool>],
) -> Unsettled {
  helpers.retain(helper => not helper.spare.is_zero())
  var needs = List<Need>()
  for (at, lack) in take lacks {
    if lack.is_zero() { continue }
    needs.push(Need { at, lack, routes: helpers.count(helper => allowed[helper.who][at]) })
  }

  needs.sort_with((a, b) => a.lack.mul_int(b.routes).compare(b.lack.mul_int(a.routes)) > 0)
  Unsettled { needs, helpers, scale }
}

// Splits as many of the neediest sites equally as it can, while the rest can still be served with
// no larger shares. It tries longer and longer runs until one is too long, and then shorter ones.
fn Unsettled.settle_neediest(edit self, allowed: [List<Bool>]) -> List<Block> {
  var blocks = List<Block>(), run = 1, is_growing = true
  while run > 0 and not @needs.is_empty() {
    var rest = copy self
    tried = rest.split_equally(min(run, @needs.size), allowed)
    cap = Cap { total: tried[tried.size - 1].share, routes: 1 }
    if rest.helpers.all(helper => helper.spare.sign() >= 0)
        and rest.bottleneck_under(cap, allowed) is none {
      self = rest
      blocks.append(tried)
    } else {
      is_growing = false
    }

    run = if is_growing { run * 2 } else { run / 2 }
  }

  blocks
}

// Gives the first sites equal shares from all who may go there, even if they can't spare the time.
fn Unsettled.split_equally(edit self, count: Size, allowed: [List<Bool>]) -> List<Block> {
  @refine_for(@needs[..count].map(need => Cap { total: need.lack, routes: need.routes }))
  inspectors = @helpers.map(helper => helper.who)
  var blocks = List<Block>()
  for need in @needs[..count] {
    share = exact.quotient(need.lack, Integer.from_int(need.routes))
    for edit helper in @helpers {
      if allowed[helper.who][need.at] { helper.spare = helper.spare.sub(share) }
    }

    blocks.push(Block { inspectors, sites: [need.at], share, scale: @scale })
  }

  @needs.remove_range(0, count)
  blocks
}

// Cuts the day finely enough that each of these caps is a whole number of parts.
fn Unsettled.refine_for(edit self, caps: [Cap]) {
  factor = exact.common_multiple(
    caps.map(cap => exact.missing_factor(cap.total.magnitude, u64(cap.routes)))
  )
  @scale = @scale.mul(factor)
  for edit need in @needs { need.lack = need.lack.mul(factor) }
  for edit helper in @helpers { helper.spare = helper.spare.mul(factor) }
}

// The bottleneck that takes the highest cap. Each cap that's too low shows a bottleneck that takes
// a higher one.
fn Unsettled.tightest_bottleneck(self, allowed: [List<Bool>]) -> Bottleneck {
  var bottleneck = Bottleneck.empty(@needs.size, @helpers.size)
  bottleneck.sites[0] = true  // The neediest site alone is the first guess.
  while @bottleneck_under(@cap_for(bottleneck, allowed), allowed) is some(tighter) {
    bottleneck = tighter
  }

  bottleneck
}

// Returns a bottleneck that takes a higher cap than this, or none if the cap serves every site.
fn Unsettled.bottleneck_under(self, cap: Cap, allowed: [List<Bool>]) -> Bottleneck? {
  still_allowed = @helpers.map(helper => @needs.map(need => allowed[helper.who][need.at]))

  // Multiplying the rest by `routes` saves dividing `total` by it.
  capped_flow.worst_bottleneck(
    still_allowed,
    cap.total,
    @helpers.map(helper => helper.spare.mul_int(cap.routes)),
    @needs.map(need => need.lack.mul_int(cap.routes)),
  )
}

// The lowest cap that lets enough across the bottleneck.
fn Unsettled.cap_for(self, bottleneck: Bottleneck, allowed: [List<Bool>]) -> Cap {
  (outside, inside) = (@inspectors_on(bottleneck, false), @sites_on(bottleneck, true))
  routes = outside.sum(who => inside.count(at => allowed[who][at]))
  if routes == 0 { panic("the team can give this coverage") }

  var total = Integer.from_int(0)
  for member, need in @needs {
    if bottleneck.sites[member] { total = total.add(need.lack) }
  }

  for member, helper in @helpers {
    if bottleneck.inspectors[member] { total = total.sub(helper.spare) }
  }

  Cap { total, routes }
}

fn Unsettled.inspectors_on(self, bottleneck: Bottleneck, side: Bool) -> List<Size> {
  on_side(@helpers.map(helper => helper.who), bottleneck.inspectors, side)
}

fn Unsettled.sites_on(self, bottleneck: Bottleneck, side: Bool) -> List<Size> {
  on_side(@needs.map(need => need.at), bottleneck.sites, side)
}

// Shares that cross to the bottleneck's sites are all at the cap, and its own inspectors have
// nothing left for any other site.
fn Unsettled.settle(edit self, bottleneck: Bottleneck, allowed: [List<Bool>]) -> Block {
  // Refining changes the size of a part, so the cap has to be worked out again in the new ones.
  @refine_for([@cap_for(bottleneck, allowed)])
  cap = @cap_for(bottleneck, allowed)
  share = exact.quotient(cap.total, Integer.from_int(cap.routes))
  (outside, inside) = (@inspectors_on(bottleneck, false), @sites_on(bottleneck, true))
  for member, edit need in @needs {
    if bottleneck.sites[member] {
      need.lack = need.lack.sub(share.mul_int(outside.count(who => allowed[who][need.at])))
    }
  }

  for member, edit helper in @helpers {
    if not bottleneck.inspectors[member] {
      helper.spare = helper.spare.sub(share.mul_int(inside.count(at => allowed[helper.who][at])))
    }
  }

  Block { inspectors: outside, sites: inside, share, scale: @scale }
}

fn Unsettled.side_of(self, bottleneck: Bottleneck, side: Bool, allowed: [List<Bool>]) -> Unsettled {
  members = positions.matching(@needs.size, member => bottleneck.sites[member] == side)
  Unsettled.new(
    members.map(member => (@needs[member].at, @needs[member].lack)),
    on_side(@helpers, bottleneck.inspectors, side),
    @scale,
    allowed,
  )
}

// Cuts the day finely enough for every block, and fills in their shares.
fn schedule_of(blocks: [Block], coverage: Coverage, allowed: [List<Bool>]) -> Schedule {
  var scale = Integer.from_int(1)
  for block in blocks {
    scale = scale.mul(exact.factors_to_match(scale, block.scale).0)
  }

  var shares = List.filled(allowed.size, List.filled(coverage.shares.size, Integer.from_int(0)))
  for block in blocks {
    share = block.share.mul(exact.quotient(scale, block.scale))
    for who in block.inspectors {
      for at in block.sites {
        if allowed[who][at] { shares[who][at] = share }
      }
    }
  }

  Schedule { whole: coverage.whole.mul(scale), shares }
}
