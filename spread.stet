// Shares each site out among the inspectors who may visit it, as evenly as the bars allow.
//
// It finds the lowest limit on any one share that still serves every site. At that limit there's a
// bottleneck, and every way to serve the sites has the same shares across it. So it settles those,
// and finds the lowest limit for the rest. Each round cuts some connected sites and inspectors in
// two, so there are fewer rounds than sites and inspectors.
import big { Integer }
import ./coverage { Coverage }
import ./flow { Flow, Routes }
import ./schedule { Schedule }

// `settled` has the shares that are decided, and `is_open` says which are still to be.
data Progress { whole: Integer, settled: Flow, is_open: List<List<Bool>> }

// Sites that need more than some inspectors have to spare. The rest has to come from other
// inspectors, by the open shares that cross to those sites.
data Cut { sites: List<Bool>, inspectors: List<Bool> }

// The limit on a share is `need / routes`.
data Limit { need: Integer, routes: Int }

// Makes the largest share as small as it can be, then the second largest, and so on. The team has
// to be able to give this coverage.
pub fn evenly(coverage: Coverage, allowed: [List<Bool>]) -> Schedule {
  supply = List.filled(allowed.size, coverage.whole)
  var progress = Progress {
    whole: coverage.whole,
    settled: Flow.empty(supply, coverage.shares),
    is_open: copy allowed,
  }

  while progress.neediest_site() is some(first) {
    var cut = copy first
    while progress.tighter_cut(cut) is some(tighter) { cut = tighter }
    progress.settle(cut)
  }

  Schedule { whole: progress.whole, shares: progress.settled.shares }
}

// The site that takes the highest limit on its own, or none if every site is served. It's often the
// bottleneck, so starting there saves most of the search.
fn Progress.neediest_site(self) -> Cut? {
  lacking = @settled.lacking
  routes = List.filled_by(lacking.size, at => @is_open.count(row => row[at]))
  var neediest = try lacking.find_where(lack => not lack.is_zero())
  for at, lack in lacking {
    if lack.mul_int(routes[neediest]).compare(lacking[neediest].mul_int(routes[at])) > 0 {
      neediest = at
    }
  }

  Cut {
    sites: List.filled_by(lacking.size, at => at == neediest),
    inspectors: List.filled(@is_open.size, false),
  }
}

// Returns a cut that takes a higher limit, or none if this one's limit serves every site.
fn Progress.tighter_cut(self, cut: Cut) -> Cut? {
  Limit { need, routes } = @limit_for(cut)

  // Multiplying the rest by `routes` saves dividing `need` by it.
  (_, bottleneck) = flow.fullest(
    Routes { allowed: @is_open, limit: need },
    @settled.spare.map(time => time.mul_int(routes)),
    @settled.lacking.map(lack => lack.mul_int(routes)),
  )

  if bottleneck.sites.all(step => step is none) { return none }
  Cut {
    sites: bottleneck.sites.map(step => step is not none),
    inspectors: bottleneck.inspectors.map(step => step is not none),
  }
}

// The lowest limit that lets enough across the cut.
fn Progress.limit_for(self, cut: Cut) -> Limit {
  var need = Integer.from_int(0), routes = 0
  for at, lack in @settled.lacking {
    if not cut.sites[at] { continue }
    need = need.add(lack)
    for who, row in @is_open {
      if row[at] and not cut.inspectors[who] { routes += 1 }
    }
  }

  for who, time in @settled.spare {
    if cut.inspectors[who] { need = need.sub(time) }
  }

  if routes == 0 { panic("the team can give this coverage") }
  Limit { need, routes }
}

// Shares that cross to the cut's sites are all at the limit, and the cut's inspectors have nothing
// left for any other site.
fn Progress.settle(edit self, cut: Cut) {
  Limit { need, routes } = @limit_for(cut)
  @whole = @whole.mul_int(routes)
  @settled.multiply(routes)
  for who, edit row in @is_open {
    for at, edit is_open in row {
      if not is_open or cut.sites[at] == cut.inspectors[who] { continue }
      if cut.sites[at] { @settled.send(who, at, need) }
      is_open = false
    }
  }
}
