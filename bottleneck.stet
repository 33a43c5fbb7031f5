// Where a team runs short of time. Both kinds of flow find one of these, and so does the audit.
import big { Integer }
import ./grid { cell, is_allowed }

// Some sites that want more time, and the inspectors who could give them more but spend all of
// theirs on those sites already. There's a flag for each site and each inspector, which says
// whether they're inside.
pub data Bottleneck { sites: List<Bool>, inspectors: List<Bool> }

pub fn Bottleneck.empty(sites: Size, inspectors: Size) -> Bottleneck {
  Bottleneck { sites: List.filled(sites, false), inspectors: List.filled(inspectors, false) }
}

pub spec fn Bottleneck.has_site(self, at: Int) -> Bool { 0 <= at < @sites.size and @sites[at] }

pub spec fn Bottleneck.has_inspector(self, who: Int) -> Bool {
  0 <= who < @inspectors.size and @inspectors[who]
}

// It has everyone who may visit one of its sites, and every site that one of its inspectors visits.
pub spec fn Bottleneck.is_closed(
  self,
  allowed: [List<Bool>],
  shares: [List<Integer>],
  sites: Int,
) -> Bool {
  @sites.size == sites and every who in 0..allowed.size {
    every at in 0..sites {
      if @has_inspector(who) {
        @has_site(at) or cell(shares, who, at) == 0
      } else {
        not (@has_site(at) and is_allowed(allowed, who, at))
      }
    }
  }
}
