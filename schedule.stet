// Each inspector's share of each site. site.stet explains `whole` and shares.
import big { Integer }

// `shares` has a row for each inspector, and a column for each site.
pub data Schedule { whole: Integer, shares: List<List<Integer>> }

// What each site gets from the whole team.
pub fn Schedule.site_shares(self, sites: Size) -> List<Integer> {
  List.filled_by(sites, at => @site_share(at))
}

fn Schedule.site_share(self, at: Size) -> Integer {
  var total = Integer.from_int(0)
  for row in @shares { total = total.add(row[at]) }
  total
}
