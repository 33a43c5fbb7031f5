// Each inspector's share of each site. site.stet explains `whole` and shares.
import big { Integer }
import ./grid { column_total, is_table, row_total }
import ./sharing { Sharing }

// `shares` has a row for each inspector, and a column for each site.
pub data Schedule { whole: Integer, shares: List<List<Integer>> }

// What each site gets from the whole team.
pub fn Schedule.site_shares(self, sites: Size) -> List<Integer> {
  claim result.size == sites
    and every at, share in result { share.value() == column_total(@shares, at) }

  List.filled_by(sites, at => @site_share(at))
}

fn Schedule.site_share(self, at: Size) -> Integer {
  claim result.value() == column_total(@shares, at)

  var total = Integer.from_int(0)
  for row in @shares { total = total.add(row[at]) }
  total
}

// No inspector and no site has more than a day's worth.
pub spec fn Schedule.fits_in_a_day(self, sites: Int) -> Bool {
  @whole.value() > 0
    and is_table(@shares, @shares.size, sites)
    and (every who in 0..@shares.size { row_total(@shares, who) <= @whole.value() })
    and every at in 0..sites { column_total(@shares, at) <= @whole.value() }
}

pub spec fn Schedule.sharing(self, sites: Int) -> Sharing {
  sharing.of(@shares, range_list(0, sites).map(_ => 0), @whole.value())
}
