// The benchmarks' teams, each of which has one pattern of bars.
import random
import rounds { Inspector, Site }

pub type Bars =
  | no_bars
  | one_each        // Each inspector is barred from a different site.
  | every_fiftieth  // Each is barred from every fiftieth site, counting from that one.
  | few             // One pair in fifty is barred, at random.
  | tenth           // One pair in ten is.
  | half            // One pair in two is.
  | most            // Nine pairs in ten are, but nobody is barred from their nearest sites.
  | uneven          // The same, but with odds that rise from one inspector to the next.
  | ranks           // Each is barred from the sites that are nearest to earlier inspectors.
  | staircase       // Each is barred from six more of the first sites than the one before.
  | neighbors       // Each may only visit their nearest sites, and those of three on either side.
  | windows         // Each may only visit a run of 25 sites, which overlaps the next.
  | districts       // Teams of five each have their own sites.

// The inspectors' names count up from the first site's, which is a number.
pub fn Bars.team(self, size: Size, sites: [Site], edit rng: random.Rng) -> List<Inspector> {
  first = sites[0].name.to_int() else panic("the sites are numbered")
  List.filled_by(size, who => {
    var barred_from = List<Text>()
    for at, site in sites {
      if @is_barred(who, at, size, sites.size, edit rng) { barred_from.push(site.name) }
    }

    Inspector { name: "{first + who}", barred_from }
  })
}

fn Bars.is_barred(self, who: Int, at: Int, size: Int, sites: Int, edit rng: random.Rng) -> Bool {
  // The sites are dealt to the inspectors in equal runs.
  nearest = at * size / sites
  match self {
    :no_bars => false
    :one_each => at == who
    :every_fiftieth => (at - who) % 50 == 0
    :few => rng.below(50) == 0
    :tenth => rng.below(10) == 0
    :half => rng.below(2) == 0
    :most => who != nearest and rng.below(10) > 0
    :uneven => who != nearest and rng.below(size) <= who
    :ranks => who > nearest
    :staircase => at < who * 6
    :neighbors => (who - nearest).abs() > 3
    :windows => (at - who * 7).abs() > 12
    :districts => who / 5 != nearest / 5
  }
}
