// The terms that both slow models use. They follow the spec's words, and share no code with the
// package.
import rounds { Outlook, Site }
import ./ratio { Ratio }

pub fn minimum(site: Site) -> Ratio { Ratio(site.minimum.visits, site.minimum.days) }

pub fn maximum(site: Site) -> Ratio { Ratio(site.maximum.visits, site.maximum.days) }

pub fn stake(site: Site) -> Ratio { Ratio(site.gain).add(Ratio(site.penalty)) }

pub fn temptation(site: Site, chance: Ratio) -> Ratio {
  Ratio(1).sub(chance).mul(Ratio(site.gain)).sub(chance.mul(Ratio(site.penalty)))
}

// The names of the sites that are still tempted at their maximums.
pub fn undeterrable(sites: [Site]) -> List<Text> {
  sites.filter(site => Ratio(0).is_below(temptation(site, maximum(site)))).map(site => site.name)
}

// The site is deterred, or has all the visits that its maximum allows.
pub fn is_curbed(site: Site, outlook: Outlook) -> Bool {
  outlook.temptation.sign() <= 0 or Ratio.of(outlook.chance) == maximum(site)
}
