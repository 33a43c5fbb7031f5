// Compares plans with a slow model, which follows the spec's words a step at a time.
import rounds { Amount, Plan, Rate, Site }
import ./helpers/generated { Sketches, sites_of }
import ./helpers/model_terms { is_curbed, maximum, minimum, stake, temptation, undeterrable }
import ./helpers/ratio { Ratio, total }

type AnySites = List<(Amount, Amount, Rate)> where it.size <= 5
type AnyLimitedSites = List<(Amount, Amount, Rate, Rate)> where it.size <= 5

// Each step raises the most tempted sites together, until they meet the next site, one of them is
// at its maximum, or the staff is used up.
fn model_chances(sites: [Site], inspectors: Int) -> List<Ratio> {
  var chances = sites.map(site => minimum(site))
  loop {
    spare = Ratio(inspectors).sub(total(chances))
    tempted = List.filled_by(sites.size, at => temptation(sites[at], chances[at]))
    var open = List.filled_by(sites.size, at => at)
    open.retain(at => chances[at] != maximum(sites[at]) and stake(sites[at]) != Ratio(0))
    if open.is_empty() or spare == Ratio(0) { return chances }

    open.sort_with((a, b) => tempted[b].is_below(tempted[a]))
    worst = tempted[open[0]]
    raised = open.filter(at => tempted[at] == worst)
    var drop = spare.div(total(raised.map(at => Ratio(1).div(stake(sites[at])))))
    for at in open {
      limit = if raised.has(at) { temptation(sites[at], maximum(sites[at])) } else { tempted[at] }
      drop = drop.lesser(worst.sub(limit))
    }

    for at in raised { chances[at] = chances[at].add(drop.div(stake(sites[at]))) }
  }
}

fn expect_like_model(sites: [Site], inspectors: Int) {
  if sites.first_where(site => maximum(site).is_below(minimum(site))) is some(no_room) {
    expect Plan(sites, inspectors) fails :minimum_above_maximum(name) and name == no_room.name
    return
  }

  minimums = total(sites.map(site => minimum(site)))
  plan = Plan(sites, inspectors) catch e {
    :too_few_inspectors(needed) = e else panic("the names differ")
    expect inspectors < needed and Ratio(needed - 1).is_below(minimums)
    expect not Ratio(needed).is_below(minimums)
    return
  }

  expect not Ratio(inspectors).is_below(minimums)
  expected = model_chances(sites, inspectors)
  expect plan.outlooks().map(outlook => Ratio.of(outlook.chance)) == expected

  var tempted = List.filled_by(sites.size, at => temptation(sites[at], expected[at]))
  expect plan.outlooks().map(outlook => Ratio.of(outlook.temptation)) == tempted
  tempted.sort_with((a, b) => a.is_below(b))
  expect plan.largest_temptation().map(largest => Ratio.of(largest)) == tempted.last()
}

test "plans agree with the model, for every size of staff" (sketches: Sketches) {
  for inspectors in 0..=sketches.size + 1 { expect_like_model(sites_of(sketches), inspectors) }
}

test "plans agree with the model, for amounts and periods of any size" (parts: AnySites) {
  sites = List.filled_by(parts.size, at => {
    Site { name: "{at}", gain: parts[at].0, penalty: parts[at].1, minimum: parts[at].2 }
  })

  for inspectors in 0..=sites.size { expect_like_model(sites, inspectors) }
}

test "plans agree with the model, for maximums of any size" (parts: AnyLimitedSites) {
  var sites = List.filled_by(parts.size, at => {
    (gain, penalty, least, most) = parts[at]
    Site { name: "{at}", gain, penalty, minimum: least, maximum: most }
  })

  expect_like_model(sites, sites.size)
  for edit site in sites {
    if maximum(site).is_below(minimum(site)) { swap(edit site.minimum, edit site.maximum) }
  }

  for inspectors in 0..=sites.size { expect_like_model(sites, inspectors) }
}

test "adding an inspector never raises any site's temptation" (sketches: Sketches) {
  sites = sites_of(sketches)
  for inspectors in 0..=sites.size {
    fewer = Plan(sites, inspectors) catch _ { continue }
    more = Plan(sites, inspectors + 1).outlooks()
    for at, outlook in fewer.outlooks() {
      expect more[at].temptation.compare(outlook.temptation) <= 0
    }
  }
}

test "everyone is deterred by just the staffs that are large enough" (sketches: Sketches) {
  sites = sites_of(sketches)
  (needed, tempted) = (rounds.staff_to_deter(sites), List<Text>()) catch :undeterrable(left) {
    expect not left.sites.is_empty()
    (left.needed, left.sites)
  }

  expect 0 <= needed <= sites.size and tempted == undeterrable(sites)
  for inspectors in 0..=sites.size {
    expect deters_everyone(sites, inspectors) == (tempted.is_empty() and inspectors >= needed)
    expect curbs_everyone(sites, inspectors) == (inspectors >= needed)
  }
}

fn curbs_everyone(sites: [Site], inspectors: Int) -> Bool {
  outlooks = Plan(sites, inspectors).outlooks() catch :too_few_inspectors(_) { return false }
  List.filled_by(sites.size, at => at).all(at => is_curbed(sites[at], outlooks[at]))
}

fn deters_everyone(sites: [Site], inspectors: Int) -> Bool {
  plan = Plan(sites, inspectors) catch :too_few_inspectors(_) { return false }
  plan.outlooks().all(outlook => outlook.temptation.sign() <= 0)
}

test "a day's visits keep the staff busy, and repeat no site or inspector" (sketches: Sketches) {
  sites = sites_of(sketches)
  for inspectors in 0..=sites.size + 1 {
    plan = Plan(sites, inspectors) catch :too_few_inspectors(_) { continue }
    visits = plan.draw()
    expect Set.of(visits.map(visit => visit.site)).size == visits.size
    expect Set.of(visits.map(visit => visit.inspector)).size == visits.size
    expect visits.all(visit => 0 <= visit.inspector < inspectors)
    expect visits.map(visit => visit.inspector).is_sorted()

    wanted = total(sites.filter(site => site.gain + site.penalty > 0).map(site => maximum(site)))
    expect visits.size <= inspectors
    expect visits.size == inspectors or wanted.is_below(Ratio(visits.size + 1))
  }
}

// Random days would miss a small favor, or one that only some chances get. So this repeats a day's
// order and start with each run of rolls for the roster, and the counts have to be exact.
test "whatever sites are drawn, each inspector gets each of them equally often" (
  sketches: Sketches,
) {
  sites = sites_of(sketches)
  for inspectors in 1..=4 {
    plan = Plan(sites, inspectors) catch :too_few_inspectors(_) { continue }
    (rolls_before, tries_before) = (Random.below.calls.size, Random.bytes.calls.size)
    visited = plan.draw().map(visit => visit.site)
    rolls = Random.below.calls[rolls_before..].map(call => call.result else panic("it returned"))
    tries = Random.bytes.calls[tries_before..].map(call => call.result else panic("it returned"))

    dice = List.filled_by(visited.size, at => inspectors - visited.size + at + 1)
    var runs = 1, turns = Map<(Int, Text), Int>()
    for sides in dice { runs *= sides }
    for run in 0..runs {
      for roll in rolls[..rolls.size - dice.size] { Random.below.answer_next(roll) }
      for bytes in tries { Random.bytes.answer_next(bytes) }
      var rest = run
      for sides in dice {
        Random.below.answer_next(rest % sides)
        rest /= sides
      }

      for visit in plan.draw() { turns.increment((visit.inspector, visit.site)) }
    }

    expect turns.size == inspectors * visited.size
    expect turns.all(((_, site), count) => visited.has(site) and count * inspectors == runs)
  }
}
