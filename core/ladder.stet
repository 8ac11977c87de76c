// Keeps some of the numbers below a limit in an order of the caller's choosing (a skip list).
// Unlike a Lineup, it finds an item's neighbors without a search, so items needn't compare exactly.

import random

// A rung has a link for each of its tiers, and each tier has a quarter of the rungs of the last.
const tiers = 12

data Link { down: Int = 0, up: Int = 0 }

// Rung 0 has no item, and is both below the lowest rung and above the highest.
pub type Ladder {
  links: List<Link>,
  first_links: List<Int>,
  item_by_rung: List<Int>,
  rung_by_item: List<Int>,
  is_present: List<Bool>,
}

pub fn Ladder.new(limit: Int) -> Ladder {
  var first_links: List<Int> = [0, tiers], rng = random.new(0)
  for rung in 1..=limit {
    var height = 1
    while height < tiers and rng.below(4) == 0 { height += 1 }
    first_links.push(first_links[rung] + height)
  }

  Ladder {
    links: List.filled(first_links[limit + 1], Link {}),
    first_links,
    item_by_rung: List.filled_by(limit + 1, rung => rung - 1),
    rung_by_item: List.filled_by(limit, item => item + 1),
    is_present: List.filled(limit, false),
  }
}

pub fn Ladder.has(self, item: Int) -> Bool { @is_present[item] }
pub fn Ladder.below(self, item: Int) -> Int? { @item_on(@link(@rung_by_item[item], 0).down) }
pub fn Ladder.above(self, item: Int) -> Int? { @item_on(@link(@rung_by_item[item], 0).up) }

// Returns the highest of the items for which `is_low` is true, which have to come first.
pub fn Ladder.highest_where(self, is_low: fn(Int) -> Bool) -> Int? {
  var rung = 0
  for tier in reverse 0..tiers {
    while @item_on(@link(rung, tier).up) is some(item) and is_low(item) {
      rung = @rung_by_item[item]
    }
  }

  @item_on(rung)
}

// Puts an item just above another, or at the bottom.
pub fn Ladder.insert(edit self, item: Int, below: Int?) {
  require not @has(item)

  rung = @rung_by_item[item]
  var down = below.map(other => @rung_by_item[other]) else 0
  for tier in 0..@height(rung) {
    while @height(down) <= tier { down = @link(down, tier - 1).down }
    up = @link(down, tier).up
    @link(rung, tier) = Link { down, up }
    @link(down, tier).up = rung
    @link(up, tier).down = rung
  }

  @is_present[item] = true
}

pub fn Ladder.remove(edit self, item: Int) {
  require @has(item)

  rung = @rung_by_item[item]
  for tier in 0..@height(rung) {
    Link { down, up } = @link(rung, tier)
    @link(down, tier).up = up
    @link(up, tier).down = down
  }

  @is_present[item] = false
}

pub fn Ladder.swap(edit self, a: Int, b: Int) {
  require @has(a) and @has(b)

  @item_by_rung.swap(@rung_by_item[a], @rung_by_item[b])
  @rung_by_item.swap(a, b)
}

fn Ladder.item_on(self, rung: Int) -> Int? {
  if rung == 0 { none } else { @item_by_rung[rung] }
}

fn Ladder.height(self, rung: Int) -> Int { @first_links[rung + 1] - @first_links[rung] }
fn Ladder.link(self, rung: Int, tier: Int) -> edit Link { @links[@first_links[rung] + tier] }
