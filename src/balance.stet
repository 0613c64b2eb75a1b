// Compares weights with the population totals. It doesn't know how the weights were made.
import ./interviews { Profile }
import ./population { Group, Population }
import ./variable { Variable }

// A group matches when it's within this fraction of its target.
const tolerance = 1e-6

// A group whose weight is `ratio` times what its population calls for. If it's in a pool, both of
// those are the whole pool's.
pub data Miss { variable: Variable, group: Size, ratio: F64 }

// An interview, or several that have the same profile and are taken together.
pub data Cell { profile: Profile, weight: F64 }

spec fn is_reached(cells: [Cell], variable: Variable, group: Int) -> Bool {
  any cell in cells { cell.profile.of(variable) == group }
}

spec fn weight_in(cells: [Cell], variable: Variable, group: Int) -> F64 {
  cells.filter(cell => cell.profile.of(variable) == group).sum(cell => cell.weight)
}

// A pool goes by the position of its first group. Any other group is a pool of its own.
pub spec fn pool_position(groups: [Group], group: Int) -> Int {
  if groups.get(group) is some(one) and one.pool is some(pool) { pool.first } else { group }
}

// Those of the first `count` groups that are in this pool and have interviews.
spec fn reached_in(
  groups: [Group],
  cells: [Cell],
  variable: Variable,
  pool: Int,
  count: Int,
) -> [Int] {
  range_list(0, count)
    .filter(at => is_reached(cells, variable, at) and pool_position(groups, at) == pool)
}

spec fn people_in(groups: [Group], group: Int) -> F64 {
  if groups.get(group) is some(one) { F64(one.people) } else { 0.0 }
}

// The share of the weight that a group's pool has over its share of the people, or 1 if it has no
// interviews. A group with none is left out of both shares, and so are interviews that gave no
// group.
spec fn ratio_of(groups: [Group], cells: [Cell], variable: Variable, group: Int) -> F64 {
  pooled = reached_in(groups, cells, variable, pool_position(groups, group), groups.size)
  if not 0 <= group < groups.size or pooled.size == 0 { return 1.0 }
  all_weight = range_list(0, groups.size).sum(at => weight_in(cells, variable, at))
  all_people = range_list(0, groups.size)
    .filter(at => is_reached(cells, variable, at))
    .sum(at => F64(groups[at].people))
  (pooled.sum(at => weight_in(cells, variable, at)) / all_weight)
    / (pooled.sum(at => people_in(groups, at)) / all_people)
}

// What a pool's groups that have interviews add up to.
type PoolTotal { groups: Size = 0, weight: F64 = 0.0, people: F64 = 0.0 }

pub fn ratios_to_target(groups: [Group], cells: [Cell], variable: Variable) -> List<F64> {
  claim result.size == groups.size
  claim every group, ratio in result { identical(ratio, ratio_of(groups, cells, variable, group)) }

  var sums = List.filled(groups.size, 0.0), reached = List.filled(groups.size, false)
  for at, cell in cells {
    invariant sums.size == groups.size and reached.size == groups.size
    invariant every group in 0..groups.size {
      identical(sums[group], weight_in(cells[..at], variable, group))
    }

    invariant every group in 0..groups.size {
      reached[group] == is_reached(cells[..at], variable, group)
    }

    if cell.profile.of(variable) is some(group) {
      sums[group] += cell.weight
      reached[group] = true
    }
  }

  var all_weight = 0.0, all_people = 0.0, pools = List.filled(groups.size, PoolTotal {})
  for group, sum in sums {
    invariant identical(all_weight, range_list(0, group).sum(at => weight_in(cells, variable, at)))
    invariant identical(
      all_people,
      range_list(0, group)
        .filter(at => is_reached(cells, variable, at))
        .sum(at => F64(groups[at].people)),
    )

    invariant pools.size == groups.size
    invariant every first in 0..groups.size {
      pools[first].groups == reached_in(groups, cells, variable, first, group).size
    }

    invariant every first in 0..groups.size {
      identical(
        pools[first].weight,
        reached_in(groups, cells, variable, first, group).sum(at => weight_in(cells, variable, at)),
      )
    }

    invariant every first in 0..groups.size {
      identical(
        pools[first].people,
        reached_in(groups, cells, variable, first, group).sum(at => people_in(groups, at)),
      )
    }

    all_weight += sum
    if reached[group] {
      people = F64(groups[group].people)
      all_people += people
      edit pool = pools[groups[group].pool?.first else group]
      pool.groups += 1
      pool.weight += sum
      pool.people += people
    }
  }

  List.filled_by(groups.size, group => {
    pool = pools[groups[group].pool?.first else group]
    if pool.groups == 0 { return 1.0 }
    (pool.weight / all_weight) / (pool.people / all_people)
  })
}

spec fn matches(ratio: F64) -> Bool { (ratio - 1.0).abs() <= 1e-6 }

spec fn all_match(population: Population, cells: [Cell], variable: Variable) -> Bool {
  groups = population.groups.of(variable)
  every group in 0..groups.size { matches(ratio_of(groups, cells, variable, group)) }
}

spec fn is_real(miss: Miss, population: Population, cells: [Cell]) -> Bool {
  ratio = ratio_of(population.groups.of(miss.variable), cells, miss.variable, miss.group)
  identical(miss.ratio, ratio) and not matches(ratio)
}

// A report is none if every pool and unpooled group is within a millionth of its share. Otherwise
// it names one that isn't, with its ratio.
pub spec fn is_true_report(report: Miss?, population: Population, cells: [Cell]) -> Bool {
  if report is some(miss) { return is_real(miss, population, cells) }
  every variable: Variable { all_match(population, cells, variable) }
}

// The pool or unpooled group that's furthest from its target, or none if they all match.
pub fn worst_miss(population: Population, cells: [Cell]) -> Miss? {
  claim is_true_report(result, population, cells)

  var worst: Miss? = none
  for done, variable in Variable.all {
    invariant if worst is some(miss) { is_real(miss, population, cells) }
    invariant if worst is none {
      every at in 0..done { all_match(population, cells, Variable.all[at]) }
    }

    spec before = worst
    ratios = ratios_to_target(population.groups.of(variable), cells, variable)
    for group, ratio in ratios {
      invariant if worst is some(miss) { is_real(miss, population, cells) }
      invariant if worst is none {
        before is none and every at in 0..group { matches(ratios[at]) }
      }

      off = (ratio - 1.0).abs()
      if off <= tolerance { continue }
      if worst is some(other) and off <= (other.ratio - 1.0).abs() { continue }
      worst = Miss { variable, group, ratio }
    }
  }

  worst
}
