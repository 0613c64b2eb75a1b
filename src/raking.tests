// Two villages, two ages and two sexes, with 100 people in all.
fn population_of(first_village: Int, first_age: Int, first_sex: Int) -> Population {
  Population.read("""
    variable,group,population
    village,a,{first_village}
    village,b,{100 - first_village}
    age,a,{first_age}
    age,b,{100 - first_age}
    sex,a,{first_sex}
    sex,b,{100 - first_sex}
    """)
}

fn profile(village: Size?, age: Size?, sex: Size?) -> Profile { Profile { village, age, sex } }

// The weights, where the survey's average is 1.
fn weights(raking: Raking) -> List<Text> {
  raking.weights.map(weight => (weight / whole_survey * F64(raking.weights.size)).to_fixed(3))
}

test "a sample that already matches is left alone" {
  profiles = [profile(0, 0, 0), profile(1, 1, 1)]
  raking = Raking.new(population_of(50, 50, 50), profiles)
  expect raking.rounds == 0 and raking.unsettled is none
  expect weights(raking) == ["1.000", "1.000"]
}

test "a hard-to-reach village is weighted up, and a group with no interviews gets nothing" {
  profiles = [profile(0, 0, 0), profile(0, 0, 0), profile(0, 0, 0), profile(1, 0, 0)]
  raking = Raking.new(population_of(25, 50, 50), profiles)
  expect raking.rounds == 1 and raking.unsettled is none
  expect weights(raking) == ["0.333", "0.333", "0.333", "3.000"]
}

// Only 30, 40 and 30 people give 70 in the first village and 30 of the first sex.
test "adjustments that undo each other are repeated until they agree" {
  profiles = [profile(0, 0, 0), profile(0, 0, 1), profile(1, 0, 1)]
  raking = Raking.new(population_of(70, 50, 30), profiles)
  expect raking.rounds > 1 and raking.unsettled is none
  expect weights(raking) == ["0.900", "1.200", "0.900"]
}

test "an interview that gave no age isn't adjusted for age" {
  profiles = [profile(0, 0, 0), profile(0, 1, 0), profile(0, none, 0)]
  raking = Raking.new(population_of(50, 75, 50), profiles)
  expect weights(raking) == ["1.500", "0.500", "1.000"]
}

test "totals that can't all be met are reported" {
  raking = Raking.new(population_of(80, 50, 50), [profile(0, 0, 0), profile(1, 0, 1)])
  miss = raking.unsettled else panic("it claims to have settled")
  expect miss.variable is :village and miss.group == 1 and miss.ratio.to_fixed(3) == "2.500"
}

// The second village's factor is 0.02 after one round, and each of the others divides it by 9. No
// other factor changes by more than 3 times in a round.
test "raking gives up in the round in which a factor falls below a trillionth" {
  raking = Raking.new(population_of(99, 97, 91), [profile(0, 0, 0), profile(1, 1, 1)])
  expect raking.rounds == 12 and raking.unsettled is not none
}

// Here it's 0.18 after one round, and each of the others multiplies it by 9.
test "raking gives up in the round in which a factor passes a trillion" {
  raking = Raking.new(population_of(91, 97, 99), [profile(0, 0, 0), profile(1, 1, 1)])
  expect raking.rounds == 15 and raking.unsettled is not none
}

// These totals are only met as the second interview's weight reaches 0, which it nears ever more
// slowly.
test "raking gives up after 1,000 rounds" {
  profiles = [profile(0, 0, 0), profile(0, 0, 1), profile(1, 0, 1)]
  raking = Raking.new(population_of(50, 50, 50), profiles)
  expect raking.rounds == 1000 and raking.unsettled is not none
}

type Count = Int where 1 <= it <= 99
type Pick = Int where 0 <= it <= 1

test "the weights meet every total unless a miss is reported" (
  totals: (Count, Count, Count),
  picks: List<(Pick?, Pick?, Pick?)>,
) {
  population = population_of(totals.0, totals.1, totals.2)
  profiles = picks.map(((village, age, sex)) => profile(village, age, sex))
  raking = Raking.new(population, profiles)
  expect raking.weights.all(weight => 0.0 < weight < F64.infinity())

  is_met = Variable.all.all(variable => {
    var sums = [0.0, 0.0]
    for at, one in profiles {
      if one.of(variable) is some(group) { sums[group] += raking.weights[at] }
    }

    target = F64(population.groups.of(variable)[0].people) / 100.0
    allowed = 1e-6 * min(target, 1.0 - target)
    sums[0] == 0.0 or sums[1] == 0.0 or (sums[0] / (sums[0] + sums[1]) - target).abs() <= allowed
  })

  expect is_met == (raking.unsettled is none)
}

test "raking settles whenever every combination was interviewed" (
  totals: (Count, Count, Count),
  counts: [Count; 8],
) {
  var profiles = List<Profile>()
  for at, count in counts { profiles.grow_by(count, profile(at % 2, at / 2 % 2, at / 4)) }
  expect Raking.new(population_of(totals.0, totals.1, totals.2), profiles).unsettled is none
}
