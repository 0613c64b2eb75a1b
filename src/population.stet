// The known population totals: how many people there are in each village, age group and sex.
import unicode
import ./sheet { Problem, Sheet }
import ./variable { ByVariable, Variable, for_each_variable }

// This is more than there are on Earth.
const max_people = 10_000_000_000

// A larger number is more likely a code, such as 999, than anyone's age.
pub const max_age = 120

type Years = Int where 0 <= it <= max_age
pub type People = Int where 0 <= it <= max_people
pub data Group { name: Text, people: People, pool: Pool? = none }

// Groups of one variable that are adjusted as one. `first` is the position of the first of them.
pub data Pool { name: Text, first: Size }

pub type Population {
  pub readonly groups: ByVariable<List<Group>>,
  pub readonly total: Int,
  // Each group's position in `groups`, by the key of its name.
  positions: ByVariable<Map<Text, Size>>,
}

// Reads a sheet that has the columns variable, group and population, and perhaps pool.
pub fn Population.read(text: Str) -> Population {
  var rows = Sheet.new(text, ["variable", "group", "population"])
  variable_column = rows.column("variable")
  name_column = rows.column("group")
  people_column = rows.column("population")
  pool_column = rows.find_column("pool")

  var groups = for_each_variable(_ => List<Group>())
  var positions = for_each_variable(_ => Map<Text, Size>())
  var pools = Map<(Variable, Text), Pool>()
  while rows.next() {
    variable = Variable.from_name(unicode.name_key(rows.cell(variable_column)))
      else fail rows.problem("“{rows.cell(variable_column)}” isn't village, age or sex")
    name = rows.cell(name_column)
    if name.is_empty() { fail rows.problem("the group has no name") }

    key = unicode.name_key(name)
    if positions.of(variable).has(key) {
      fail rows.problem("{variable.name} “{name}” is listed twice")
    }

    people = parse_people(rows.cell(people_column))
      else fail rows.problem("the population must be plain digits, from 0 to {max_people}")
    position = groups.of(variable).size
    pool_name = if pool_column is some(column) { rows.cell(column) } else { "" }
    pool_key = unicode.name_key(pool_name)
    pool: Pool? = if pool_key.is_empty() {
      none
    } else {
      pools.get_or_insert((variable, pool_key), Pool { name: pool_name, first: position })
    }

    positions.of(variable).put(key, position)
    groups.of(variable).push(Group { name, people, pool })
  }

  total = common_total(groups)
  Population { groups, total, positions }
}

// Separators are refused, since 1.200 is a different number in Portuguese and in English.
fn parse_people(text: Str) -> People? { People.of(try text.parse_digits(10)) }

// Each variable divides up the same people. Totals that differ mean a slip or a group that was left
// out, which could then never be reported as unrepresented.
fn common_total(groups: ByVariable<List<Group>>) -> Int {
  totals = for_each_variable(variable => groups.of(variable).sum(group => group.people))
  for variable in Variable.all {
    if totals.of(variable) == 0 {
      fail Problem { message: "nobody is listed by {variable.name}" }
    }
  }

  if totals.age != totals.village or totals.sex != totals.village {
    sums = Variable.all.map(variable => "{totals.of(variable)} by {variable.name}").join(", ")
    fail Problem { message: "the totals must agree, but there are {sums}" }
  }

  totals.village
}

pub fn Population.pool_count(self) -> Int {
  Variable.all.sum(variable => {
    Set.of(@groups.of(variable).filter_map(group => group.pool?.first)).size
  })
}

// The same groups, with each standing by itself.
pub fn Population.without_pools(self) -> Population {
  claim every variable: Variable {
    result.groups.of(variable) == @groups.of(variable).map(group => Group { ..group, pool: none })
  }

  groups = for_each_variable(variable => {
    @groups.of(variable).map(group => Group { ..group, pool: none })
  })

  Population { ..self, groups }
}

// Returns the position of the group that has this name.
pub fn Population.named(self, variable: Variable, name: Str) -> Size? {
  @positions.of(variable).get(unicode.name_key(name))
}

// The position of the group that a name stands for, or why there's none.
pub type Lookup = found(Size) | unknown | too_old | several(names: List<Text>)

// Like `named`, but an age may also be a number of years, if just one group's name covers it.
pub fn Population.find(self, variable: Variable, name: Str) -> Lookup {
  if @named(variable, name) is some(position) { return :found(position) }
  if variable is not :age { return :unknown }

  number = name.parse_size_clamped() else return :unknown
  years = Years.of(number) else return :too_old
  if @groups.age.count(group => covers(group.name, years)) > 1 {
    return :several(@groups.age.filter(group => covers(group.name, years)).map(group => group.name))
  }

  position = @groups.age.find_where(group => covers(group.name, years)) else return :unknown
  :found(position)
}

// Whether a name such as 18-34 or 60+ includes this age.
fn covers(name: Str, years: Years) -> Bool {
  if name.strip_suffix("+") is some(low) {
    return low.trim().parse_digits(10) is some(from) and from <= years
  }

  range = name.replace("–", "-")
  (low, some(high)) = range.cut('-') else return false
  low.trim().parse_digits(10) is some(from)
    and high.trim().parse_digits(10) is some(to)
    and from <= years <= to
}
