const heading = "variable,group,population\n"
const totals = heading + "village,São José,70\nvillage,Lago,30\nage,18+,100\nsex,female,100\n"

// Returns the line and the message with which `text` is refused.
fn refusal(text: Str) -> (Size?, Text) {
  _ = Population.read(text) catch e { return (e.line, e.message) }
  (none, "accepted")
}

test "groups keep the file's order" {
  population = Population.read(totals)
  expect population.total == 100
  expect population.groups.village
    == [Group { name: "São José", people: 70 }, Group { name: "Lago", people: 30 }]
}

test "a name is found whatever its case, and however its accents were typed" {
  population = Population.read(totals)
  expect population.find(:village, "SA\u{303}O JOSÉ") == :found(0)
  expect population.find(:village, "Sao Jose") is :unknown
  expect population.find(:sex, "Lago") is :unknown
}

test "an age in years belongs to the one group that covers it" {
  ages = "age,18-34,1\nage,35 – 59,1\nage,60+,1\nage,90-99,1\n"
  population = Population.read(heading + ages + "village,1-99,4\nsex,female,4")
  expect ["17", "18", "34", "35", "59", "60", "95", "x"].map(age => population.find(:age, age)) == [
    :unknown,
    :found(0),
    :found(0),
    :found(1),
    :found(1),
    :found(2),
    :several(["60+", "90-99"]),
    :unknown,
  ]
  expect population.find(:village, "20") is :unknown
}

test "a spreadsheet's semicolons, byte-order mark, spaces and empty rows are accepted" {
  text = "\u{feff}Group; Variable ;Population\r\nA;Village; 5\r\n;;\r\n18+;age;5\r\nf;sex;5\r\n"
  expect Population.read(text).total == 5
}

test "a bad row is refused with its line" {
  expect refusal(heading + "river,Purus,5") == (2, "“river” isn't village, age or sex")
  expect refusal(heading + "age, ,5") == (2, "the group has no name")
  expect refusal(totals + "village,LAGO,0") == (6, "village “LAGO” is listed twice")
  expect refusal(totals + "village,Foz").0 == 6
}

test "a population is a whole number of people" {
  people = each("", "-1", "1.200", "many", "10000000001", "99999999999999999999")
  expect refusal(heading + "age,18+,{people}")
    == (2, "the population must be plain digits, from 0 to 10000000000")
}

test "the three variables have to count the same people" {
  expect refusal(heading + "village,A,5\nage,18+,5").1 == "nobody is listed by sex"
  expect refusal(totals + "sex,male,1").1
    == "the totals must agree, but there are 100 by village, 100 by age, 101 by sex"
  expect refusal(totals + "age,0-17,2").1
    == "the totals must agree, but there are 100 by village, 102 by age, 100 by sex"
}

test "headings have to be there, once each" {
  expect refusal("").1 == "there's no column called “variable”"
  expect refusal("variable,,group").1 == "column 2 has no heading"
  expect refusal("group,Group").1 == "two columns are called “Group”"
}

test "no text makes the reader panic" (text: Text) { _ = refusal(heading + text) }

test "pool names match as other names do, within one variable, and aren't groups' names" {
  population = Population.read("""
    variable,group,population, Pool
    village,Porto,10,
    village,Lago,10,São José
    age,young,20,são josé
    village,Foz,10, SA\u{303}O JOSÉ
    village,Ilha,10,Sao Jose
    age,old,30,young
    village,Boca,10,Porto
    sex,female,50," "
    """)
  saint = Pool { name: "São José", first: 1 }
  expect population.groups.village.map(group => group.pool)
    == [none, saint, saint, Pool { name: "Sao Jose", first: 3 }, Pool { name: "Porto", first: 4 }]
  expect population.groups.age.map(group => group.pool?.first) == [0, 1]
  expect population.groups.sex[0].pool is none
  expect population.pool_count() == 5
  expect population.find(:village, "São José") is :unknown
}

test "there are no pools without their column, or if it's blank" {
  blank = totals.replace("\n", ",\n").replace("population,", "population,pool")
  expect Population.read(each(totals, blank)).pool_count() == 0
}

test "a name may have a line break and any number of separators" {
  expect refusal(totals + "village,\"Foz, Ilha, Boca,\nand Tapera\",0").1 == "accepted"
}
