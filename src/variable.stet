// The things that interviews are weighted by, in the order in which they're adjusted.
pub table Variable | title: Str {
  village          | "Village"
  age              | "Age"
  sex              | "Sex"
}

// One value for each variable.
pub data ByVariable<T> { village: T, age: T, sex: T }

pub fn ByVariable.of(self, variable: Variable) -> edit T {
  match variable {
    :village => @village
    :age => @age
    :sex => @sex
  }
}

pub fn for_each_variable<T, E>(make: fn(Variable) -> T fails E) -> ByVariable<T> {
  ByVariable { village: make(:village), age: make(:age), sex: make(:sex) }
}
