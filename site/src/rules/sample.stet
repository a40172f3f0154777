// A made-up family and some made-up forecasts, to show how the page works.
import ./chore { Chore, Hands, Kind, Minutes, Route }
import ./forecast { Forecast, Level, Minute }
import ./gauge { Flood }
import ./household { Household }
import ./memory { Mark, Place }

pub table Scenario | levels: [Level; 4] {
  ordinary         | [1885, 1895, 1905, 1900]
  rising           | [1925, 1955, 1975, 1970]
  big              | [1948, 2020, 2068, 2080]
  severe           | [1955, 2027, 2075, 2125]
}

pub fn Scenario.forecast(self, start: Minute) -> Forecast { Forecast { start, levels: @levels } }

// The chores that most farms have. The names are given, since they depend on the language.
pub table UsualChore | kind: Kind | route: Route      | minutes: Minutes | hands: Hands {
  elder              | :person    | :house_to_shelter | 90               | 2
  cattle             | :animals   | :field_to_shelter | 120              | 1
  seed               | :seed      | :house_to_shelter | 75               | 2
  papers             | :papers    | :in_house         | 15               | 1
  goats              | :animals   | :yard_to_shelter  | 70               | 1
  pump               | :tools     | :field_to_yard    | 60               | 2
  bedding            | :goods     | :in_house         | 45               | 1
  straw              | :goods     | :in_yard          | 90               | 1
}

pub fn UsualChore.chore(self, name: Str) -> Chore {
  Chore { id: 0, name, kind: @kind, route: @route, minutes: @minutes, hands: @hands }
}

// The marks are for the field, the path, the yard and the floor.
const remembered: List<(Flood, List<Mark?>)> = [
  (:of_1998, [:waist, :knee, :ankle, :dry]),
  (:of_2017, [:chest, :waist, :knee, :ankle]),
  (:of_2019, [:overhead, :chest, :waist, :knee]),
  (:of_2022, [:ankle, :dry, none, none]),
]

pub fn family(helper_names: [Text], name_of: fn(UsualChore) -> Text) -> Household {
  var household = Household { walk_minutes: 40 }
  for (flood, marks) in remembered {
    for i, place in Place.all { household.remember(flood, place, marks[i]) }
  }

  for name in helper_names { household.add_helper(name) }
  for usual in UsualChore.all { household.save_chore(usual.chore(name_of(usual))) }
  household
}
