// The things that a household has to move. The page calls them tasks, which is a keyword in Stet.
import json { Json }
import ./memory { Place }

pub type Kind = person | animals | seed | papers | tools | goods
pub Kind is Json

// A route is cut as soon as any of its places goes under.
pub table Route    | places: List<Place> {
  house_to_shelter | [:floor, :yard, :path]
  yard_to_shelter  | [:yard, :path]
  field_to_shelter | [:field, :path]
  field_to_yard    | [:field, :yard]
  in_yard          | [:yard]
  in_house         | [:floor]
}

pub Route is Json

// How long a chore takes, including the walk back.
pub type Minutes = Int where 5 <= it <= 720, "Give a number from 5 to 720."

// How many helpers it takes at once.
pub type Hands = Int where 1 <= it <= 4, "Give a number from 1 to 4."

// A person is always taken from the house to the shelter, and never has the tick "Goes with us".
pub data Chore {
  key id: Int,
  name: Text,
  kind: Kind,
  route: Route,
  minutes: Minutes,
  hands: Hands,
  is_done: Bool = false,
  can_be_dark: Bool = false,  // This counts only for a belonging's trip.
  goes_with_us: Bool = false,
} where kind != :person or (route == :house_to_shelter and not goes_with_us)

pub Chore is Json

// Whatever isn't done within the house or within the yard.
pub fn Chore.is_trip(self) -> Bool { @route is not :in_house | :in_yard }

pub fn Chore.is_belongings_trip(self) -> Bool { @is_trip() and @kind != :person }

// Only a belonging that's bound for the shelter has the tick.
pub fn Chore.can_go_with_us(self) -> Bool {
  @kind != :person and @route is :house_to_shelter | :yard_to_shelter | :field_to_shelter
}

pub spec fn Chore.is_same_but_for_going_along(self, other: Chore) -> Bool {
  @id == other.id
    and @name == other.name
    and @kind == other.kind
    and @route == other.route
    and @minutes == other.minutes
    and @hands == other.hands
    and @is_done == other.is_done
    and @can_be_dark == other.can_be_dark
}
