// The fields that there are to play: a journey from the smallest to the largest, and one a day.
import time { Date }

import ./builder/builder
import ./builder/plan { Plan }
import ./rules/puzzle { Puzzle }

const names = [
  "Firstlight", "Wick End", "Glimmer", "Little Ember",
  "Tallow Creek", "Amberley", "Lantern Flats", "Dapple",
  "Prism Springs", "Kindling", "High Noon", "Beacon Gap",
  "Filament", "Port Radiant", "Meridian", "Gloaming",
  "Solstice", "Corona", "Zenith", "Heliopolis",
]

const stops_per_plan = 4

pub type Stop = Int where 1 <= it <= names.size
pub type Place = stop(Stop) | daily(Date)

pub fn stops_of(plan: Plan) -> List<Stop> {
  List.filled_by(stops_per_plan, i => Stop(Int(plan) * stops_per_plan + i + 1))
}

// This names the place in a link, and in what's saved.
pub fn Place.id(self) -> Text {
  match self {
    :stop(number) => "{number}"
    :daily(date) => "{date}"
  }
}

pub fn Place.from_id(id: Str) -> Place? {
  if Date.parse(id) is some(date) { :daily(date) } else { :stop(try Stop.of(try id.to_int())) }
}

// Otherwise a link could open the wrong field, or two fields could share a record.
pub proof fn an_id_names_one_place(place: Place) { claim Place.from_id(place.id()) == place }

pub fn Place.town(self) -> Str {
  match self {
    :stop(number) => names[number - 1]
    :daily(_) => "Daybreak"
  }
}

pub fn Place.caption(self) -> Text {
  match self {
    :stop(number) => "Field {number} of {names.size}"
    :daily(date) => "Daily field, {date}"
  }
}

pub fn Place.next(self) -> Place? {
  :stop(number) = self else return none
  :stop(try Stop.of(number + 1))
}

pub fn Place.puzzle(self) -> Puzzle {
  match self {
    :stop(number) => builder.build(Plan.all[(number - 1) / stops_per_plan], number)
    :daily(date) => builder.build(:city, date.day_number())
  }
}
