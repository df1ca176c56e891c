// Every way in which a plan can be refused, and the words for each.
import json
import ./plan { GridSize }

pub type BadPlan =
  | malformed(json.Error)  // The JSON reader words these, or else the `where` that a value breaks.
  | listed_twice(name: Text)
  | min_stay_too_long
  | bad_link(index: Int, first: Text, second: Text, fault: LinkFault)
  | other_grid(planned: GridSize, actual: GridSize)
  | outside_the_grid(name: Text, actual: GridSize)

pub type LinkFault = unknown_stop(name: Text) | same_stop | already_linked

pub fn BadPlan.message(self) -> Text {
  match self {
    :malformed(error) => "{error}"
    :listed_twice(name) => "{name} is listed twice"
    :min_stay_too_long => `"two_stops.min_stay_minutes": must be at most half of stay_minutes`
    :bad_link(index, first, second, fault) => "\"two_stops.links[{index}].between\": "
      + "can't link {first} and {second}, as {fault.reason()}"
    :other_grid(planned, actual) => "the stops were placed on {size_text(planned)} cells, "
      + "but the forecast has {size_text(actual)}"
    :outside_the_grid(name, actual) => "{name} is outside the grid of {size_text(actual)} cells"
  }
}

fn LinkFault.reason(self) -> Text {
  match self {
    :unknown_stop(name) => "{name} isn't a stop"
    :same_stop => "they're the same stop"
    :already_linked => "they're already linked"
  }
}

fn size_text(size: GridSize) -> Text { "{size.columns} by {size.rows}" }
