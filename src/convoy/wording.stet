// Words the refusal of a request that can't be read from JSON. This is the only code that looks
// inside the JSON reader's paths and messages, which are text. problem.stet words the refusal of
// a request that was read, but has a mistake.
import json
import ./request { most_stops, road_name }

type Owner = truck | road

// What the reader doesn't know of a field: whose name a refusal should give, and the range that's
// really allowed if the field is a u32.
data Advice { owner: Owner? = none, least: u32 = 0, most: u32 = u32.max_value() }

// For `trucks[0].own_load[1].kg`, the columns are "trucks", "own_load" and "kg".
table advice_for(list: Str, field: Str, innermost: Str) -> Advice {
  "trucks"  | "max_stops"        | _    => Advice { owner: :truck, least: 1, most: most_stops }
  "trucks"  | "max_minutes"      | _    => Advice { owner: :truck }
  "trucks"  | "minutes_per_stop" | _    => Advice { owner: :truck }
  "trucks"  | "own_load"         | "kg" => Advice { owner: :truck, least: 1 }
  "trucks"  | "own_load"         | _    => Advice { owner: :truck }
  "roads"   | "minutes"          | _    => Advice { owner: :road, least: 1 }
  "pallets" | "kg"               | _    => Advice { least: 1 }
  _         | _                  | _    => Advice {}
}

// A path that leads into an entry of one of the request's lists.
data Spot { list: Str, position: Int, field: Str, innermost: Str }

fn spot_at(path: Str) -> Spot? {
  (list, some(rest)) = path.cut('[') else return none
  (position, some(inside)) = rest.cut_text("].") else return none
  Spot {
    list,
    position: try position.to_int(),
    field: inside.cut('[').0,
    innermost: inside.cut_last('.').1 else inside,
  }
}

// Adds what the reader doesn't know to its error.
pub fn with_advice(take mistake: json.Error, source: [u8]) -> json.Error {
  spot = spot_at(mistake.path) else return mistake
  advice = advice_for(spot.list, spot.field, spot.innermost)
  if advice.owner is some(owner) and name_of(owner, spot, source) is some(name) {
    mistake.path.add(" of {name}")
  }

  // The reader offers a u32's whole range, even for a field that allows less.
  if "{mistake.reason}" == "must be 0 to {u32.max_value()}" {
    mistake.reason = "must be {advice.least} to {advice.most}"
  }

  mistake
}

// Returns none if the name can't be read either.
fn name_of(owner: Owner, spot: Spot, source: [u8]) -> Text? {
  document = json.parse(source) catch _ { return none }
  entry = document.at(spot.list).item(spot.position)
  match owner {
    :truck => "truck '{try entry.at("name").as_text()}'"
    :road => road_name(try entry.at("from").as_text(), try entry.at("to").as_text())
  }
}

// Says where the mistake is, by its line and its path, as far as those are known.
pub fn describe(mistake: json.Error, source: [u8]) -> Text {
  path = if mistake.path.is_empty() { "" } else { "{mistake.path}: " }
  reason = "{mistake.reason}"

  // The reasons for an unknown field and for most syntax errors have the line already.
  if reason.starts_with("line ") and reason.cut_text(": ") is (line, some(rest)) {
    return "{line}: {path}{rest}"
  }

  offset = mistake.offset else return path + reason
  if reason.contains(" at line ") { return path + reason }
  "line {source.first_items(offset).count(byte => byte == '\n') + 1}: {path}{reason}"
}
