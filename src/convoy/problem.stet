// The mistakes that a request is refused for once it has been read, and the words for each.
import ./request { Road, most_stops }

pub type Problem =
  | repeated(kind: Text, name: Text)
  | blank_essential(town: Text)
  | unknown_town(named_by: Text, town: Text)
  | unknown_goods(named_by: Text, goods: Text)
  | unknown_essential(pallet: Text, town: Text, essential: Text)
  | missing_supplies(pallet: Text, town: Text, essential: Text)
  | incompatible_with_itself(goods: Text)
  | set_of_one(set: Text)
  | set_for_two_towns(set: Text)
  | set_spelled_twice(town: Text, first: Text, second: Text)
  | too_large(town: Text, essential: Text)
  | missing_for_runs(owner: Text, field: Text)
  | stops_out_of_range(truck: Text)
  | depot_is_a_town(depot: Text)
  | unknown_place(road: Road, place: Text)
  | road_to_itself(Road)
  | road_takes_no_time(Road)
  | repeated_road(Road)
  | own_load_too_heavy(truck: Text, kg: Int)
  | own_load_too_bulky(truck: Text, spaces: Int)
  // Two of the truck's own items clash, so the request is refused. The Reason of this name is
  // something else: the request is valid, and own loads keep some cargo off the trucks.
  | incompatible_own_load(truck: Text, first: Text, second: Text)

pub Problem is Shown {
  fn text(self) -> Text {
    match self {
      :repeated(kind, name) => "{kind} '{name}' is listed twice"
      :blank_essential(town) => "an essential of '{town}' has a blank name"
      :unknown_town(named_by, town) => "{named_by} names the town '{town}', which isn't listed"
      :unknown_goods(named_by, goods) => "{named_by} names the goods '{goods}', which aren't listed"
      :unknown_essential(pallet, town, essential) =>
        "pallet '{pallet}' supplies '{essential}', which isn't among the essentials of '{town}'"
      :missing_supplies(pallet, town, essential) =>
        "pallet '{pallet}' is '{essential}', an essential of '{town}', "
          + "but its supplies don't say how much. 0 will do"
      :incompatible_with_itself(goods) => "'{goods}' is marked incompatible with itself"
      :set_of_one(set) => "set '{set}' has only one pallet. Is its name misspelled?"
      :set_for_two_towns(set) => "set '{set}' has pallets for different towns"
      :set_spelled_twice(town, first, second) =>
        "sets '{first}' and '{second}' for '{town}' differ only in white space or capitals. "
          + "Are they one set?"
      :too_large(town, essential) => "the figures for '{essential}' in '{town}' are too large"
      :missing_for_runs(owner, field) => "{owner} can't be used for runs without '{field}'"
      :stops_out_of_range(truck) => "truck '{truck}' must have a max_stops from 1 to {most_stops}"
      :depot_is_a_town(depot) => "the depot '{depot}' is named like a town"
      :unknown_place(road, place) =>
        "{road.name()} names '{place}', which isn't the depot or a listed town"
      :road_to_itself(road) => "{road.name()} joins a place to itself"
      :road_takes_no_time(road) => "{road.name()} must take at least 1 minute"
      :repeated_road(road) => "{road.name()} joins the same places as an earlier road"
      :own_load_too_heavy(truck, kg) =>
        "the own load of truck '{truck}' weighs {kg} kg, which is over its max_kg"
      :own_load_too_bulky(truck, spaces) => "the own load of truck '{truck}' takes {spaces.with_noun("space", "spaces")}, which is over its max_pallets"
      :incompatible_own_load(truck, first, second) =>
        "the own load of truck '{truck}' has '{first}' and '{second}', which can't share a truck"
    }
  }
}
