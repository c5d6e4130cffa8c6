fn message(problem: Problem) -> Text { problem.text() }

test message {
  :blank_essential("Arden")                => "an essential of 'Arden' has a blank name"
  :unknown_town("truck 'T'", "Ardn")       => "truck 'T' names the town 'Ardn', which isn't listed"
  :unknown_goods("pallet 'F'", "fule")     => "pallet 'F' names the goods 'fule', which aren't listed"
  :unknown_essential("R", "Arden", "rice") => "pallet 'R' supplies 'rice', which isn't among the essentials of 'Arden'"
  :incompatible_with_itself("fuel")        => "'fuel' is marked incompatible with itself"
  :set_of_one("wel")                       => "set 'wel' has only one pallet. Is its name misspelled?"
  :set_for_two_towns("well")               => "set 'well' has pallets for different towns"
  :too_large("Arden", "water")             => "the figures for 'water' in 'Arden' are too large"
}
