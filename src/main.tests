// These tests run the real main on a simulated machine.
import server/scenarios { CommandResult, run_command }

const flood: Str = embed "../examples/flood.json"
const flood_report: Str = embed "../examples/flood.txt"
const valley: Str = embed "../examples/valley.json"
const valley_report: Str = embed "../examples/valley.txt"
const readme: Str = embed "../README.md"
const cases = embed "../test/cases/"
const digits = ascii_set("0123456789")

fn case_file(name: Str) -> Text {
  (_, contents) = cases.first_where(file => file.0 == name) else panic("no such file in test/cases")
  contents.utf8_lossy()
}

// Runs a test with a plain request, one with roads, and one with an own load.
fn each_sample() -> Text { each(flood, valley, case_file("own_weight.json")) }

fn with_tool(scene: fn()) {
  scenarios.run(main, autostart: false, files: [("flood.json", flood)], scene)
}

fn expect_output(arguments: Str, request: Str, output: Str) {
  with_tool(() => {
    expect run_command(arguments, input: request) == CommandResult { stdout: output }
  })
}

// Expects NAME.json in test/cases to print NAME.out.
fn expect_case(name: Str, options: Str = "") {
  expect_output("- {options}", case_file("{name}.json"), case_file("{name}.out"))
}

fn expect_refusal(request: Str, message: Str) {
  with_tool(() => {
    expect run_command("-", input: request)
      == CommandResult { exit_code: 1, stderr: "convoy: {message}\n" }
  })
}

// The command line

test "the example is planned, from a file or from standard input" with scenarios {
  with_tool(() => {
    expect run_command("flood.json --explain") == CommandResult { stdout: flood_report }

    (without_turns, _) = flood_report.cut_text("\nOrder of choice")
    expect run_command("-", input: flood) == CommandResult { stdout: without_turns }
  })
}

fn readme_between(start: Str, end: Str) -> Str {
  (_, some(rest)) = readme.cut_text(start) else panic("README.md has the first plan")
  rest.cut_text(end).0
}

test "README.md's first plan runs as shown" with scenarios {
  request = readme_between("tmp/main - --explain <<'END'\n", "END\n")
  expect_output("- --explain", request, readme_between("```text\n", "```"))
}

test "a missing file or a wrong command line exits with 2" with scenarios {
  with_tool(() => {
    name = each("x", "nowhere.json")
    expect run_command(name)
      == CommandResult { exit_code: 2, stderr: "convoy: \"{name}\": no such file or folder\n" }
    expect run_command("").exit_code == 2
  })
}

// Which cargo goes

test "the larger of two equally short towns goes first, and aid groups take turns with the rest"
    with scenarios {
  expect_case("ties", "--explain")
}

test "an incompatible set stays behind, and water for a town with no people goes last"
    with scenarios {
  expect_case("incompatible_set", "--explain")
}

test "a small pallet can shut out a large one, by an average that counts an idle truck"
    with scenarios {
  expect_case("small_shuts_out_large", "--explain")
}

test "the average weight for a pallet space is rounded down" with scenarios {
  expect_case("rounded_average", "--explain")
}

test "tents don't go in place of water that fits in just one way" with scenarios {
  expect_case("tight_three_trucks", "--explain")
}

test "twelve pallets that just fill four trucks all go" with scenarios {
  expect_case("tight_four_trucks")
}

// The report and the JSON

test "the JSON is the library's plan" with scenarios {
  with_tool(() => {
    printed = run_command("flood.json --json").stdout
    expect json.decode_strict<convoy.Plan>(printed) == convoy.plan(Request.from_json(flood))
    expect printed.contains(`"reason": "unreachable"`) and printed.contains(`"days_after": 3.25`)
  })
}

test "an empty request gets an empty plan" with scenarios {
  with_tool(() => {
    expect run_command("-", input: `{"goods": [], "towns": [], "trucks": [], "pallets": []}`)
      == CommandResult {
        stdout: "Days of supply, lowest first\n\nAid groups\n\nDeferred: 0 pallets\n",
      }
  })
}

test "an essential that isn't used has no days, and is listed last" with scenarios {
  with_tool(() => {
    deserted = flood.replace(`"population": 60`, `"population": 0`)
    expect run_command("-", input: deserted).stdout.contains("not used  not used\n\nAid groups")
  })
}

// The claims end at the Plan, so this covers the words that the example's report doesn't have.
test "the report explains incompatible cargo, and cargo that adds no days" with scenarios {
  with_tool(() => {
    roomy = flood
      .replace(`"max_kg": 2500, "max_pallets": 4`, `"max_kg": 9000, "max_pallets": 20`)
      .replace(`[["chlorine", "food"]]`, `[["generator", "water"], ["pump", "hoses"]]`)
    lines = run_command("- --explain", input: roomy).stdout
      .lines()
      .map(line => line.words().list().join(" "))
    expect lines.has(
      "H1 Brill hoses Brill well Wellspring 180 its set has goods that can't share a truck"
    )
    expect lines.has(
      "G1 Brill generator Shelter Now 2800 the only trucks with room carry incompatible goods"
    )
    expect lines.has("9 T2 Arden room was left after the essentials")
  })
}

test "a name can't send control characters to the terminal" with scenarios {
  with_tool(() => {
    hostile = each_sample()
      .replace("Lorry", `Lo\u001brry`)
      .replace("Arden", `Ar\u001bden`)
      .replace("diesel", `die\u001bsel`)
    result = run_command("- --explain", input: hostile)
    expect result.exit_code == 0 and not result.stdout.bytes.has(27)
  })
}

// Roads

test "a run may take all of a truck's minutes, and with one less a town is left out"
    with scenarios {
  expect_output("- --explain", valley.replace("299", "300"), case_file("at_the_limit.out"))
  expect_output("- --explain", valley, valley_report)
}

test "the report tells a town that's too far from one that can't be reached" with scenarios {
  expect_case("out_of_reach")
}

test "the report tells a full run from a full or incompatible load" with scenarios {
  expect_case("last_stop_taken")
}

test "cargo changes trucks to free a stop" with scenarios { expect_case("freed_stop", "--explain") }

test "the JSON has each truck's limits and its run, even an idle one's" with scenarios {
  expect_case("idle_truck", "--json")
}

test "an idle truck's run is just a title" with scenarios {
  with_tool(() => {
    expect run_command("-", input: case_file("idle_truck.json")).stdout
      .contains("0 of 4 pallets\n\nRun of Lorry: 0 of 129 minutes, 0 of 2 stops\n\nDays of supply")
  })
}

test "an empty list of roads counts as given, and leads to no town" with scenarios {
  with_tool(() => {
    scenarios.write_file("convoy.json", case_file("empty_roads.json"))
    expect run_command("convoy.json") == CommandResult { stdout: case_file("empty_roads.out") }
  })
}

// Own loads

test "the report counts a truck's own load, and lists it below the title" with scenarios {
  expect_case("own_weight", "--explain")
}

test "goods that an own load names twice are listed twice" with scenarios {
  with_tool(() => {
    twice = case_file("own_weight.json").replace(`"goods": "spare wheel"`, `"goods": "diesel"`)
    expect run_command("-", input: twice).stdout.lines()[1]
      == "  Own load: diesel 90 kg, diesel 400 kg"
  })
}

test "an own load may take some of a truck's spaces, or all, or be empty" with scenarios {
  expect_case("own_spaces")
}

test "an own load is never unloaded, and supplies no town" with scenarios {
  expect_case("own_load_on_roads", "--explain")
}

test "the average weight for a pallet space leaves out own loads" with scenarios {
  expect_case("own_load_average", "--explain")
}

test "an own load is blamed if it keeps cargo off every truck that could take it" with scenarios {
  expect_case("spare_diesel")
}

test "an own load is blamed, and not another truck's run" with scenarios {
  expect_case("spare_diesel_on_roads", "--json")
}

test "the JSON shows an own load last, and counts its weight" with scenarios {
  expect_case("own_load_json", "--json")
}

test "the JSON shows an own load that's empty, but not one that wasn't given" with scenarios {
  with_tool(() => {
    expect run_command("- --json", input: case_file("own_spaces.json")).stdout
      .contains(`"own_load": []`)
    expect not run_command("flood.json --json").stdout.contains("own_load")
  })
}

// Refusals

test "a mistake in the request is named, and nothing is planned" with scenarios {
  expect_refusal(
    flood.replace(`"kg": 180`, `"kg": 0`),
    "line 25: pallets[6].kg: must be at least 1",
  )
  expect_refusal(flood.replace(`"H1"`, `"P1"`), "pallet 'P1' is listed twice")
  expect_refusal("\{\n\"goods\": [", "line 2: must be JSON, but ends too soon")
}

test "a mistake in a road or a truck's limits is named" with scenarios {
  expect_refusal(
    valley.replace(`"Arden", "to": "Brill"`, `"Ardn", "to": "Brill"`),
    "the road from 'Ardn' to 'Brill' names 'Ardn', which isn't the depot or a listed town",
  )
  expect_refusal(
    valley.replace(`"max_minutes": 299, `, ""),
    "truck 'Lorry' can't be used for runs without 'max_minutes'",
  )
  expect_refusal(
    valley.replace("299", "-1"),
    "line 17: trucks[0].max_minutes of truck 'Lorry': must be 0 to 4294967295",
  )
}

test "a mistake in an own load is refused by its truck" with scenarios {
  request = case_file("own_weight.json")
  expect_refusal(
    request.replace(`"kg": 400`, `"kg": 1911`),
    "the own load of truck 'Lorry' weighs 2001 kg, which is over its max_kg",
  )
  expect_refusal(
    request.replace(`"spaces": 1`, `"spaces": 6`),
    "the own load of truck 'Lorry' takes 6 spaces, which is over its max_pallets",
  )
  expect_refusal(
    request.replace(`"goods": "diesel"`, `"goods": "deisel"`),
    "the own load of truck 'Lorry' names the goods 'deisel', which aren't listed",
  )
}

test "a set that's spelled two ways is refused, by both names" with scenarios {
  expect_refusal(
    case_file("set_spelled_twice.json"),
    "sets 'Well' and 'well ' for 'Arden' differ only in white space or capitals. "
      + "Are they one set?",
  )
}

test "food that doesn't say how much food it supplies is refused" with scenarios {
  expect_refusal(
    case_file("forgotten_supplies.json"),
    "pallet 'F1' is 'food', an essential of 'Arden', but its supplies don't say how much. "
      + "0 will do",
  )
}

test "two towns' sets may look alike, and food may supply 0, or a town that lists none"
    with scenarios {
  expect_case("no_slips", "--explain")
}

test "of two mistakes, an own load's is named before forgotten supplies" with scenarios {
  expect_refusal(
    case_file("two_mistakes.json"),
    "the own load of truck 'Lorry' weighs 501 kg, which is over its max_kg",
  )
}

test "a misspelled field or a syntax error gives its line once" with scenarios {
  expect_refusal(
    valley.replace(`"supplies"`, `"suplies"`),
    "line 20: pallets[0].suplies: suplies isn't allowed here. Did you mean supplies?",
  )
  expect_refusal(
    case_file("unknown_field.json"),
    "line 1: pallets[0].sett: sett isn't allowed here. Did you mean set?",
  )
  expect_refusal(
    valley.replace(`"supplies":`, `"supplies"`),
    "must be JSON, but has a syntax error at line 20, column 102",
  )
}

test "a negative max_stops is told the range that's allowed" with scenarios {
  expect_refusal(
    case_file("negative_stops.json"),
    "line 13: trucks[1].max_stops of truck 'Van': must be 1 to 6",
  )
}

// Returns the refusal, if any, when the field's first figure is replaced with this one.
fn refusal_with(field: Str, figure: Int) -> Text? {
  source = case_file("own_load_on_roads.json")
  (before, some(rest)) = source.cut_text(field) else panic("the request has the field")
  changed = "{before}{field}{figure}{rest[rest.skip(0, digits)..]}"
  request = Request.from_json(changed) catch e { return describe(e, changed) }
  _ = convoy.plan(request) catch problem {
    // A figure that's in range may still be at odds with the own load.
    return if problem is :own_load_too_heavy(_, _) | :own_load_too_bulky(_, _) {
      none
    } else {
      problem.text()
    }
  }

  none
}

test "the range that a refusal offers for a whole number is just what's accepted" {
  field = each(
    `"population": `,
    `"minutes": `,
    `"max_kg": `,
    `"max_pallets": `,
    `"max_stops": `,
    `"max_minutes": `,
    `"minutes_per_stop": `,
    `"water", "kg": `,
    `"spaces": `,
    `"Wellspring", "goods": "water", "kg": `,
  )

  message = refusal_with(field, each(-1, 1 << 32)) else panic("the figure is refused")
  [.., low, "to", high] = message.words().list() else panic("the refusal ends with a range")
  (some(least), some(most)) = (low.to_int(), high.to_int()) else panic("the range is in figures")
  expect refusal_with(field, least) is none and refusal_with(field, most) is none
  expect refusal_with(field, least - 1) is not none and refusal_with(field, most + 1) is not none
}

// Damaged requests

fn damaged_sample(position: u16, new_byte: u8) -> List<u8> {
  var damaged = each_sample().into_bytes()
  damaged[Int(position) % damaged.size] = new_byte
  damaged
}

test "a damaged request gives its line just once" (position: u16, new_byte: u8) {
  damaged = damaged_sample(position, new_byte)
  _ = Request.from_json(damaged) catch e {
    expect describe(e, damaged).count("line ") == Int(e.offset is not none)
  }
}

test "a damaged request is refused or planned, and never panics" (position: u16, new_byte: u8) {
  damaged = damaged_sample(position, new_byte)
  request = Request.from_json(damaged) catch e {
    expect not describe(e, damaged).is_empty()
    return
  }

  plan = convoy.plan(request) catch _ { return }
  expect report.text(plan, explain: true).contains("Deferred: ")
}
