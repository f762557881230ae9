// These tests run the real main on a simulated machine.
import time { YearMonth }
import server/scenarios { CommandResult, run_command, start_command }

const example_case: [u8] = embed "../../examples/new-job.json"
const example_report: [u8] = embed "../../examples/new-job.txt"
const second_case: [u8] = embed "../../examples/second-review.json"
const second_report: [u8] = embed "../../examples/second-review.txt"

fn example() -> Text { example_case.utf8_lossy() }

fn second_review() -> Text { second_case.utf8_lossy() }

fn example_clearing(up_to: Str) -> Text {
  example().replace(`"1500 + 290 * children"`, `"1500", "clear_up_to": ` + up_to)
}

fn entry_fields(month: Str, kind: Str, program: Str, amount: Int) -> Text {
  """
    "month": "{month}", "kind": "{kind}", "program": "{program}", "amount": {amount}
    """
}

const repayment = entry_fields("2026-06", "repayment", "cash", 95)

// Lists an entry with these fields first in the case's `settled`, which it needn't have yet.
fn with_entry(case: Str, fields: Str) -> Text {
  opened = `"settled": [{` + fields + "}"
  if case.contains(`"settled": [`) { return case.replace(`"settled": [`, opened + ",") }
  case.replace(`"payments"`, opened + `], "payments"`)
}

fn with_tool(scene: fn()) {
  scenarios.run(main, autostart: false, files: [("case.json", example())], scene)
}

fn refusal(message: Str) -> CommandResult {
  CommandResult { exit_code: 1, stderr: "overpayments: {message}\n" }
}

// Expects the case to be refused in words that have each of `parts`, on many lines and on one.
fn expect_refused(case: Str, parts: [Str]) {
  for input in [case, case.replace("\n", "")] {
    result = run_command("", input)
    expect result.exit_code == 1 and result.stdout == ""
    for words in parts { expect result.stderr.contains(words) }
  }
}

// A value in a case, with the names that a caseworker would look for it by.
data Place { path: List<Text>, names: List<Text>, is_object: Bool }

fn add_places(node: json.Node, path: [Text], names: [Text], edit places: List<Place>) {
  places.push(Place { path, names, is_object: node.value() is :object(_) })
  match node.value() {
    :object(members) => for member in members {
      add_places(member.value, path + [member.name], names + [member.name], edit places)
    }
    :list(items) => for at, item in items.list() {
      add_places(item, path + ["{at}"], names, edit places)
    }
    else => {}
  }
}

fn is_month(text: Str) -> Bool { YearMonth.read(text) is not none }

// The months, programs and facts that the entry of a list at this path has.
fn names_in_entry(case: json.Tree, path: [Text]) -> List<Text> {
  [list, index, _] = path else return []
  entry = case.at(list).item(index.to_int() else return [])
  entry.entries()
    .filter_map(member => member.value.as_text())
    .filter(text => text is "cash" | "food" | "housing" | "earnings" or is_month(text))
    .map(text => Text(text))
}

// ---- Input, options and exit codes

test "a case is read from a file or from standard input" with scenarios {
  with_tool(() => {
    expected = CommandResult { stdout: example_report.utf8_lossy() }
    expect run_command("case.json") == expected
    expect run_command("", input: example()) == expected
    expect run_command("-", input: example()) == expected
  })
}

test "a missing file exits with 2" with scenarios {
  with_tool(() => {
    expect run_command("x")
      == CommandResult { exit_code: 2, stderr: "overpayments: \"x\": no such file or folder\n" }
  })
}

test "a wrong option prints no review, and exits with 2" with scenarios {
  with_tool(() => {
    result = run_command("--jsno case.json")
    expect result.exit_code == 2 and result.stdout == "" and result.stderr.contains("--jsno")
  })
}

test "a reader that goes away ends the tool with 141" with scenarios {
  with_tool(() => {
    process = start_command("case.json")
    process.close_output()
    expect process.wait_for_exit(1m) == 141
  })
}

// ---- What's printed

test "--json prints the same review" with scenarios {
  with_tool(() => {
    printed = run_command("--json case.json").stdout
    expect json.decode_strict<overpayments.Review>(printed)
      == overpayments.review(json.decode<Case>(example_case))
    expect json.parse(printed).at("offsets").json()
      == `[{"from":{"program":"food"},"to":"cash","amount":320.00}]`
  })
}

test "--json has the settled figures even where they're 0" with scenarios {
  with_tool(() => {
    printed = json.parse(run_command("--json case.json").stdout)
    expect printed.at("accounts").item(0).json().replace(" ", "").replace("\n", "")
      == `{"program":"cash","overpaid":1600.00,"repaid":0.00,"offset":320.00,"scheduled":480.00,`
        + `"waived":{"agency_delay":800.00,"small_balance":0.00,"unrecoverable":0.00,`
        + `"written_off":0.00},"refund_due":0.00,"arrears":0.00,"arrears_paid":0.00,`
        + `"arrears_withheld":0.00,"arrears_payable":0.00,"arrears_excess":0.00}`
  })
}

test "an empty table says so, and a direct payment is marked" with scenarios {
  with_tool(() => {
    case = example()
      .replace(`{ "from": "food", "to": "cash" }`, "")
      .replace(`"other_income"`, `"max_direct_payment": "20", "other_income"`)
    printed = run_command("", input: case).stdout
    expect printed.contains("Offsets\nNone.\n")
    expect printed.contains("2026-07  (direct)  cash     20.00     2,092.50           2,080.00\n")
  })
}

test "a program that's named direct is told from a direct payment" with scenarios {
  with_tool(() => {
    case = example()
      .replace("food", "direct")
      .replace(`"1500 + 290 * children"`, `"1500", "max_direct_payment": "20"`)
    expect run_command("", input: case).stdout.contains("""
      2026-07  cash      cash     62.50     2,112.50           1,500.00
      2026-07  direct    cash     56.25     2,056.25           1,500.00
      2026-07  (direct)  cash     20.00     2,036.25           1,500.00
      """)

    printed = json.parse(run_command("--json", input: case).stdout)
    july = printed.at("schedule").item(0).at("deductions")
    expect july.item(1).at("from").json() == `{"program":"direct"}`
    expect july.item(2).at("from").json() == `"direct"`
  })
}

test "a cleared sum is printed as a direct payment" with scenarios {
  with_tool(() => {
    expect run_command("", input: example_clearing("5")).stdout.ends_with("""
      2026-10  cash      cash     62.50     2,112.50           1,500.00
      2026-10  food      cash     56.25     2,056.25           1,500.00
      2026-10  (direct)  cash      5.00     2,051.25           1,500.00

      """)
  })
}

test "a second review shows what has been settled" with scenarios {
  with_tool(() => {
    expect run_command("", input: second_review())
      == CommandResult { stdout: second_report.utf8_lossy() }
  })
}

test "once all is refunded, the tables are as if nothing had been settled" with scenarios {
  with_tool(() => {
    won = second_review().replace("2026-03-16", "2026-01-25")
    plain = run_command("", input: example().replace("2026-03-16", "2026-01-25"))
    expect plain.exit_code == 0 and run_command("", input: won) != plain
    expect run_command("", input: with_entry(won, entry_fields("2026-09", "refund", "cash", 285)))
      == plain
  })
}

test "a refund and an excess have rows, though nothing was overpaid or underpaid" with scenarios {
  with_tool(() => {
    no_job = second_review().replace(`"value": 1000`, `"value": 200`)
    case = with_entry(no_job, entry_fields("2026-09", "arrears_payment", "food", 120))
    printed = run_command("", input: case).stdout
    expect printed.contains("""
      Overpayments
      None.

      Arrears
      Program  Underpaid  Already paid  Withheld  To pay  Paid in excess
      food          0.00          0.00      0.00    0.00          120.00

      Refunds
      Program  To refund
      cash        285.00

      Offsets
      """)
  })
}

// ---- Refusals

test "a bad case prints no review, and exits with 1" with scenarios {
  with_tool(() => {
    expect run_command("", input: example().replace("450 +", "food +"))
      == refusal("awards depend on themselves in a circle: cash, food")
    expect run_command("", input: example().replace(`, "housing": 630`, ""))
      == refusal("2026-02 has no payment for housing: write 0 for none")

    for (right, wrong, complaint) in [
      ("sharing", "shareing", "shareing isn't allowed here"),
      ("650", "-650", "must be at least 0"),
      ("650", "650.001", "at most 2 digits"),
      (`"2026-03"`, `"2026-02"`, "appears twice"),
      ("2026-01-19", "2026-02-30", "must be a date"),
      (`"report_within_days": 10`, `"report_within_days": -1`, "must be at least 0"),
      (`"blame"`, `"assessment_day": 0, "blame"`, "must be 1 to 31"),
      (`"blame"`, `"assessment_day": 32, "blame"`, "must be 1 to 31"),
    ] {
      expect_refused(example().replace(right, wrong), [complaint])
    }
  })
}

test "a settled entry needs all four fields, a known kind and a sum of money" with scenarios {
  with_tool(() => {
    printed = run_command("--json", input: with_entry(example(), repayment)).stdout
    expect json.parse(printed).at("accounts").item(0).at("repaid").json() == "95.00"

    for (right, wrong, complaint) in [
      ("repayment", "offset", `"settled[0].kind": must be`),
      ("cash", "fuel", `there is no program named "fuel"`),
      ("95", "-1", "must be at least 0"),
      ("95", "95.001", "at most 2 digits"),
      (`"month": "2026-06", `, "", `"settled[0].month": is needed`),
      (`"kind": "repayment", `, "", `"settled[0].kind": is needed`),
      (`"program": "cash", `, "", `"settled[0].program": is needed`),
      (`, "amount": 95`, "", `"settled[0].amount": is needed`),
    ] {
      expect_refused(with_entry(example(), repayment.replace(right, wrong)), [complaint])
    }
  })
}

test "clear_up_to is a sum of money, and 0 if it's left out" with scenarios {
  with_tool(() => {
    left_out = run_command("", input: example().replace(" + 290 * children", ""))
    expect left_out.exit_code == 0 and run_command("", input: example_clearing("0")) == left_out

    for (wrong, complaint) in [("-1", "must be at least 0"), ("1.001", "at most 2 digits")] {
      expect_refused(example_clearing(wrong), ["recovery.clear_up_to", complaint])
    }
  })
}

test "a refusal names the month, program, fact or unknown field" with scenarios {
  with_tool(() => {
    march = `"2026-03": { "cash": 650, "food": `
    expect_refused(example().replace(march + "295", march + "-5"), ["2026-03", "food"])
    expect_refused(example().replace(march + "295", march + "295.005"), ["2026-03", "food"])
    expect_refused(example().replace(`"housing": 200`, `"housing": -5`), ["housing"])
    expect_refused(example().replace(`"rent": 800`, `"rent": "x"`), ["rent"])
    expect_refused(example().replace(`"2026-03"`, `"2026-13"`), ["2026-13"])
    expect_refused(example().replace(`"2027-06"`, `"2027-13"`), ["last_month", "2027-13"])
    expect_refused(example().replace(`"other_income"`, `"zebra": 1, "other_income"`), ["zebra"])
  })
}

test "whichever value is wrong, or object has a strange field, it's named" with scenarios {
  with_tool(() => {
    case = json.parse(second_case).tree()
    var places = List<Place>()
    add_places(case.root(), [], [], edit places)

    for place in places {
      path = if place.is_object { place.path + ["zebra"] } else { place.path }
      var damaged = copy case
      expect damaged.put_at(path.map(step => step[..]), :bool(true))
      names = place.names
        + names_in_entry(damaged, path)
        + if place.is_object { ["zebra"] } else { [] }
      expect_refused(json.pretty(damaged.json()), names.map(name => name[..]))
    }
  })
}

test "an entry of a list is named by what it's about" with scenarios {
  with_tool(() => {
    expect run_command("", input: example().replace(`"value": 1000`, `"value": "x"`))
      == refusal(`"changes[0].value": must be a number (fact: "earnings")`)
    expect_refused(example().replace(`"value": 1000`, `"value": 1, "value": 2`), ["earnings"])
    expect_refused(with_entry(example(), repayment.replace("2026-06", "2026-13")), [
      "2026-13", "cash",
    ])
  })
}

test "an entry is named even if its wrong value is nested very deeply" with scenarios {
  with_tool(() => {
    nested = "[".repeat(150) + "]".repeat(150)
    expect run_command("", input: example().replace("1000", nested))
      == refusal(`"changes[0].value": must be a number (fact: "earnings")`)
  })
}

test "a sharing pair is named by its other half, and a month of recovery is quoted" with scenarios {
  with_tool(() => {
    expect run_command("", input: example().replace(`"from": "food"`, `"from": 5`))
      == refusal(`"sharing[0].from": must be a string (to: "cash")`)
    expect run_command("", input: example().replace(`"2026-07"`, `"2026-7"`)) == refusal(
      `"recovery.first_month": must be a year and month, such as 2026-01 (first_month: "2026-7")`
    )
  })
}

test "a name is spelled as the case has it, with control characters escaped" with scenarios {
  with_tool(() => {
    for name in ["loyer payé", `pay\u00e9`, `a\n\u001b[2J`, `a \"b\": c\\`] {
      expect run_command("", input: example().replace(`"rent": 800`, "\"{name}\" : true"))
        == refusal("\"facts.{name}\": must be a number")
    }

    (long, delete) = ("rent_".repeat(50), "a{Char(u8(0x7f))}b")
    for (name, shown) in [(long, long), (delete, `a\x7fb`)] {
      expect_refused(example().replace(`"rent": 800`, "\"{name}\": true"), [shown])
      expect_refused(example().replace(`"blame"`, "\"{name}\": 1, \"blame\""), [shown])
    }

    case = example().replace(`"fact": "earnings"`, `"fact": "a\n\u001b[2J"`).replace("1000", "true")
    expect run_command("", input: case)
      == refusal(`"changes[0].value": must be a number (fact: "a\n\u001b[2J")`)
  })
}
