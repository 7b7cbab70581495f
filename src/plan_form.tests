import ./samples { day, usual_plan }

// Otherwise, opening the form and saving it would record an amendment that nobody made.
test "a plan comes back from its form unchanged" (generated: Plan) {
  plan = Plan { ..generated, name: unicode.trim(generated.name) }
  expect PlanForm.filled(plan).to_plan() == plan
}

test "a blank form asks for the first number" {
  expect PlanForm.blank(day(1)).to_plan() fails Problem { field: "daily_visitors", .. }
}

const mistakes: List<(Field, Text)> = [
  (:daily_visitors, "0"),
  (:daily_visitors, "1000000000000001"),
  (:install_rate, "0"),
  (:install_rate, "100"),
  (:improvement, "0"),
  (:improvement, "-5"),
  (:improvement, "233.34"),
  (:improvement, "1e15"),
  (:alternatives, "0"),
  (:alternatives, "100"),
  (:traffic, "0"),
  (:traffic, "0.99"),
  (:traffic, "99.01"),
  (:traffic, "100"),
  (:traffic, "12.345"),
  (:traffic, "half"),
  (:traffic, "%"),
  (:start, "2027-02-30"),
]

test "a mistake names its field" {
  for (wrong, text) in mistakes {
    var form = PlanForm.filled(usual_plan())
    form.texts[Int(wrong)] = text
    _ = form.to_plan() catch problem {
      expect problem.field == wrong.name
      continue
    }

    panic("{text} was accepted")
  }
}

test "the traffic takes 1 to 99, or a blank" {
  (typed, units) = each(("1", 100), ("37.5", 3750), ("99 %", 9900))
  var form = PlanForm.filled(usual_plan())
  form.texts[Int(Field.traffic)] = typed
  expect form.to_plan().traffic?.units == units
  form.texts[Int(Field.traffic)] = " "
  expect form.to_plan().traffic is none
}
