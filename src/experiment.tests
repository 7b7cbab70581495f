import ./samples { counts_through, day, usual_plan }

fn bolder_plan() -> Plan { Plan { ..usual_plan(), improvement: 20 } }

fn with_results() -> Experiment {
  var experiment = Experiment.new(usual_plan(), day(0))
  experiment.record(counts_through(1, [(9, 1), (9, 2), (9, 3)]))
  experiment
}

test "before any results, a change replaces the plan and its date" {
  var experiment = Experiment.new(usual_plan(), day(0))
  experiment.change_plan(bolder_plan(), "", day(3))
  expect experiment == Experiment.new(bolder_plan(), day(3))
}

test "after results, each change is an amendment, even one that undoes the last" {
  var experiment = with_results()
  experiment.change_plan(bolder_plan(), "The client is in a hurry", day(3))
  expect experiment.original == usual_plan() and experiment.plan() == bolder_plan()

  experiment.change_plan(usual_plan(), "", day(4))
  expect experiment.amendments.map(amendment => amendment.made) == [day(3), day(4)]
}

test "an alternative can be added and taken back, but not dropped once it has counts" {
  var experiment = with_results()
  experiment.change_plan(Plan { ..usual_plan(), alternatives: 3, start: day(2) }, "", day(3))
  experiment.change_plan(usual_plan(), "", day(3))
  fewer = Plan { ..usual_plan(), alternatives: 1 }
  expect experiment.change_plan(fewer, "", day(3)) fails DropsAlternative {}
}

test "saving the same plan again changes nothing" {
  var experiment = with_results()
  experiment.change_plan(usual_plan(), "", day(3))
  expect experiment == with_results()
}

test "an experiment reads back as it was written" (experiment: Experiment) {
  expect json.decode_saved<Experiment>(json.pretty(json.encode(experiment))) == experiment
}
