// What the first version decided. Add to golden/, but don't change what's there to get a test to
// pass, since people have folders like these.
import csv
import io
import json
import system { FakeDisk }
import time { Date }
import ./cautions
import ./counts { Counts }
import ./experiment { Amendment, Experiment, StartsTooSoon }
import ./samples { counts_through, day, january_8, second_wins, take_back_last, usual_plan }
import ./storage
import ./verdict { Verdict }

with Fs, Disk, FileInfo, FileControl = FakeDisk.new()

// The first version's build saved these.
const planned: [u8] = embed "golden/planned.json"
const won: [u8] = embed "golden/won.json"
const amended: [u8] = embed "golden/amended.json"
const restarted: [u8] = embed "golden/restarted.json"

// A later build saved this, with an alternative that was added on the last day.
const added_late: [u8] = embed "golden/added_late.json"

// Returns the sample, the weeks and the verdict of a folder that holds this file.
fn reopen(contents: [u8]) -> (Int, Int, Verdict) {
  io.make_folders("acme")
  io.save("acme/experiment.json", contents)
  experiment = storage.load("acme") else panic("the file wasn't found")
  target = verdict.target(experiment)
  expect experiment.plan().traffic is none and target.samples.is_equal()
  (target.samples.current, target.weeks, verdict.decide(experiment))
}

test "the first version's folders open with the same sample, weeks and verdict" {
  expect reopen(planned) == (56_823, 116, :withheld([:no_counts]))
  expect reopen(won) == (4558, 2, :winners([2]))
  expect reopen(amended) == (5851, 3, :withheld([:short_duration]))
}

test "a folder whose first day had moved keeps its winner, until it's moved again" {
  expect reopen(restarted) == (4558, 2, :winners([2]))
  var experiment = storage.load("acme") else panic("the file wasn't found")
  expect cautions.already_completed_through(experiment) == experiment.history[0].through

  experiment.change_plan(experiment.original, "", january_8)
  expect verdict.decide(experiment) == :withheld([:moved_start])
}

data Folder { original: Plan, saved: Date, amendments: List<Amendment>, history: List<Counts> }

Folder is json.Json

// The usual plan, whose first day the first version moved to day 8, on the day `made`.
fn moved_on(made: Int, history: [Counts]) -> Experiment {
  moved = Amendment { made: day(made), reason: "", plan: Plan { ..usual_plan(), start: day(8) } }
  folder = Folder { original: usual_plan(), saved: day(0), amendments: [moved], history }
  json.decode_saved<Experiment>(json.encode(folder))
}

test "the first version's counts ran from the original first day if they must have come first" {
  history = [(21, 30), (21, 29), (7, 30), (8, 30)].map(((through, entered)) => {
    Counts { ..counts_through(through, second_wins), entered: day(entered) }
  })

  experiment = moved_on(30, history)
  expect List.filled_by(4, index => experiment.start_for_cautions(index))
    == [day(1), day(1), day(1), day(8)]
}

test "totals from a first day that the first version moved don't replace those from before" {
  lopsided = counts_through(21, [(6000, 1800), (5000, 1500), (4000, 1200)])
  experiment = moved_on(22, [lopsided, counts_through(21, second_wins)])
  expect cautions.split_failed_through(experiment) == day(21)
}

test "a week from a first day that the first version moved isn't a complete plan" {
  // Counts that were entered on the day of the amendment may have come before it, and run for two.
  (made, completed) = each((14, none), (15, some(day(14))), (16, some(day(14))))
  history = [7, 14, 21].map(through => counts_through(through, second_wins))
  expect cautions.already_completed_through(moved_on(made, history)) == completed
}

test "a folder whose alternative came late keeps its winner when renamed, but can't start sooner" {
  expect reopen(added_late) == (4558, 2, :winners([2]))
  var experiment = storage.load("acme") else panic("the file wasn't found")
  renamed = Plan { ..experiment.plan(), name: "Icons" }
  experiment.change_plan(renamed, "", january_8)
  expect verdict.decide(experiment) == :winners([2])

  sooner = Plan { ..renamed, start: Date { year: 2026, month: 11, day: 30 } }
  expect experiment.change_plan(sooner, "", january_8) fails StartsTooSoon {
    earliest: Date { year: 2026, month: 12, day: 1 },
    rule: :added_alternative,
  }

  expect experiment.change_plan(
    Plan { ..renamed, alternatives: 3 },
    "",
    january_8,
  ) fails StartsTooSoon {
    earliest: Date { year: 2026, month: 12, day: 15 },
    rule: :added_alternative,
  }
}

test "a folder whose alternative came late can't keep its first day under new shares" {
  _ = reopen(added_late)
  var experiment = storage.load("acme") else panic("the file wasn't found")
  at_50 = Plan { ..experiment.plan(), traffic: 50 }
  expect experiment.change_plan(at_50, "", january_8) fails StartsTooSoon {
    earliest: Date { year: 2026, month: 12, day: 15 },
    rule: :changed_shares,
  }
}

test "a page that came late isn't compared with counts that leave it out" {
  expect cautions.install_jump(json.decode_saved<Experiment>(added_late)) is none
}

test "a folder whose alternative came late can have all of its counts taken back" {
  var experiment = json.decode_saved<Experiment>(added_late)
  for _ in 0..experiment.history.size { take_back_last(edit experiment) }
  expect verdict.decide(experiment) == :withheld([:no_counts])
}

// The first build that had unequal shares saved this, with counts at 10 and then at 37.5.
const unequal: [u8] = embed "golden/unequal.json"

test "a folder with unequal shares opens with the same samples, weeks, splits and verdict" {
  experiment = json.decode_saved<Experiment>(unequal)
  target = verdict.target(experiment)
  expect (target.samples.current, target.samples.alternative, target.weeks) == (18_818, 3011, 3)
  expect experiment.history.all(counts => counts.passes_split())
  expect verdict.decide(experiment) == :winners([1])
}

// The first build that could take counts back saved this, with its second and fourth sets taken
// back.
const taken_back: [u8] = embed "golden/taken_back.json"

test "a folder's counts that were taken back stay so" {
  expect reopen(taken_back) == (4558, 2, :winners([2]))
  expect storage.load("acme")?.history.map(counts => counts.stands) == [true, false, true, false]
}

// Where the verdict changes, when each alternative has `visitors`.
data Edge {
  alternatives: Int,
  visitors: Int,
  current_visitors: Int,  // the most that pass the split check
  current_installs: Int,
  losing_installs: Int,   // the most with which an alternative loses
  winning_installs: Int,  // the fewest with which it wins
}

Edge is csv.Csv

// These were found with Python's mpmath, from the published formulas and to 50 digits.
const edges: Str = embed "golden/edges.csv"

fn Edge.verdict(self, installs: Int, extra_visitors: Int = 0) -> Verdict {
  plan = Plan { ..usual_plan(), install_rate: 50, improvement: 100, alternatives: @alternatives }
  var pages = List.filled(plan.pages(), (@visitors, installs))
  pages[0] = (@current_visitors + extra_visitors, @current_installs)
  var experiment = Experiment.new(plan, day(0))
  experiment.record(counts_through(7, pages))
  verdict.decide(experiment)
}

test "for every number of alternatives, the verdict changes at the same install and visitor" {
  rows = csv.decode<Edge>(edges, ',')
  expect rows.map(edge => edge.alternatives) == List.filled_by(99, index => index + 1)
  for edge in rows {
    expect edge.verdict(edge.losing_installs) == :current_page_wins
    expect edge.verdict(edge.losing_installs + 1) == :inconclusive
    expect edge.verdict(edge.winning_installs - 1) == :inconclusive
    expect edge.verdict(edge.winning_installs)
      == :winners(List.filled_by(edge.alternatives, index => index + 1))
    expect edge.verdict(edge.winning_installs, extra_visitors: 1) == :withheld([:uneven_split])
  }
}
