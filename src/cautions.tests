// Checks what the client is told of earlier counts against a plain list of what was entered.
import ./plan { Plan }
import ./reading { words_in }
import ./samples { counts_through, day, take_back_last, usual_plan }
import ./summary

// The usual plan needs 4,558 visitors on each page.
table Figures | visitors: [Int; 3] | installs: [Int; 3] | is_even: Bool {
  short       | [4500, 4500, 4500] | [1350, 1350, 1350] | true
  level       | [4700, 4700, 4700] | [1410, 1420, 1400] | true
  winning     | [5000, 5000, 5000] | [1500, 1520, 1700] | true
  jumping     | [5000, 5000, 5000] | [1710, 1721, 1850] | true
  stalled     | [4700, 4700, 4700] | [1500, 1520, 1701] | true
  lopsided    | [6000, 5000, 4000] | [1800, 1500, 1200] | false
}

// There are few days to choose from, so that sets often have the same ones, or share just one.
table FirstDay | number: Int {
  planned      | 1
  seventh      | 7
  eighth       | 8
}

table LastDay | number: Int {
  one_week    | 7
  two_weeks   | 14
  twentieth   | 20
  three_weeks | 21
}

type Step = count(LastDay, Figures) | take_back | start_on(FirstDay)

// Every other step enters counts, so that they pile up faster than they're taken back.
type Rounds = [(LastDay, Figures, Step); 7]

fn steps_in(rounds: Rounds) -> List<Step> {
  rounds.flat_map(((last_day, figures, next)) => [Step.count(last_day, figures), next])
}

data Entry { from: Int, through: Int, figures: Figures }

// `standing` is what the user has entered and not taken back, in order.
type History { experiment: Experiment, first_day: Int = 1, standing: List<Entry> = [] }

// Counts come first, so that moving the first day is always an amendment.
fn History.new() -> History {
  var history = History { experiment: Experiment.new(usual_plan(), day(0)) }
  history.apply(:count(:one_week, :short))
  history
}

fn History.apply(edit self, step: Step) {
  match step {
    :count(last_day, figures) => {
      through = max(last_day.number, @first_day)
      pages = List.filled_by(3, page => (figures.visitors[page], figures.installs[page]))
      @experiment.record(counts_through(through, pages))
      @standing.push(Entry { from: @first_day, through, figures })
    }
    :take_back => if @standing.pop() is not none { take_back_last(edit @experiment) }
    :start_on(first_day) => {
      @experiment.change_plan(Plan { ..usual_plan(), start: day(first_day.number) }, "", day(30))
      @first_day = first_day.number
    }
  }
}

// The sets before the last one that aren't replaced, in the order that they were entered.
fn History.earlier(self) -> List<Entry> {
  var kept = List<Entry>()
  for entry in @standing {
    kept.retain(before => (before.from, before.through) != (entry.from, entry.through))
    kept.push(entry)
  }

  _ = kept.pop()
  kept
}

fn History.words(self) -> Text { words_in(summary.results(@experiment)) }

fn Entry.days(self) -> Set<Int> { Set.of(List.filled_by(@through - @from + 1, n => @from + n)) }

test "results that pass the split name the latest failure in their days, and no other" (
  rounds: Rounds,
) {
  var history = History.new()
  for step in steps_in(rounds) {
    history.apply(step)
    last = history.standing.last() else continue
    failed = history.earlier()
      .filter(entry => not entry.figures.is_even and entry.days().has_any(last.days()))
    words = history.words()
    if last.figures.is_even and failed.map(entry => entry.through).max() is some(through) {
      expect words.contains("The counts through {day(through)} failed the traffic split.")
      expect words.contains("✓ Traffic split") and not words.contains("no sign of uneven")
    } else {
      expect not words.contains("failed the traffic split")
      expect words.contains("no sign of uneven traffic") == last.figures.is_even
    }
  }
}

fn Entry.is_complete(self) -> Bool {
  @figures.is_even and @figures.visitors.all(count => count >= 4558) and @days().size >= 14
}

test "the results name the first earlier set that completed the plan, and no other" (
  rounds: Rounds,
) {
  var history = History.new()
  for step in steps_in(rounds) {
    history.apply(step)
    words = history.words()
    if history.earlier().first_where(entry => entry.is_complete()) is some(entry) {
      expect words.contains("The counts through {day(entry.through)} had already completed")
    } else {
      expect not words.contains("already completed")
    }
  }
}

// The first page that has more new installs than new visitors, and at least one.
fn Figures.jump_from(self, before: Figures) -> Str? {
  for page, name in ["Current page", "Alternative 1", "Alternative 2"] {
    new_installs = @installs[page] - before.installs[page]
    if new_installs > max(0, @visitors[page] - before.visitors[page]) { return name }
  }

  none
}

test "the results name the first page whose installs outran its visitors, and no other" (
  rounds: Rounds,
) {
  var history = History.new()
  for step in steps_in(rounds) {
    history.apply(step)
    last = history.standing.last() else continue
    before =
      history.earlier().filter(entry => entry.from == last.from and entry.through < last.through)
    words = history.words()
    if before.max_by(entry => entry.through) is some(previous)
        and last.figures.jump_from(previous.figures) is some(name) {
      expect words.contains(
        "{name}'s installs rose by more than its visitors between the counts through "
          + "{day(previous.through)} and those through {day(last.through)}"
      )
    } else {
      expect not words.contains("mistyped")
    }
  }
}
