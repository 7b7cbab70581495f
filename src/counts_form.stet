// What has been typed into the form for counts, and the counts that it makes.
import time { Date }
import ./counts { Count, Counts, Tally, page_name }
import ./experiment { Experiment }
import ./fields { Problem }
import ./plan { max_visitors }

pub data Row { visitors: Text = "", installs: Text = "" }

// `since` is the day from which the form asks for totals.
pub data CountsForm { since: Date, through: Text, rows: List<Row> }

pub const through_field = "through"
pub fn visitors_field(page: Int) -> Text { "visitors {page}" }
pub fn installs_field(page: Int) -> Text { "installs {page}" }

// The rows start empty, so that an old total can't be saved under a new date by accident.
pub fn CountsForm.blank(experiment: Experiment, today: Date) -> CountsForm {
  since = experiment.first_day()
  through = if today.plus_days(-1) is some(yesterday) and yesterday >= since {
    yesterday
  } else {
    today
  }

  CountsForm { since, through: "{through}", rows: List.filled(experiment.plan().pages(), Row {}) }
}

// Gives the form a row for each of the plan's pages. What was typed in those is kept, unless it was
// for another first day.
pub fn CountsForm.fit(edit self, experiment: Experiment) {
  claim @since == experiment.first_day() and @rows.size == experiment.plan().pages()

  if @since != experiment.first_day() { @rows.clear() }
  @since = experiment.first_day()
  @rows.truncate(experiment.plan().pages())
  @rows.grow_to(experiment.plan().pages(), Row {})
}

fn read_count(typed: Str, field: Str, what: Str, most: Count) -> Count {
  fields.whole_number(typed, 0, most) else fail Problem {
    field,
    message: "{what} must be a whole number from 0 to {most.with_commas()}.",
  }
}

fn date_problem(message: Str) -> Problem { Problem { field: through_field, message } }

// Fails with the first field that's wrong.
pub fn CountsForm.to_counts(self, today: Date) -> Counts {
  claim if succeeds { result.entered == today }
  claim if succeeds {
    Date.parse(@through.trim()) == result.through and @since <= result.through
  }

  // Each page gets the numbers that were typed in its own row.
  claim if succeeds {
    result.tallies.size == @rows.size and every page, tally in result.tallies {
      fields.whole_number(@rows[page].visitors, 0, max_visitors) == tally.visitors
        and fields.whole_number(@rows[page].installs, 0, tally.visitors) == tally.installs
    }
  }

  through = Date.parse(@through.trim()) else fail date_problem("Enter the last day as YYYY-MM-DD.")
  if through < @since {
    fail date_problem("Counts can't end before the plan's first day, {@since}.")
  }

  if through > today { fail date_problem("Counts can't go past today, {today}.") }

  var tallies = List<Tally>()
  for page, row in @rows {
    name = page_name(page)
    visitors = read_count(row.visitors, visitors_field(page), "{name}'s visitors", max_visitors)
    installs = read_count(row.installs, installs_field(page), "{name}'s installs", visitors)
    tallies.push(Tally { visitors, installs })
  }

  Counts { through, entered: today, tallies }
}
