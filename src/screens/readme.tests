// The example in README.md, key for key. Change the two together.
import system { FakeDisk }
import ./user { User, clear, enter, save, written_summary }

with Fs, Disk, FileInfo, FileControl = FakeDisk.new()

fn with_enter_after_each(typed: [Str]) -> Text { typed.join(enter) + enter }

test "the example in README.md runs as shown" {
  var user = User.new()
  _ = user.press(with_enter_after_each(["Spring screenshots", "1000", "30", "10", "2"]))
  form = user.press(enter + clear + "2026-12-01")
  expect form.contains("Run it for 2 weeks") and form.contains("needs 4,558 visitors")
  counts = with_enter_after_each(["2026-12-14", "5000", "1500", "5000", "1520", "5000", "1700"])
  _ = user.press("{save}c{clear}{counts}{save}wq")
  expect user.session.has_quit()
  expect written_summary().starts_with("""
    Spring screenshots: results through 2026-12-14
    ----------------------------------------------

    Winner: Alternative 2. It gets more installs per visitor than the current
    page.

    The plan was saved on 2027-01-08, after the experiment had begun.

    ✓ Sample: 5,000 of 4,558 visitors on the least visited page.
    ✓ Duration: 14 of 14 full days (2026-12-01 to 2026-12-14).
    ✓ Traffic split: no sign of uneven traffic (p = 1.000).

    Page           Visitors  Installs    Rate  Difference    95% interval
    Current page      5,000     1,500  30.00%
    Alternative 1     5,000     1,520  30.40%       +0.40  -1.66 to +2.46
    Alternative 2     5,000     1,700  34.00%       +4.00  +1.91 to +6.09
    """)
}
