// Tests the options and the settings. The other tests of the whole command are in end_to_end/, by
// subject.
import server/scenarios { Peers, run_command }
import ./end_to_end/harness { asked, expect_failure, with_servers }
import ./fake_servers { Servers }

with scenarios
with Peers = Servers {}

// Only this file can name `main`, so every test of the whole command starts here.
pub fn with_settings(variables: [Str], story: fn()) {
  scenarios.run(main, autostart: false, settings: variables, story)
}

test "a missing setting is named" {
  with_settings([], () => expect_failure(run_command(""), 2, "PLEDGES_URL"))
}

test "a daily limit that isn't a count, or a misspelled option, is named" {
  (command, option) = each(
    ("--daily-limit -1", "--daily-limit"),
    ("--daily-limit 1.5", "--daily-limit"),
    ("--colect", "--colect"),
  )
  with_settings([], () => expect_failure(run_command(command), 2, option))
}

test "a minimum can't be negative, or have more than two decimals" {
  with_servers(() => {
    minimum = each("-1", "-0.01", "1.005", "1.000", "1e-3", "one")
    expect_failure(run_command("--minimum {minimum}"), 2, "--minimum")
  })
}

test "filler is a whole number of grams from 0 to 10,000" {
  with_servers(() => {
    grams = each("10001", "12.5", "-1", "100.0", "1e2", "1,000", "100g", "99999999999999999999", "")
    expect_failure(run_command("--filler {grams}"), 2, "--filler")
    expect asked().is_empty()
  })
}
