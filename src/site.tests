import ./samples { demo_site, site_json }

test "times and energy follow from the site's numbers" {
  site = demo_site()
  expect site.round_trip_ms(3000) == 4000
  expect site.modem.air_ms(15) == 150
  expect site.modem.air_ms(14) == 147  // Part of a millisecond counts as a whole one.
  expect site.instruments["probe"].battery.cost_mj(2) == 300 + 19 * 40
}

test "an action is unsafe to repeat unless the site says otherwise" {
  expect demo_site().instruments["lander"].actions["drop_weight"]
    == Action { code: 2, safe_to_repeat: false, depends_on: none }
}

fn problem_after(before: Str, after: Str) -> Text {
  _ = json.decode_strict<Site>(site_json.replace(before, after)) catch e { return "{e}" }
  "none"
}

test "a site that contradicts itself is refused" {
  (before, after, problem) = each(
    (`"address": 2`, `"address": 1`, "two instruments have the same address"),
    (`"interval": 2`, `"interval": 1`, "two settings have the same code"),
    (`"code": 2`, `"code": 1`, "two actions have the same code"),
    (`["gain"]`, `["gian"]`, "an action depends on a setting that"),
    (`"range_m": 3000`, `"range_m": 10001`, "beyond the modem's reach_m"),
    (`2400`, `0`, "bits_per_second"),
    (`2400`, `2400, "frame_bytes": 14`, "frame_bytes"),
  )

  expect problem_after(before, after).contains(problem)
}
