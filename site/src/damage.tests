// Each way in which one game of a save can be damaged, while the others are whole.
import json
import test_tabs { css, open_blank_tab }
import ./helpers { mark_at }
import ./rules/progress { Progress }
import ./rules/samples { sample_progress, saved_entries }

with test_tabs

table Damage    | whole: Str | damaged: Str {
  out_of_range  | "[90,"     | "[999,"
  unknown_word  | "served"   | "souped"
  missing_field | `"marks"`  | `"sparks"`
  wrong_type    | "false"    | "null"
  not_json      | "200"      | "2o0"
  lost_quote    | `"stage"`  | `stage"`
  lost_bracket  | "200]"     | "200"
  stray_bracket | `"handle"` | `]}]"handle"`
  cut_short     | "false}]"  | "fa"
}

type Arrival = before_opening | heard | unheard

test "whatever is wrong with one game, the others are shown and go on being saved" {
  set_time_limit(120s)
  (damage, victim, arrival) = (each(Damage.all), each(1..=3), each(Arrival.all))
  var entries = saved_entries(sample_progress())
  entries[victim - 1] = entries[victim - 1].replace(damage.whole, damage.damaged)
  damaged = "\{\"games\":[{entries.join(",")}]\}"

  tab = open_blank_tab()
  if arrival == :before_opening { tab.store(:local, "soup-hat", damaged) }
  tab.visit("/?hat=4")
  was_told = tab.count(css(".damaged")) == 1
  if arrival != :before_opening {
    tab.store(:local, "soup-hat", damaged, is_heard: arrival == :heard)
  }

  mark_at(tab, [45])
  expect tab.count(css(".damaged")) == 0 and tab.stored(:local, "soup-hat.unread") == damaged
  kept = json.decode<Progress>(tab.stored(:local, "soup-hat") else "")
  expect kept.games.get(4)?.marks == [45]
  tab.click("Hat 4 of 20")
  for number, game in sample_progress().games {
    expect kept.games.get(number) == if number == victim { none } else { some(game) }
    stars = if number == victim { 0 } else { 4 - number }
    expect tab.is_visible("Hat {number}, {stars.with_noun("star", "stars")}")
  }

  expect was_told == (arrival == :before_opening)
}
