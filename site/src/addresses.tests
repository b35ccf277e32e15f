// Hats that come in an address.
import test_tabs { css, wait }
import ./helpers {
  copy_first_hat, crank_hat, hatbox, mark_at, marks, notes, open_page, open_parts, open_rack,
  report, rocker_hat, run_trial, saved_by,
}

with test_tabs

const refusal = "That address isn't a hat."

test "a wrapped hat is played by the rack's rules, and its stars aren't among the sixty" {
  set_time_limit(120s)
  tab = open_page(crank_hat)
  expect tab.count(css(".cover")) == 1 and tab.count(css(".lifted")) == 0
  expect notes(tab) == "E2 I3 2 3 5 8 right" and open_parts(tab) == ["Crank"]
  expect tab.address() == crank_hat and not tab.is_visible(refusal)
  tab.click("Crank shorter")
  run_trial(tab, "Compare a full turn")
  expect report(tab)
    == "It's a match! Now move one pivot until the blue path touches the green mouth."
  tab.click("Ask the inventor")
  tab.click("Show me")
  expect tab.is_visible("The inventor says: “Try the crank pivot in E3.”")
  tab.type("Crank pivot row", "3")
  run_trial(tab, "Serve dinner")
  tab.reload()
  expect tab.name_of(css(".dinner .stars")) == "2 of 3 stars"
  expect hatbox(tab) == ["Hearty Busby 9703: Homemade, 1 hidden part, 2 of 3 stars"]
  open_rack(tab)
  expect tab.has_text(css(".total"), "You have 0 of 60 stars.")
  tab.click("Close")
  tab.click("Make a hat in the workshop")
  expect tab.is_visible("Wrap it up")
}

test "a hat that hides only its elbow starts with it flipped, though that leaves the picture" {
  tab = open_page("/?code=crlqhswwrblv")
  expect notes(tab) == "E2 I3 1 3 5 8 left" and open_parts(tab) == ["Elbow"]
  expect tab.is_visible("Your spoon leaves the picture.")
}

test "a hat whose every wrong crank jams opens jammed, and can still be matched and served" {
  tab = open_page("/?code=bdgcqhdbmbjh")
  expect notes(tab) == "E2 A4 2 3 3 9 left" and tab.has_text(css(".jam"), "Try a shorter crank.")
  tab.click("Crank shorter")
  run_trial(tab, "Compare a full turn")
  tab.type("Rocker pivot column", "C")
  tab.type("Rocker pivot row", "5")
  run_trial(tab, "Serve dinner")
  expect tab.name_of(css(".dinner .stars")) == "3 of 3 stars"
}

test "a match that's made of other parts says so, and the notes then give the hat's own" {
  swapped = "Your parts differ from the hat's, but they move alike."
  tab = open_page(rocker_hat)
  tab.type("Rocker pivot column", "J")
  tab.type("Rocker pivot row", "6")
  tab.click("Rocker shorter")
  expect notes(tab) == "B1 J6 1 5 8 6 right" and not tab.is_visible(swapped)
  run_trial(tab, "Compare a full turn")
  expect report(tab).starts_with("It's a match!") and tab.is_visible(swapped)
  expect notes(tab) == "B1 I6 1 5 7 6 right"
  tab.type("Crank pivot column", "A")
  tab.type("Crank pivot row", "6")
  run_trial(tab, "Serve dinner")
  expect tab.is_visible("Dinner is served!") and not tab.is_visible(swapped)
}

test "a code that's cut short, changed or forged isn't a hat, and changes nothing that's saved" {
  set_time_limit(120s)
  tab = open_page(crank_hat)
  mark_at(tab, [90])
  saved = saved_by(tab)

  // The last two are well spelled, but one doesn't fit the limits and the other hides nothing.
  var addresses: List<Text> = [
    crank_hat[..crank_hat.size - 1],
    "/?code=",
    "/?code",
    "/?code=bdggqmmlqxnl",
    "/?code=bbdlszhzgtjl",
  ]
  for index, other in ["%", "1", "h", "C", "#", "&", "+", "=", "/", "é", "z", "w"] {
    at = "/?code=".size + index
    addresses.push(crank_hat[..at] + other + crank_hat[at + 1..])
  }

  for address in addresses {
    tab.visit(address)
    tab.press("m")
    expect (address, tab.is_visible(refusal), tab.count(css("#hat"))) == (address, true, 0)
    expect saved_by(tab) == saved
  }

  tab.click("Open the rack")
  expect tab.count(css("dialog [aria-current=page]")) == 0
  tab.click("Hat 1, 0 stars")
  expect tab.is_visible("No. 1") and not tab.is_visible(refusal) and tab.count(css("dialog")) == 0
}

test "going back to a bad address calls off a trial" {
  tab = open_page("/?code=soup")
  tab.click("Open the rack")
  tab.click("Hat 1, 0 stars")
  copy_first_hat(tab)
  tab.click("Compare a full turn")
  tab.back()
  wait(5s)
  tab.forward()
  expect report(tab).starts_with("To match")
}

test "a copy of a hat on the rack has a game of its own" {
  (original, copied) = (open_page("/?hat=1"), open_page("/?code=bjmfjpxcvfhz"))
  mark_at(original, [10])
  mark_at(copied, [20])
  for tab in [original, copied] { tab.reload() }
  expect marks(original) == ["10°"]
  expect marks(copied) == ["20°"]
}
