// What's shown once the soup has reached the mouth.
import ../rules/dealer { HatNumber, Shelf, hat_count }
import ../state/address
import ../state/bench
import ../state/consent
import ../state/navigation
import ../state/save
import ./guest { wearer_of }
import ./stars { Stars }

table praise(stars: Int) -> Str {
  3    => "You worked it all out without a hint."
  2    => "It took you just one hint."
  else => "You had some help, but the soup was still warm."
}

action play_again() {
  skip if running

  detail = if bench.pick is :rack(_) {
    "You'll give up its stars until it's repaired."
  } else {
    "You'll give up its stars until it's repaired, and it leaves your hatbox until your next move."
  }

  is_accepted = await consent.agrees("Break this hat again?", detail: detail, accept: "Break it")
  if is_accepted { bench.start_over() }
}

pub view Dinner() {
  <div class="dinner">
    <div class="award"><Stars count={bench.current.rating()}/></div>
    <h2>"Dinner is served!"</h2>
    <p>{praise(bench.current.rating())}</p>
    <div class="choices">
      match bench.pick {
        :rack(number) => <NextOnRack after={number}/>
        :parcel(parcel) => <NextBeyondRack origin={parcel.shelf()}/>
      }
      <button class="ghost" on.click={play_again()}>"Play again"</button>
    </div>
  </div>
}

view NextOnRack(after: HatNumber) {
  if save.progress.next_unserved(after) is some(next) {
    <a class="button primary" href={address.link_to(next)}>"Next: {wearer_of(next).title}"</a>
  } else {
    <strong>"All {hat_count} hats are repaired, and every ear is dry."</strong>
  }
}

view NextBeyondRack(origin: Shelf?) {
  if origin is some(shelf) {
    <button class="primary" on.click={navigation.take_fresh_hat(shelf)}>
      "Another {shelf.title} hat"
    </button>
  } else {
    <a class="button primary" href={address.workshop}>"Make a hat in the workshop"</a>
  }
}
