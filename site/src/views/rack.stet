// The dialog in which another hat is chosen.
import icons { Icon }
import widgets/dialog
import ../rules/dealer { HatNumber, Shelf, hat_count, hats_per_shelf }
import ../state/address
import ../state/navigation
import ../state/save
import ./hatbox { Hatbox }
import ./stars { Stars }

pub view Rack(on.close) {
  <dialog.Dialog aria-label="The hat rack" on.close={on.close()}>
    <h2>"The hat rack"</h2>
    <p class="total">
      "You have {save.progress.stars()} of {hat_count * 3} stars. The thicker the soup, the less you're told."
    </p>
    for index, shelf in Shelf.all key index {
      <div class="shelf">
        <div class="label">
          <h3>{shelf.title} <small>"{shelf.hidden_count()} unknown parts"</small></h3>
          <button
            class="small"
            aria-label="A fresh hat from the {shelf.title} shelf"
            on.click={
              navigation.take_fresh_hat(shelf)
              on.close()
            }
          >
            "A fresh hat"
          </button>
        </div>
        for place in 1..=hats_per_shelf {
          <ShelvedHat number={index * hats_per_shelf + place} on.choose={on.close()}/>
        }
      </div>
    }
    <a class="button make" href={address.workshop} on.click={on.close()}>
      <Icon name={icons.hammer}/>"Make a hat"
    </a>
    <Hatbox on.choose={on.close()}/>
    <footer><button on.click={on.close()}>"Close"</button></footer>
  </dialog.Dialog>
}

view ShelvedHat(number: HatNumber, on.choose) {
  stars: Int = save.progress.rating(number) else 0

  <a
    href={address.link_to(number)}
    aria-label="Hat {number}, {stars.with_noun("star", "stars")}"
    aria-current={if address.place == :hat(:rack(number)) { "page" } else { "false" }}
    on.click={on.choose()}
  >
    <svg viewBox="0 0 40 28" aria-hidden="true">
      <path class="felt" d="M8 23L7 2Q20 0 33 2L32 23H39Q39 27 33 27H7Q1 27 1 23Z"/>
      <path class="band" d="M7.8 19H32.2L32 23H8Z"/>
      <text x="20" y="15">"{number}"</text>
    </svg>
    <Stars count={stars}/>
  </a>
}
