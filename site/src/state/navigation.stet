// Going from one hat to another, which is always done by way of the address.
import random
import router
import ../rules/dealer { Shelf }
import ../rules/fresh { unplayed_hat }
import ./address
import ./bench
import ./crank
import ./save

// The address always names the hat, so that it can be shared, and Back and reloading work.
task follow_address {
  restart on router.url

  match address.place {
    :hat(asked) => if asked != bench.pick {
      bench.load(asked)
      crank.show_off()
    }
    :any_hat => router.replace(address.link_to(bench.pick.id()))
    :workshop | :bad_code => bench.interrupt()
  }
}

pub fn take_fresh_hat(shelf: Shelf) {
  var rng = random.new(Random.bytes(8).load_le64(0))
  router.push(address.link_to(unplayed_hat(shelf, save.progress.games.keys(), edit rng).serial))
}
