// The guest at the table, wearing the hat.
import ../rules/hat { closest_approach, ear, feeds, mouth }
import ../rules/joints { joints_at }
import ../rules/linkage { Linkage }
import ../rules/motion { Angle }
import ../rules/point { Point }
import ../state/bench
import ../state/crank
import ./comparison { Pins }
import ./guest { Guest, Mood, Portrait, wearer_of }
import ./mechanism { Mechanism }
import ./picture { Picture }
import ./scenery { Brim, Felt, Lining, Tablecloth, Tureen, Wallpaper }
import ./sketch { translate }
import ./spoon { Spoon }
import ./wheel { Wheel, winding }

// How far the crank turns while a spoonful is being splashed or swallowed.
const delivery_degrees = 80.0

data Delivery { target: Point, angle: Angle }

fn delivery_of(linkage: Linkage) -> Delivery? {
  for target in [mouth, ear] {
    if feeds(linkage, target) {
      return Delivery { target, angle: closest_approach(linkage, target).angle }
    }
  }

  none
}

// Once the felt is off, the hat follows what's done on the pegboard.
live worn = if bench.is_matching { bench.current.hat.linkage } else { bench.board }

// The soup is turned off while the hat is being repaired.
live has_soup = bench.current.stage != :repairing or crank.is_on_trial

pub view HatPicture() {
  live wheel_hold = winding()

  wearer = wearer_of(bench.pick.id())
  label = if bench.pick is :rack(number) { "No. {number}" } else { "One-off" }

  <Picture
    id="hat"
    role="img"
    aria-label="{wearer.title}, wearing the soup hat"
    on.pointerdown={@wheel_hold.grab(event)}
    wheel={@wheel_hold}
  >
    <Diner wearer={wearer} worn={@worn} has_soup={@has_soup} is_covered={bench.is_matching}/>
    <Felt label={label} is_lifted={not bench.is_matching}/>
    <Tureen/>
    if bench.current.stage == :served { <Hearts/> }
    <Pins radius={0.36}/>
  </Picture>
}

// The guest and the machine. The children are drawn on the hat's lining, behind the rods.
pub view Diner(wearer: Guest, worn: Linkage, has_soup: Bool, is_covered: Bool, children: view()) {
  live delivery = delivery_of(worn)
  live since_delivery = (crank.degrees - F64(@delivery?.angle else 0)).floor_mod(360.0)
  live is_delivering = has_soup and @delivery is not none and @since_delivery < delivery_degrees

  live mood: Mood = if has_soup and @delivery?.target == mouth {
    if 15.0 < @since_delivery < 280.0 { :content } else { :eager }
  } else if @is_delivering {
    :splashed
  } else {
    :wary
  }

  joints = joints_at(worn, crank.degrees)
  is_spoon_full = has_soup and not @is_delivering

  <Wallpaper/>
  <Portrait guest={wearer} mood={@mood} spoon={joints.spoon}/>
  <Tablecloth/>
  <Wheel/>
  <Lining/>
  children()
  if is_covered {
    <Spoon elbow={joints.link_end} bowl={joints.spoon} is_full={is_spoon_full}/>
    <Brim/>
  } else {
    <Brim/>
    <Mechanism linkage={worn} degrees={crank.degrees} is_spoon_full={is_spoon_full}/>
  }
  if @mood == :splashed { <Splash progress={@since_delivery / delivery_degrees}/> }
}

// Drops fly out of the ear and fall, as `progress` goes from 0 to 1.
view Splash(progress: F64) {
  <g class="splash" transform={translate(ear)} opacity={min(1.0, 3.0 * (1.0 - progress))}>
    <path d="M0 0v{2.2 * progress}"/>
    <circle r="0.4"/>
    for drop in 0..6 {
      (across, up) = (0.8 * F64(drop) - 2.8, 2.0 + F64(drop * 2 % 3) * 1.3)
      <circle cx={across * progress} cy={(6.0 * progress - up) * progress} r="0.2"/>
    }
  </g>
}

view Hearts() {
  for index, (x, y) in [(11.2, 13.6), (12.9, 11.8), (-1.4, 13.0), (-3.1, 15.0), (13.0, 15.8)]
      key index {
    <g transform="translate({x} {y})">
      <path
        class="heart"
        style.animation-delay="{index * -600}ms"
        d="M0 0.7C-1.5 -0.3 -0.5 -1.2 0 -0.4C0.5 -1.2 1.5 -0.3 0 0.7Z"
      />
    </g>
  }
}
