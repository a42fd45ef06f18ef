import icons { Icon }
import ../signs { Sign }

pub view Signposts(signs: List<Sign>) {
  for k, sign in signs key k {
    <div
      class="sign"
      class.pointer={sign.way is not none}
      class.farmers={sign.subject is :farmers_gate}
      style.left="{sign.at.x.round_to(1)}px"
      style.top="{sign.at.y.round_to(1)}px"
    >
      if sign.way is some(way) {
        <span style.rotate="{way.y.atan2(way.x).round_to(2)}rad">
          <Icon name={icons.arrow_right}/>
        </span>
      }
      match sign.subject {
        :ring(sheep) => if sign.way is none { "{sheep}" } else { "{sheep} sheep" }
        :farmers_gate => "Farmer's gate"
      }
    </div>
  }
}
