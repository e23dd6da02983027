// What a scene teaches one reader. The scene's screen and its editor both show this.
import icons { Icon }
import ../../share/exposure { Reader }
import ../../share/script { Line }
import ../../src/secrets { Tracked }
import ./insiders { is_on_list }
import ./marks

pub view Lessons(reader: Reader, lines: [Line], tracked: [Tracked], is_closed: Bool) {
  live told = tracked.filter(secret => reader.first_giveaway(lines, secret.id) is not none)

  <ul class="lessons">
    for secret in @told {
      if is_on_list(secret, reader.id) {
        <li class="note">
          <Icon name={icons.eye}/><span>"Already knows “{secret.details.title}”"</span>
        </li>
      } else if is_closed {
        <li class="note">
          <Icon name={icons.eye_off}/>
          <span>"Never opened the line that gives away “{secret.details.title}”"</span>
        </li>
      } else if reader.first_giveaway(lines, secret.id) is some(giveaway) {
        <li class="note secret">
          <Icon name={icons.key_round}/>
          <span>"Learns “{secret.details.title}” from {marks.how(giveaway.reason)}"</span>
        </li>
      }
    }
    if @told.is_empty() {
      <li class="note"><Icon name={icons.eye_off}/><span>"Gets no secrets"</span></li>
    }
  </ul>
}
