import ../rules/setup as setups
import ../rules/streets { Place }

test "a boot that's down is drawn on its footprint" {
  street = Place.lather.street()
  walk = Walk(street, setups.opening)
  for contact in walk.contacts {
    pose = during(street, walk, contact.landed + 100)
    boot = if contact.foot == :left { pose.left } else { pose.right }
    expect boot.sole == at(contact.x, -0.2 * contact.x)
  }
}
