// The address holds the street and the dials of the latest walk, so it can be reloaded or shared.
import browser
import router
import widgets/toasts
import ./game
import ./rules/setup { Dial }
import ./rules/streets { Place }

// Whatever can't be read is left as it was, and a number is moved to the nearest notch.
task follow_address {
  if Place.from_name(router.query("street") else "") is some(place) { game.go_to(place) }
  for dial in Dial.all {
    if router.query(dial.name)?.to_int() is some(tenths) { game.turn(dial, tenths) }
  }
}

task record_walk {
  run while game.walk is not none
  restart on game.place, game.setup

  write_address()
}

fn write_address() {
  (street, dials) = (game.place.name, game.setup)
  router.replace(
    "?street={street}&angle={dials.angle}&stiffness={dials.stiffness}&shove={dials.shove}"
  )
}

pub action share() {
  skip if running

  write_address()
  await next_draw()
  if await Clipboard.write(window.location.href) {
    toasts.show("Link copied. It opens this street with these dials.", kind: :success)
  } else {
    toasts.show("This browser wouldn't copy the link, but it's in the address bar.", kind: :warning)
  }
}
