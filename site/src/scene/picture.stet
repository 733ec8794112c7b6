// One frame, from the back to the front.
import browser
import ../rules/motion
import ../rules/setup { Setup }
import ../rules/street { Street }
import ../rules/walk { Walk }
import ./bathtub
import ./camera { Camera }
import ./handles
import ./ink { Pen, at }
import ./light { Light }
import ./pavement
import ./pose
import ./sky
import ./town
import ./water

// `clock` is in seconds, and moves the things that have nothing to do with the walk.
pub data Scene { camera: Camera, street: Street, light: Light, clock: F64 }

pub fn draw_waiting(pen: Pen, scene: Scene, setup: Setup) {
  draw_street(pen, scene)
  draw_tub(pen, scene, pose.waiting(scene.street, setup))
  handles.draw(pen, setup)
}

pub fn draw_walking(pen: Pen, scene: Scene, walk: Walk, time: Int) {
  draw_street(pen, scene)
  for contact in walk.contacts_by(time) { pavement.draw_footprint(pen, scene.street, contact) }
  draw_tub(pen, scene, pose.during(scene.street, walk, time))
  water.draw_splashes(pen, scene.street, walk, time)
}

fn draw_street(pen: Pen, scene: Scene) {
  Scene { camera, street, light, clock } = scene
  sky.draw(pen, camera, light, clock)
  town.draw_houses(pen, camera, street, light)
  town.draw_wall(pen, camera, street)
  pavement.draw(pen, camera, street, clock)
  wash(pen, camera, light.shade)
  town.draw_lamps(pen, camera, street, light)
  town.draw_flag(pen, street, clock)
}

fn wash(pen: Pen, camera: Camera, color: Str) {
  size = camera.bottom_right() - camera.top_left()
  ink.box(pen, camera.top_left(), size.x, size.y, color)
}

fn draw_tub(pen: Pen, scene: Scene, posed: pose.Pose) {
  x = posed.hip.x
  if x < scene.street.length {
    ink.placed(pen, pavement.over(scene.street, x, 0.0), -scene.street.slope.atan(), () => {
      ink.oval(pen, at(0.0, 0.0), 0.75, 0.1, "#26304a22")
    })
  }

  // A floating tub rides the swell.
  swell = if motion.is_afloat(scene.street, x) {
    0.03 * (x * 4.0 - scene.clock * 2.0).sin()
  } else {
    0.0
  }

  ink.placed(pen, at(0.0, swell), 0.0, () => bathtub.draw(pen, posed, scene.clock))
  water.draw_harbor(pen, scene.camera, scene.street, scene.light, scene.clock)
}
