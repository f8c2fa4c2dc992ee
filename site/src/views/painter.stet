// Redraws the mat as the game goes on. Nothing is drawn while nothing changes.
import browser
import ../draw/geometry
import ../draw/pens { Pen }
import ../draw/picture
import ../draw/splashes { Splash }
import ../state/scene

pub fn draw_each_scene(pen: Pen) {
  loop {
    shown = copy scene.current
    picture.draw(pen, shown)
    await until scene.current != shown
  }
}

// Flying mud has a canvas of its own, so that the prints aren't drawn again in every frame.
pub fn splash_each_print(pen: Pen) {
  var seen = copy scene.current.prints
  var flying = List<Splash>()
  loop {
    if flying.is_empty() {
      await until scene.current.prints != seen
    } else {
      _ = await Window.next_frame()
    }

    now = Clock.monotonic()
    landed = scene.current.prints.filter(print => not seen.has(print))
    seen = scene.current.prints
    flying.append(landed.map(print => Splash { print, started: now }))
    flying.retain(splash => not splash.is_over(now))
    pen.clear_rect(0, 0, geometry.width, geometry.height)
    for splash in flying { splash.draw(pen, now) }
  }
}
