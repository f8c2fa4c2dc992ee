// Keeps the canvas up to date. It draws when the scene changes, and every frame while mud is
// flying.
import browser
import ../draw/pens
import ../draw/picture
import ../draw/splashes { Splash }
import ../state/scene

pub fn keep_drawn(canvas: HTMLCanvasElement) {
  pen = pens.pen_of(canvas) else return
  var shown = copy scene.current
  var flying = List<Splash>()
  picture.draw(pen, shown)
  loop {
    if flying.is_empty() {
      await until scene.current != shown
    } else {
      _ = await Window.next_frame()
    }

    now = Clock.monotonic()
    if not Window.matches_media("(prefers-reduced-motion: reduce)") {
      landed = scene.current.prints.filter(print => not shown.prints.has(print))
      flying.append(landed.map(print => Splash { print, started: now }))
    }

    flying.retain(splash => not splash.is_over(now))
    shown = copy scene.current
    picture.draw(pen, shown)
    for splash in flying { splash.draw(pen, now) }
  }
}
