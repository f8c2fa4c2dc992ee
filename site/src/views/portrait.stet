import browser
import ../draw/soles
import ../rules/prints { Facing }
import ../rules/visitors { Visitor }
import ./canvases { keep_painted }

pub view Portrait(visitor: Visitor, facing: Facing = :door) {
  <canvas
    key={visitor}
    class="portrait"
    width="240"
    height="240"
    aria-hidden="true"
    style.rotate="{90 * Int(facing)}deg"
    on.mount={await keep_painted(element, pen => soles.draw_portrait(pen, visitor))}
  ></canvas>
}
