// Follows each press of a mouse, a pen or a finger, from start to end:
//
// 1. The window hears it begin, notes the button that's under it, and holds the page still.
// 2. The mat or a card hears it next, unless it's the second half of a double click. On the mat
//    it's a gesture at once. On a card it's a tap until it leaves, and then it carries that card's
//    sole.
// 3. It's let go, which ends its gesture or its tap.
// 4. Its click is dropped if another button has come under it. Then the page may move again.
//
// The code for any press comes first, then the mat's, and then the cards'. What a gesture does to
// the game is in state/gesture.stet.
import browser
import page
import extra/sortable/dragging
import ../draw/geometry { Point }
import ../rules/visitors { Visitor }
import ../state/commands
import ../state/gesture
import ./steady

// Any press

// A click outside a dialog closes it, as its button would.
const buttons = "button, dialog"

// A finger's click comes a moment after it lifts, and goes to whatever is there by then.
const wait_for_click = 150ms

// The second half of a double click comes this soon after the first, and this near to it.
const double_ms = 500.0
const double_pixels = 24.0

// A point of the window, and the button that was there.
data Spot { point: Point, button: Element? }

data Click { spot: Spot, time_stamp: F64 }

// Where the latest press began. A press lasts until its click, or until none can still come.
var pressed: Spot? = none

var pointers_down = Set<Int>()

// The latest click on a button, which may turn out to be the first half of a double.
var last_click: Click? = none

pub fn watch() {
  window.on_pointerdown(event => begin(event), capture: true)
  window.on_pointerup(event => let_go(event), capture: true)
  window.on_pointercancel(event => let_go(event), capture: true)
  window.on_click(event => hear_click(event), capture: true)

  // The page isn't told when a button is let go over the browser's own menu.
  window.on_pointermove(event => if event.buttons == 0 { let_go(event) }, capture: true)
}

fn begin(event: browser.PointerEvent) {
  finish_soon.stop()
  if @pressed is none { steady.hold_heights() }
  if event.is_primary { @pointers_down.clear() }
  @pointers_down.add(event.pointer_id)
  point = Point { x: event.client_x, y: event.client_y }
  @pressed = Spot { point, button: button_at(point) }
}

fn let_go(event: browser.PointerEvent) {
  if not @pointers_down.has(event.pointer_id) { return }
  @pointers_down.swap_remove(event.pointer_id)
  if @pointers_down.is_empty() { finish_soon() }
}

fn hear_click(event: MouseEvent) {
  is_by_key = event.detail == 0
  if @pressed is some(spot) {
    // A key or another tab can put a different button under a finger.
    if not is_by_key and spot.has_changed() { event.stop_propagation() }
    if @pointers_down.is_empty() { finish() }
  }

  if not is_by_key and event.target_element?.closest(buttons) is some(button) {
    point = Point { x: event.client_x, y: event.client_y }
    @last_click = Click { spot: Spot { point, button }, time_stamp: window.performance.now() }
  }
}

action finish_soon() {
  restart if running

  await sleep(wait_for_click)
  finish()
}

fn finish() {
  @pressed = none
  steady.free_heights()
}

// Whether this press was meant for a button that the last click took from under the pointer. Stet
// drops the click of such a press, but the mat and the cards don't wait for one. It goes by when
// the press was made, since opening a case can keep the page busy for half a second.
fn is_second_half(event: PointerEvent) -> Bool {
  first = @last_click else return false
  event.time_stamp - first.time_stamp <= double_ms
    and first.spot.point.distance_to(point_of(event)) <= double_pixels
    and first.spot.has_changed()
}

fn Spot.has_changed(self) -> Bool { button_at(@point) != @button }

fn button_at(point: Point) -> Element? {
  (try document.element_from_point(point.x, point.y)).closest(buttons)
}

fn point_of(event: PointerEvent) -> Point { Point { x: event.client_x, y: event.client_y } }

// A press on the mat

// The pointer that's pressing the mat. Any other, such as a second finger, is ignored meanwhile.
var mat_pointer: Int? = none

fn is_another(event: PointerEvent) -> Bool { @mat_pointer is some(id) and id != event.id }

pub fn press_mat(event: PointerEvent) {
  if is_another(event) or is_second_half(event) { return }
  if event.button == 0 { @mat_pointer = event.id }
  move_on_mat(event)
  if event.button == 0 { gesture.press() }
  if event.button == 2 { commands.run(:turn) }
}

pub fn move_on_mat(event: PointerEvent) {
  // A finger can't hover, so if none is pressing the mat, this one's press was ignored.
  if is_another(event) or (event.touch and @mat_pointer is none) { return }
  square = geometry.square_under(Point { x: event.x, y: event.y }, event.width)
  gesture.point_at(square, can_hover: not event.touch)
}

pub fn leave_mat(event: PointerEvent) {
  if @mat_pointer is none and not event.touch { gesture.point_at(none) }
}

pub fn release_mat(event: PointerEvent, is_canceled: Bool = false) {
  if @mat_pointer != event.id { return }
  @mat_pointer = none
  if is_canceled { gesture.cancel() } else { gesture.release() }
}

// A press on a card

// A browser gives a card the touches that just miss it. So a press hasn't left its card while it's
// within this many pixels of where it began.
const near_miss = 8.0

data Tap { visitor: Visitor, pointer: Int, start: Point }

// The latest press of a card, unless it has left that card. Leaving is what makes it a drag, and
// the helper's lift only means that it isn't a swipe.
var tap: Tap? = none

live drag = dragging.drag<Visitor>(
  on.lift: follow_drag(),
  on.follow: follow_drag(),
  on.drop: drop(),
  on.cancel: gesture.cancel(),
)

pub fn press_card(visitor: Visitor, event: PointerEvent) {
  if is_second_half(event) { return }

  // A finger leaves the cursor where it last touched the mat, and the new sole would appear there.
  gesture.cancel()
  gesture.point_at(none)
  if @drag.begin(visitor, event.handle) {
    @tap = Tap { visitor, pointer: event.id, start: point_of(event) }
  }
}

// Whether a finger that moves on a card is dragging it, and so mustn't scroll the page.
pub fn is_card_lifted() -> Bool { @drag.is_lifted }

fn follow_drag() {
  point = Point { x: @drag.pointer.x, y: @drag.pointer.y }
  if @tap is some(tap) {
    if tap.covers(point) { return }
    gesture.carry_in(tap.visitor)
    @tap = none
  }

  box = page.rect("#mat") else return
  square = geometry.square_under(Point { x: point.x - box.x, y: point.y - box.y }, box.width)
  gesture.point_at(square, can_hover: false)
}

fn Tap.covers(self, point: Point) -> Bool {
  // If another tab has finished the placing, there's no card to drag a sole from.
  card = page.rect("#card-{@visitor.name}") else return true
  is_inside = card.x <= point.x <= card.x + card.width and card.y <= point.y <= card.y + card.height
  is_inside or @start.distance_to(point) < near_miss
}

// Every tap on a card ends here. Most come as a click, as Enter does. The two functions below bring
// those that send no click.
pub fn tap_card(visitor: Visitor) { commands.run(:choose(visitor)) }

// A finger that slips before the helper lifts sends neither a click nor a drop.
pub fn release_card(event: PointerEvent) {
  if event.touch and @tap is some(tap) and tap.pointer == event.id and tap.covers(point_of(event)) {
    tap_card(tap.visitor)
  }
}

// A press that the helper has lifted ends in a drop, even if it never left its card.
fn drop() {
  follow_drag()
  if @tap is some(tap) { return tap_card(tap.visitor) }

  // A sole that never reaches the mat leaves its print where it was.
  if gesture.cursor is none { gesture.cancel() } else { gesture.release() }
}
