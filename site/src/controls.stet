// What passes between the page and the game: orders one way, and a report the other.
import shading { Vec2, vec2 }
import extra/gestures
import widgets/shortcuts { Command }
import ./game { Order, Report, first_hand }
import ./sewer/layout { cell_under, middle_of }
import ./viewport { Viewport }

pub const commands: List<Command<Order>> = [
  Command { id: :choose(:pick), label: "Take the pick", keys: "1" },
  Command { id: :choose(:jet), label: "Take the jet", keys: "2" },
  Command { id: :swing_gate, label: "Shut or open the gate", keys: "g" },
  Command { id: :winch, label: "Winch a chunk up the manhole", keys: "w" },
  Command { id: :call_crew, label: "Call or dismiss the crew", keys: "c" },
  Command { id: :plan, label: "Plan, or start work", keys: "p" },
  Command { id: :undo, label: "Undo a stroke of chalk", keys: "z" },
]

// The two fingers of a pinch land within this long of each other.
const pinch_gap = 150ms

const zoom_step: F32 = 1.25

pub var report: Report? = none
pub var viewport = Viewport()

var orders: List<Order> = []
var keys = shortcuts.Listener()
var pointers = gestures.Pointers.new()

// Where the tool was last sent, by the pointer or the keys.
var hand = first_hand

// Whether the pointer that's down is using a tool, and not moving the view.
var is_working = false

// A lone finger's orders, while it may yet turn out to be half of a pinch.
var held_back: List<Order>? = none

pub fn send(order: Order) { @orders.push(order) }

pub fn take_orders() -> List<Order> { @orders.take() }

pub fn publish(latest: Report) { @report = latest }

// The list of streets counts as a text field, but there's nothing to type on this page.
pub fn press_key(event: KeyEvent) {
  order = @keys.press(KeyEvent { ..event, in_text_field: false }, commands) else return
  if not event.repeat { send(order) }
}

// While the scene has the focus, the arrows move the tool and Space uses it. The view follows it.
pub fn steer(event: KeyEvent, canvas: Vec2) {
  if event.ctrl or event.meta or event.alt { return }
  match event.key {
    " " => if not event.repeat and not is_looking_around() { send(:press(@hand)) }
    "ArrowLeft" => nudge(canvas, vec2(-1, 0))
    "ArrowRight" => nudge(canvas, vec2(1, 0))
    "ArrowUp" => nudge(canvas, vec2(0, -1))
    "ArrowDown" => nudge(canvas, vec2(0, 1))
    "+" | "=" => @viewport.center_on(canvas, @hand, zoom_step)
    "-" => @viewport.center_on(canvas, @hand, 1 / zoom_step)
    else => return
  }

  event.prevent_default()
}

fn nudge(canvas: Vec2, step: Vec2) {
  @hand = middle_of(cell_under(@hand + step))
  @viewport.center_on(canvas, @hand, 1)
  send(:point(@hand))
}

// One finger, or the main button, uses the tool. Two fingers, or another button, move the view.
pub fn press(event: PointerEvent) {
  @pointers.press(event)
  @is_working = event.button == 0 and @pointers.count() == 1
  if not @is_working { return look_around() }
  if event.touch { wait_for_second_finger() }
  send_or_hold_back(:press(place_of(event)))
}

// Ends the stroke or the spray. From here on, a drag moves the view.
fn look_around() {
  (@is_working, @held_back) = (false, none)
  send(:release)
}

fn is_looking_around() -> Bool { @pointers.count() > 0 and not @is_working }

action wait_for_second_finger() {
  restart if running

  @held_back = List<Order>()
  await sleep(pinch_gap)
  stop_holding_back()
}

fn send_or_hold_back(order: Order) {
  if order is :press(at) | :point(at) { @hand = at }
  if edit @held_back is some(waiting) { waiting.push(order) } else { send(order) }
}

fn stop_holding_back() {
  if @held_back.take() is some(waiting) { @orders.append(waiting) }
}

pub fn move(event: PointerEvent) {
  // While one button is down, the browser tells of another as a move, and not as a press.
  if @is_working and event.button > 0 { look_around() }
  motion = @pointers.move(event)
  if @is_working or @pointers.count() == 0 {
    send_or_hold_back(:point(place_of(event)))
  } else if motion is some(gesture) {
    follow(event, gesture)
  }
}

pub fn lift(event: PointerEvent) {
  @pointers.lift(event)
  @is_working = false
  stop_holding_back()
  send(:release)
}

pub fn turn_wheel(event: PointerEvent) {
  event.prevent_default()
  follow(event, gestures.wheel(event, always_zooms: true))
}

fn follow(event: PointerEvent, motion: gestures.Motion) {
  to = vec2(F32(motion.x), F32(motion.y))
  @viewport.follow(size_of(event), to - vec2(F32(motion.dx), F32(motion.dy)), to, F32(motion.scale))
}

fn size_of(event: PointerEvent) -> Vec2 {
  vec2(F32(max(event.width, 1.0)), F32(max(event.height, 1.0)))
}

fn place_of(event: PointerEvent) -> Vec2 {
  @viewport.place_under(size_of(event), vec2(F32(event.x), F32(event.y)))
}
