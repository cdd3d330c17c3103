// What the mouse, fingers and keys do on the table.
import shading { Vec2, vec2 }
import extra/gestures { Motion, Pointers }
import ./fate { MagnetId }
import ./layout { Spot }
import ./lens { Lens }
import ./lesson { Lesson }
import ./pendulum { mm_per_unit }
import ./square { Point, Square }

// A finger can be this many pixels wide of a magnet, and still pick it up.
const grab_slack = 8

// `at` is in pixels from the top left of a canvas of this `size`.
data Touch { at: Vec2, size: Vec2 }

fn Touch.new(event: PointerEvent) -> Touch {
  Touch { at: vec2(F32(event.x), F32(event.y)), size: vec2(F32(event.width), F32(event.height)) }
}

fn Touch.lens(self, lesson: Lesson) -> Lens { Lens(lesson.camera.in_view, @size) }

fn Touch.on_table(self, lesson: Lesson) -> Point { @lens(lesson).to_table(@at).to_f64() }

fn Touch.magnet(self, lesson: Lesson) -> MagnetId? {
  (lens, field) = (@lens(lesson), lesson.field())
  found = field.magnets[..lesson.layout().spots.size].find_where(magnet => {
    (lens.to_picture(magnet) - @at).length() <= lens.magnet_radius() + grab_slack
  })

  MagnetId.of(try found)
}

pub type Hand { pointers: Pointers, grabbed: MagnetId? = none, hovering: Touch? = none }

pub fn Hand.new() -> Hand { Hand { pointers: Pointers.new() } }

pub fn Hand.press(edit self, event: PointerEvent, lesson: Lesson) {
  if event.button != 0 { return }
  @pointers.press(event)
  @grabbed = if @pointers.count() == 1 { Touch(event).magnet(lesson) } else { none }
}

pub fn Hand.move(edit self, event: PointerEvent, edit lesson: Lesson) {
  @hovering = Touch(event)
  if lesson.tool == :pair and @pointers.count() == 0 { use_tool(Touch(event), edit lesson) }
  motion = @pointers.move(event) else return
  if @grabbed is some(magnet) {
    to = Touch(event).on_table(lesson) * mm_per_unit
    lesson.slide_magnet(magnet, Spot.nearest(to.x, to.y))
  } else {
    drag_view(edit lesson, motion, Touch(event).size)
  }
}

pub fn turn_wheel(event: PointerEvent, edit lesson: Lesson) {
  drag_view(edit lesson, gestures.wheel(event, always_zooms: true), Touch(event).size)
}

// The arrow keys pan, and + and - zoom. They move by a share of the view, whatever its size is.
pub fn steer_by_key(event: KeyEvent, edit lesson: Lesson) {
  motion = gestures.key(event, 1000.0, 1000.0) else return
  event.prevent_default()
  drag_view(edit lesson, motion, vec2(1000, 1000))
}

// An arrow key moves a magnet by a centimeter, or by a millimeter with Shift.
pub fn nudge_by_key(event: KeyEvent, magnet: MagnetId, edit lesson: Lesson) {
  if event.ctrl or event.alt or event.meta { return }
  mm = if event.shift { 1 } else { 10 }
  (across, down) = match event.key {
    "ArrowLeft" => (-mm, 0)
    "ArrowRight" => (mm, 0)
    "ArrowUp" => (0, -mm)
    "ArrowDown" => (0, mm)
    else => return
  }

  event.prevent_default()
  from = lesson.layout().spots[magnet]
  lesson.move_magnet(magnet, Spot.nearest(F64(from.x + across), F64(from.y + down)))
}

fn drag_view(edit lesson: Lesson, motion: Motion, size: Vec2) {
  middle = Touch { at: vec2(F32(motion.x), F32(motion.y)), size }
  shift = vec2(F32(motion.dx), F32(motion.dy)) / middle.lens(lesson).scale
  lesson.drag_view(shift.to_f64(), middle.on_table(lesson), motion.scale)
}

pub fn Hand.lift(edit self, event: PointerEvent, edit lesson: Lesson) {
  is_tap = @pointers.lift(event)
  if is_tap and @grabbed is none { use_tool(Touch(event), edit lesson) }

  @hovering = none
  @let_go(edit lesson)
}

fn use_tool(touch: Touch, edit lesson: Lesson) {
  point = touch.on_table(lesson)
  match lesson.tool {
    :square => lesson.release(lesson.square_at(point))
    :pair => lesson.trace_pair(point)
  }
}

pub fn Hand.cancel(edit self, event: PointerEvent, edit lesson: Lesson) {
  @pointers.cancel(event)
  @let_go(edit lesson)
}

fn Hand.let_go(edit self, edit lesson: Lesson) {
  @grabbed = none
  lesson.drop_magnet()
}

pub fn Hand.leave(edit self) { @hovering = none }

pub fn Hand.is_on_magnet(self, lesson: Lesson) -> Bool {
  @grabbed is not none or (@hovering is some(touch) and touch.magnet(lesson) is not none)
}

// The square that a click would release now, if it would release one.
pub fn Hand.offered_square(self, lesson: Lesson) -> Square? {
  if lesson.tool != :square or @pointers.count() > 0 or @is_on_magnet(lesson) { return none }
  lesson.square_at((try @hovering).on_table(lesson))
}
