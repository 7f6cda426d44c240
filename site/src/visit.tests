// Helps a test to play the page, and to look at its picture. Places are in cells.
import test_tabs { BrowserTab, TestColor, css, open_blank_tab, wait }
import ./play/player { Stroke }
import ./rules/grid { column_of, row_of }

// This leaves the canvas 529 pixels high. At an even height, a thin line would fall between two
// rows of pixels, and have its full color in neither.
pub fn open_sewer() -> BrowserTab { open_in(open_blank_tab(), 896, 631) }

pub fn open_on_phone(width: Int, height: Int) -> BrowserTab {
  tab = open_blank_tab()
  tab.add_touch_screen()
  open_in(tab, width, height)
}

// The canvas is drawn only when a test looks, since a software GPU is slow.
fn open_in(tab: BrowserTab, width: Int, height: Int) -> BrowserTab {
  tab.add_gpu()
  tab.resize(width, height)
  tab.set_frame_rate(30)
  tab.visit("/")
  tab.set_gpu_drawing(false)
  wait(300ms)
  tab
}

pub fn look(tab: BrowserTab) {
  tab.set_gpu_drawing(true)
  wait(67ms)
  tab.set_gpu_drawing(false)
}

// The world is 128 cells by 72, and is centered on the canvas.
pub fn pixel_of(tab: BrowserTab, x: F64, y: F64) -> (F64, F64) {
  box = tab.bounding_box(css("canvas"))
  scale = min(box.width / 128.0, box.height / 72.0)
  (box.width / 2.0 + (x - 64.0) * scale, box.height / 2.0 + (y - 36.0) * scale)
}

pub fn point(tab: BrowserTab, x: F64, y: F64) {
  (left, top) = pixel_of(tab, x, y)
  tab.point_at(css("canvas"), left, top)
}

pub fn drag(tab: BrowserTab, path: [(F64, F64)]) {
  point(tab, path[0].0, path[0].1)
  tab.pointer_down()
  for (x, y) in path { point(tab, x, y) }
  tab.pointer_up()
}

pub fn ends_of(stroke: Stroke) -> List<(F64, F64)> {
  [stroke.from, stroke.to].map(cell => (F64(column_of(cell)) + 0.5, F64(row_of(cell)) + 0.5))
}

pub type Hue = dark | white | red | orange | yellow | cream | green | teal | blue | other

pub fn hue_at(tab: BrowserTab, x: F64, y: F64) -> Hue {
  (left, top) = pixel_of(tab, x, y)
  hue_of(tab.color_at(css("canvas"), left, top))
}

// Whether a hue is anywhere within a cell of a place, which is how a thin line is found.
pub fn is_near(tab: BrowserTab, hue: Hue, x: F64, y: F64) -> Bool {
  any k in 0..49 {
    hue_at(tab, x + F64(k % 7 - 3) / 3.0, y + F64(k / 7 - 3) / 3.0) == hue
  }
}

// Whether a hue is anywhere along a row, which is how a thing that moves is found.
pub fn row_has(tab: BrowserTab, hue: Hue, from: Int, to: Int, y: F64) -> Bool {
  any x in from..=to { hue_at(tab, F64(x), y) == hue }
}

fn hue_of(color: TestColor) -> Hue {
  (r, g, b) = (Int(color.r), Int(color.g), Int(color.b))
  if max(r, max(g, b)) < 105 and g < r + 25 { return :dark }
  if min(r, min(g, b)) > 205 { return :white }
  if r > 150 and g * 100 < r * 50 { return :red }
  if r > 200 and g * 100 > r * 75 and b < 75 { return :yellow }
  if r > 120 and g * 100 < r * 75 and b < g { return :orange }
  if r > 140 and r > g and g > b + 12 { return :cream }
  if g > r + 25 and (g - b).abs() < 25 { return :teal }
  if g > max(r, b) + 40 { return :green }
  if b > r + 40 { :blue } else { :other }
}

pub fn number_in(tab: BrowserTab, selector: Str) -> Int {
  tab.texts(css(selector))[0].replace(",", "").to_int() else panic("it isn't a number")
}
