// An SVG page of a fixed width, which grows downward as it's drawn.
import markup
import unicode

const page_width = 1280.0
pub const left_edge = 70.0
pub const right_edge = 1240.0

const style: Html = embed "style.html"

pub data Spot { x: F64, y: F64 }
pub data Area { x: F64, y: F64, width: F64, height: F64 }

// `bottom` is where the next row of content begins.
pub type Canvas { marks: List<Html>, pub bottom: F64 }

pub fn Canvas.new() -> Canvas { Canvas { marks: [], bottom: 16.0 } }

pub fn Canvas.add_style(edit self, take more: Html) { @marks.push(more) }

pub fn px(length: F64) -> Text { length.to_fixed(2) }

// Adds a line of text below everything so far.
pub fn Canvas.write_line(edit self, class: Str, height: F64, words: Str) {
  @bottom += height
  @text(class, left_edge, @bottom, words)
}

pub fn Canvas.write_heading(edit self, heading: Str, note: Str) {
  @write_line("heading", 30.0, heading)
  @text("note end", right_edge, @bottom, note)
  @bottom += 12.0
}

pub fn Canvas.text(edit self, class: Str, x: F64, y: F64, words: Str) {
  @marks.push("<text class='{class}' x='{px(x)}' y='{px(y)}'>{words}</text>\n")
}

pub fn Canvas.path(edit self, class: Str, outline: Str) {
  @marks.push("<path class='{class}' d='{outline}'/>\n")
}

pub fn Canvas.horizontal(edit self, class: Str, y: F64, from_x: F64, to_x: F64) {
  @path(class, "M{px(from_x)} {px(y)}H{px(to_x)}")
}

pub fn Canvas.vertical(edit self, class: Str, x: F64, from_y: F64, to_y: F64) {
  @path(class, "M{px(x)} {px(from_y)}V{px(to_y)}")
}

pub fn Canvas.arrowhead(edit self, class: Str, base: Spot) {
  @path(class, "M{px(base.x)} {px(base.y)}h4l-4 -7l-4 7z")
}

pub fn Canvas.rect(edit self, class: Str, area: Area, tip: Str = "") {
  (x, y, w, h) = (px(area.x), px(area.y), px(area.width), px(area.height))
  @marks.push(
    "<rect class='{class}' x='{x}' y='{y}' width='{w}' height='{h}'>{tooltip(tip)}</rect>\n"
  )
}

pub fn Canvas.dot(edit self, class: Str, center: Spot, radius: F64, tip: Str = "") {
  (x, y, r) = (px(center.x), px(center.y), px(radius))
  @marks.push("<circle class='{class}' cx='{x}' cy='{y}' r='{r}'>{tooltip(tip)}</circle>\n")
}

// A square, which is stretched by `extra_width` to mark several days.
pub fn Canvas.holiday_mark(edit self, center: Spot, extra_width: F64 = 0.0, tip: Str = "") {
  (width, height) = (7.0 + extra_width, 7.0)
  @rect(
    "holiday",
    Area { x: center.x - width / 2.0, y: center.y - height / 2.0, width, height },
    tip,
  )
}

fn tooltip(tip: Str) -> Html {
  if tip == "" { "" } else { "<title>{tip}</title>" }
}

// A generous guess for 12-pixel text, since the viewer chooses the font.
pub fn text_width(words: Str) -> F64 { 6.6 * F64(unicode.display_width(words)) }

pub fn Canvas.to_svg(self, title: Str) -> Text {
  (width, height) = (px(page_width), px((@bottom + 30.0).ceil()))
  page: Html = """
    <svg xmlns='http://www.w3.org/2000/svg' width='{width}' height='{height}' viewBox='0 0 {width} {height}'>
    <title>{title}</title>
    {style}<rect class='paper' width='{width}' height='{height}'/>
    {@marks}</svg>

    """
  page.xml()
}
