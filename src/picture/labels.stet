// Labels for the unusual days, in as many rows as it takes for none to overlap or be left out.
import ../analysis { Day }
import ../formats { signed }
import ../surprises { Verdict }
import ./canvas { Canvas, Spot, right_edge, text_width }
import ./scale { Axis }
import ./timeline

const row_height = 30.0
const padding = 5.0

// A label points at `x`, and takes up `left` to `right`. Row 0 is nearest to the bars.
type Label { x: F64, left: F64, right: F64, row: Int = 0, heading: Text, detail: Text }

// The labels of the high days go above the bars, and those of the low days below.
pub type Labels { verdict: Verdict, placed: List<Label>, rows: Int }

// Consecutive days share a label. Labels mostly run rightward from their lines, so placing them
// from the right makes a line cross few of them.
pub fn Labels.new(days: [Day], verdict: Verdict) -> Labels {
  var placed = List<Label>(), free_up_to = List<F64>()
  for run in reverse days.chunks_by(day => day.verdict) {
    if run[0].verdict != verdict { continue }
    var label = label_for(days, run)
    label.row = free_up_to.find_where(x => label.right <= x) else free_up_to.size
    if label.row == free_up_to.size {
      free_up_to.push(label.left)
    } else {
      free_up_to[label.row] = label.left
    }

    placed.push(label)
  }

  Labels { verdict, placed, rows: free_up_to.size }
}

fn label_for(days: [Day], run: [Day]) -> Label {
  surprise = run.filter_map(day => day.parts?.surprise).sum()
  heading = "{timeline.date_range(run)}: {signed(surprise)}"
  place = run[0].place
  detail = if run.size == 1 {
    place.title()
  } else if place.holiday is some(holiday) {
    "{run.size} days, starting {place.week.title()}, {holiday.name}"
  } else {
    "{run.size} days, starting {place.week.title()}"
  }

  band = scale.band(days, run, 0.0, 0.0)
  x = band.x + band.width / 2.0
  width = max(text_width(heading), text_width(detail)) + 2.0 * padding
  left = if x + width <= right_edge { x } else { x - width }
  Label { x, left, right: left + width, heading, detail }
}

pub fn Labels.height(self) -> F64 { row_height * F64(@rows) }

// `edge` is the top of the bars for high days, and their bottom for low ones.
pub fn Labels.draw(self, edit page: Canvas, days: [Day], axis: Axis, edge: F64) {
  for label in @placed {
    top = @row_top(label.row, edge)
    tip = if @verdict == :high { top + 3.0 } else { top + row_height - 3.0 }
    page.vertical("{@verdict.name}-line", label.x, axis.zero, tip)
  }

  for at, day in days {
    if day.verdict == @verdict and day.parts is some(parts) {
      page.dot(
        @verdict.name,
        Spot { x: scale.day_middle(days, at), y: axis.y(parts.cut_off(axis.ceiling).surprise) },
        3.0,
      )
    }
  }

  for label in @placed {
    top = @row_top(label.row, edge)
    (x, anchor) = if label.left < label.x {
      (label.x - padding, " end")
    } else {
      (label.x + padding, "")
    }

    page.text("label strong {@verdict.name}{anchor}", x, top + 13.0, label.heading)
    page.text("label tick{anchor}", x, top + 25.0, label.detail)
  }
}

fn Labels.row_top(self, row: Int, edge: F64) -> F64 {
  edge + row_height * F64(if @verdict == :high { -row - 1 } else { row })
}
