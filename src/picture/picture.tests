// These tests read the finished SVG, since the rules are about what's displayed.
import ../campus { analyzed, traffic }

// Returns each piece of `text` that's between an `opening` and the next `closing`.
fn between(text: Str, opening: Str, closing: Str) -> List<Text> {
  text.split_text(opening).list()[1..].map(piece => "{piece.cut_text(closing).0}")
}

fn number(text: Str) -> F64 {
  text.replace(",", "").replace("−", "-").to_float() else panic("the picture has a number here")
}

// Returns the left edge and the height of each bar in a strip.
fn bars(svg: Str, class: Str) -> List<(F64, F64)> {
  between(between(svg, "<path class='{class}' d='", "'")[0], "M", "H").map(bar => {
    numbers = bar.replace("V", " ").words().map(word => number(word))
    (numbers[0], numbers[1] - numbers[2])
  })
}

const part_classes: [Str; 4] = ["trend", "term-rhythm", "weekday-rhythm", "surprise"]

// The timeline is 1,170 wide, so each of these days is one pixel.
fn with_outage() -> List<Int> {
  var counts = traffic(days: 1170, noise: 0.2)
  for at in 500..520 { counts[at] = 0 }
  counts
}

test "the numbers shown for each day add up to the count that was supplied" {
  counts = with_outage()
  tips = between(render(analyzed(counts), ""), "<rect class='day'", "</title>")
  expect tips.size == counts.size
  for at, tip in tips {
    expect tip.ends_with(": broken tracking") == (counts[at] == 0)
    if counts[at] == 0 { continue }
    words = between(tip, ": ", "<")[0].words().map(word => "{word}")
    expect number(words[0]) == F64(counts[at])
    expect [3, 5, 7, 9].sum(position => number(words[position])) == F64(counts[at])
  }
}

test "the bars add up too" {
  svg = render(analyzed(with_outage()), "")
  strips = part_classes.map(class => bars(svg, class))
  for at, (_, height) in bars(svg, "visits") {
    expect (strips.sum(strip => strip[at].1) - height).abs() <= 0.05
  }
}

test "every strip has a bar for just the tracked days" {
  svg = render(analyzed(with_outage()), "")
  tracked = List.filled_by(1170, at => at).filter(at => at < 500 or at >= 520)
  for class in ["visits", "trend", "term-rhythm", "weekday-rhythm", "surprise"] {
    expect bars(svg, class).map(bar => bar.0) == tracked.map(at => left_edge + F64(at))
  }
}

test "just the unusual days are labeled, with their dates and exact surprise" {
  var counts = List.filled(140, 1000)
  counts[58] = 90_000
  counts[65] = 100
  counts[66] = 200
  svg = render(analyzed(counts), "")
  expect between(svg, "<text class='label", "<").map(label => "{label.cut('>').1 else ""}") == [
    "28 Sep 2022: +89,000",
    "Autumn week 1",
    "5–6 Oct 2022: −1,700",
    "2 days, starting Autumn week 2",
  ]

  // The spike runs off the top of the visits, the surprises and its week's panel.
  expect svg.count("<path class='overflow'") == 3
}
