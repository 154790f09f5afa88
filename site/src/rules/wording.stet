// How figures are written, on the page and in what it exports.
import ./effort { Effort, Part }

// Short times keep their tenths of a second, and long ones drop their seconds.
pub fn time_text(effort: Effort) -> Text {
  tenths = rounded(effort, 100_000)
  seconds = rounded(effort, 1_000_000)
  minutes = rounded(effort, 60_000_000)
  if effort > 0 and tenths == 0 { return "under 0.1 s" }
  if tenths < 600 { return "{tenths / 10}.{tenths % 10} s" }
  if seconds < 3600 { return "{seconds / 60} min {seconds % 60} s" }
  "{(minutes / 60).with_commas()} h {minutes % 60} min"
}

fn rounded(effort: Effort, unit: Int) -> Int { (effort + unit / 2) / unit }

pub fn amount_text(part: Part, amount: Int) -> Text {
  unit = match part {
    :tabs => if amount == 1 { "tab change" } else { "tab changes" }
    :scrolling => if amount == 1 { "row" } else { "rows" }
    :pointer => "px"
  }

  "{amount.with_commas()} {unit}"
}

pub fn signed(change: Int) -> Text {
  if change < 0 { "−{(-change).with_commas()}" } else { "+{change.with_commas()}" }
}

expect time_text(0) == "0.0 s"
expect time_text(49_999) == "under 0.1 s"
expect time_text(2_150_000) == "2.2 s"
expect time_text(59_950_000) == "1 min 0 s"
expect time_text(3_599_500_000) == "1 h 0 min"
expect amount_text(:tabs, 1) == "1 tab change"
expect amount_text(:scrolling, 1200) == "1,200 rows"
