// How much say each of the three methods has in the bills.
import json { Json }

pub table Method | label: Str      | meaning: Str {
  total_use      | "Total use"     | "Pay for your share of all the server-hours."
  peak_use       | "Peak use"      | "Pay in proportion to your own busiest hour."
  shapley        | "Shapley value" | "Pay for what you add, on average, by joining."
}

pub type Percent = Int where 0 <= it <= 100

pub data Blend { total_use: Percent, peak_use: Percent, shapley: Percent }
  where total_use + peak_use + shapley == 100

pub Blend is Json

pub fn Blend.only(method: Method) -> Blend {
  claim result.percent(method) == 100

  Blend.led_by(method, 100, 0)
}

pub fn Blend.percent(self, method: Method) -> Percent {
  match method {
    :total_use => @total_use
    :peak_use => @peak_use
    :shapley => @shapley
  }
}

// The other two methods share what's left in the ratio that they had, or evenly if they had
// nothing.
pub fn Blend.adjusted(self, method: Method, percent: Percent) -> Blend {
  claim result.percent(method) == percent

  (had, left) = (100 - @percent(method), 100 - percent)
  second = if had == 0 { left / 2 } else { (@percent(next(method)) * left + had / 2) / had }
  Blend.led_by(method, percent, second)
}

table next(method: Method) -> Method {
  :total_use => :peak_use
  :peak_use  => :shapley
  :shapley   => :total_use
}

// `first` goes to the method, `second` to the next one, and the rest to the last.
fn Blend.led_by(method: Method, first: Percent, second: Percent) -> Blend {
  rest = 100 - first - second
  match method {
    :total_use => Blend { total_use: first, peak_use: second, shapley: rest }
    :peak_use => Blend { total_use: rest, peak_use: first, shapley: second }
    :shapley => Blend { total_use: second, peak_use: rest, shapley: first }
  }
}
