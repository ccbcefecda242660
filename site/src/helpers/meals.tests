// For the tests that run a meal of their own.
import ../land/landmark { Place }
import ../meal { Meal }
import ../page/report { Report }

pub const to_mum = "Dear Mum, I recieved your lovly parcell. Definately home tommorow at 10"

// The places that the page is handed for its map.
pub fn charted(dinner: Meal) -> List<Place> { Report.of(dinner).places }

// A meal as the browser keeps it, with each word and the second at which it was sent. This is
// written out by hand, in the form that the first release stored, which has to stay readable.
pub fn kept_meal(seconds: Int, words: [(Int, Str)] = []) -> Text {
  sent = words.map(((second, text)) => "\{\"second\":{second},\"text\":\"{text}\"}").join(",")
  "\{\"diary\":\{\"words\":[{sent}],\"seconds\":{seconds}},\"is_paused\":true}"
}
