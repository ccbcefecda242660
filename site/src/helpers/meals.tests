// For the tests that run a meal of their own.
import ../land/landmark { Place }
import ../meal { Meal }
import ../page/report { Report }

pub const to_mum = "Dear Mum, I recieved your lovly parcell. Definately home tommorow at 10"

// The places that the page is handed for its map.
pub fn charted(dinner: Meal) -> List<Place> { Report.of(dinner).places }
