// A plain coast, for the tests that dig into one.
import ../land/bowl { Bowl, Correction }
import ../land/grid { Plot }
import ../spelling/alphabet { word_of }
import ../spelling/mend { Fix }

// A flat bank of Es fills the top seven rows.
pub fn bank_of_es() -> Bowl {
  piles =
    List.filled_by(grid.plot_count, plot => word_of("e".repeat(if plot < 700 { 27 } else { 0 })))
  Bowl.serve(piles) else panic("there are enough")
}

// Digs an E for the diner's "lovly".
pub fn dig(edit soup: Bowl, plot: Plot) -> Correction {
  fix = Fix { written: word_of("lovly"), mend: :insert(3, 'e') }
  correction = Correction { fix, writer: :diner, second: 0, stranded_at: none, quarried_at: plot }
  expect soup.correct(correction)
  correction
}
