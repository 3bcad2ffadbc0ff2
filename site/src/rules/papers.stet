// The papers that a customer can ask for. Their times in the baths are in baths.stet.
import json { Json }

// A strip comes out of a liquid with `drops` on it. Nothing drips into the developer, but that
// loses `wear` points of its strength as the strip moves on. The price is in cents, and
// `patience` is the wait, in ticks, after which the tip begins to shrink.
pub table Paper | title: Str | drops: Size | wear: Size | price: Size | patience: Size {
  glossy        | "Glossy"   | 5           | 2          | 50          | 500
  express       | "Express"  | 3           | 1          | 30          | 450
  sepia         | "Sepia"    | 6           | 4          | 70          | 750
}

Paper is Json

// Lets a claim give a column of README.md's table, apart from the tables that the code uses.
pub spec fn by_paper(paper: Paper, glossy: Int, express: Int, sepia: Int) -> Int {
  match paper {
    :glossy => glossy
    :express => express
    :sepia => sepia
  }
}
