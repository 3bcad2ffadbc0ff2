// The papers that a customer can order. Their times in the baths are in baths.stet.
import json { Json }

pub table Paper | title: Str {
  glossy        | "Glossy"
  express       | "Express"
  sepia         | "Sepia"
}

Paper is Json

// Lets a claim give a column of README.md's table, apart from the tables that the code uses.
pub spec fn by_paper(paper: Paper, glossy: Int, express: Int, sepia: Int) -> Int {
  match paper {
    :glossy => glossy
    :express => express
    :sepia => sepia
  }
}
