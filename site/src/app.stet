import ./art/portrait { Portrait }
import ./rules/people { crowd }

view Page() {
  <main>
    for i, sitting in crowd(1, 12) key i {
      for j, face in sitting.faces key j {
        <svg viewBox="0 0 100 100" width="150" role="img" aria-label={face.expression.title}>
          <Portrait person={sitting.person} face={face}/>
        </svg>
      }
    }
  </main>
}
