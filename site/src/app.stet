import ./art/print { PrintPicture }
import ./rules/look { Fault, Flaw, Look }
import ./rules/people { crowd }

view Page() {
  <main class="row">
    for i, sitting in crowd(1, 16) key i {
      flaw = Flaw { fault: Fault.all[i % 8], severity: if i < 8 { 8 } else { 60 } }
      <div style.width="9rem">
        <PrintPicture sitting={sitting} look={Look { flaws: [flaw] }} id={i}/>
      </div>
    }
  </main>
}
