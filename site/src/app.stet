import ./flash
import ./run { FlashId }
import ./views/viewer { Viewer }

view Page() {
  <main class="page dark">
    <h1>"Good Ring or Bad"</h1>
    <section class="panel">
      <Viewer flash={flash.observe(7, FlashId { night: 1, number: 1 })}/>
    </section>
  </main>
}
