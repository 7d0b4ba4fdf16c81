import ./views/fault_table { FaultTable }

view Page() {
  <main class="flow">
    <h1>"Which Spares to Stock"</h1>
    <FaultTable/>
  </main>
}
