import ./views/repairs { Repairs }

view Page() {
  <main class="flow">
    <h1>"Which Spares to Stock"</h1>
    <Repairs/>
  </main>
}
