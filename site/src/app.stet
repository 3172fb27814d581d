import ./stage { Stage }

view Page() {
  <main class="game dark">
    <header>
      <h1>"Patience " <span>"on a Wet Floor"</span></h1>
    </header>
    <Stage/>
  </main>
}
