import ./stage { Stage }

view Page() {
  <main class="dark game" class.tall={stage.camera == :tall}>
    <div class="stage"><Stage/></div>
  </main>
}
