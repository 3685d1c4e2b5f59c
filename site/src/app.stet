import ./border { border_of }
import ./cutter
import ./roundel { Roundel }

var mosaic = cutter.deal(:ostia, Random.below(1_000_000))

view Page() {
  <main>
    <h1>"Flip the Mosaic"</h1>
    <Roundel
      class="wall"
      level={:ostia}
      border={border_of(@mosaic)}
      role="img"
      aria-label="The border"
    />
  </main>
}
