import random
import router
import ./board { Board }
import ./game { Game }
import ./seed { Seed }

var game = Game(Seed.read(router.query("seed") else "") else any_seed())

fn any_seed() -> Seed {
  var rng = random.new(Random.bytes(8).load_le64(0))
  Seed.made_up(edit rng)
}

view Page() {
  <div class="garden light">
    <header><h1>"Numbers Along the " <em>"Wriggle"</em></h1></header>
    <main><Board game={@game} sheet={@game.sheet}></Board></main>
  </div>
}
