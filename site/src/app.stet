import ./picture/picture { Picture }
import ./rules/game { Game, fair_deal }
import ./rules/gate { Gate }

view Page() {
  live shown = Game(fair_deal(1))
    .after(Gate(2, 4, :right))
    .after(Gate(0, 5, :right))
    .after(Gate(2, 2, :left))
    .after(Gate(4, 3, :left))

  <main><Picture game={@shown}/></main>
}
