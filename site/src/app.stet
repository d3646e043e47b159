import ./rules/house
import ./rules/seats { Gadget, gadget_count }
import ./views/house_map { Earshot, HouseMap, Token }

const home = house.generate(7)

view Page() {
  var inspected: Gadget? = none

  <main class="dark">
    <h1>"Everyone Talks at Once"</h1>
    <HouseMap house={home}>
      view signals() {
        if @inspected is some(listener) { <Earshot house={home} listener={listener}/> }
      }
      for gadget in 0..gadget_count {
        <Token
          house={home}
          gadget={gadget}
          id="gadget-{gadget}"
          on.pointerenter={@inspected = gadget}
          on.pointerleave={@inspected = none}
        ></Token>
      }
    </HouseMap>
  </main>
}
