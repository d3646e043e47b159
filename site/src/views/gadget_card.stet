import icons { Icon }
import ../rules/deal { Deal }
import ../rules/house { House }
import ../rules/seats { Gadget }
import ../rules/words
import ./device_icon { DeviceIcon }

// A gadget's icon, on its owner's color.
pub view Emblem(house: House, gadget: Gadget) {
  <span class="emblem seat-{seats.owner(gadget)}"><DeviceIcon device={house.device(gadget)}/></span>
}

// What everyone knows about a gadget: its message, and who it can't hear.
pub view GadgetFacts(dealt: Deal, gadget: Gadget) {
  live message = dealt.messages[gadget]
  live hidden = dealt.house.floor.hidden_from(gadget)

  <Emblem house={dealt.house} gadget={gadget}/>
  <span class="about">
    <span class="topic">
      <strong>{words.capitalized(dealt.house.device(gadget).noun)}</strong>
      " sends {@message.topic}"
    </span>
    <span class="details">
      <span class="length">
        for slot in 0..@message.length { <i></i> }
        <span>{@message.length.with_noun("point", "points")}</span>
      </span>
      <span class="blind-spots" role="img" aria-label={words.hearing(dealt.house, gadget)}>
        if @hidden.is_empty() {
          <Icon name={icons.ear}/>
          "hears all"
        } else {
          <Icon name={icons.ear_off}/>
          "can’t hear"
          for other in @hidden { <Emblem house={dealt.house} gadget={other}/> }
        }
      </span>
    </span>
  </span>
}
