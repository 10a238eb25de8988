// The pieces that draw a letter: its gate, its weight, its envelope and its paper.
import icons { Icon }
import ../../share/letters { Gate }
import ./layout { Seal }

pub view GateIcon(gate: Gate) {
  match gate {
    :crown => <Icon name={icons.crown}/>
    :raven => <Icon name={icons.bird}/>
    :river => <Icon name={icons.waves}/>
    :rose => <Icon name={icons.flower}/>
  }
}

pub view GateName(gate: Gate, is_short: Bool = false) {
  <span class="gate gate-{gate.name}">
    <GateIcon gate={gate}/>{if is_short { gate.emblem } else { gate.title }}
  </span>
}

pub fn drams(weight: Int) -> Text { weight.with_noun("dram", "drams") }

pub view Drops(count: Int) {
  <span class="drops" aria-hidden="true">
    for drop in 0..count key drop { <i></i> }
  </span>
}

pub view Scales(weight: Int) {
  <p class="scales">
    <Icon name={icons.scale}/>
    <span>"It weighs " <strong>{drams(weight)}</strong></span>
    <Drops count={weight}/>
  </p>
}

// The seal grows with the wax, so that a heavy letter looks it.
pub view Envelope(weight: Int) {
  <div class="envelope" role="img" aria-label="A sealed letter">
    <span style.font-size="{1.5 + 0.3 * F64(weight)}rem"><Seal/></span>
  </div>
}

// A forgery shows the old gate struck out, above the new one.
pub view Paper(gate: Gate?, signer: Str, forged_gate: Gate? = none) {
  <div class="paper">
    <p>"Meet me at midnight, by the"</p>
    <p class="words">
      if gate is some(named) {
        if forged_gate is some(forged) {
          <del>{named.title}</del>
          <GateName gate={forged}/>
        } else {
          <GateName gate={named}/>
        }
      } else {
        "…"
      }
    </p>
    <p class="signature"><bdi>{signer}</bdi></p>
  </div>
}

pub view GatePicker(legend: Str, edit gate: Gate?) {
  <fieldset class="tiles">
    <legend>{legend}</legend>
    for choice in Gate.all {
      <label>
        <input type="radio" name="gate" checked={@gate == choice} on.change={@gate = choice}/>
        <GateName gate={choice}/>
      </label>
    }
  </fieldset>
}
