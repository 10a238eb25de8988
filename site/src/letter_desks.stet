// What a courtier does with the letter in their hands: seal their own, or carry another's.
import icons { Icon }
import ../../share/letters { Gate, Original, Post, Wax, max_wax }
import ../../share/sight { Note, Sight }
import ../../share/steps { Move }
import ./letter_parts { Drops, Envelope, GatePicker, Paper, Scales, drams }

pub view SealingDesk(sight: Sight, on.move: Move) {
  var gate: Gate? = none
  var wax: Wax? = none

  <hgroup>
    <h2>"Seal your letter"</h2>
    <p>"Name any gate, and choose your wax in private. Each opening on the way will add a dram."</p>
  </hgroup>
  <Route sight={sight} post={:sender}/>
  <div class="desk-top">
    <Paper gate={@gate} signer={sight.name_of(sight.my_seat)}/>
    <div class="stack">
      <GatePicker legend="Which gate?" gate={edit @gate}/>
      <WaxPicker wax={edit @wax}/>
    </div>
  </div>
  <footer>
    <button
      class="primary"
      disabled={@gate is none or @wax is none}
      on.click={
        if (@gate, @wax) is (some(gate), some(wax)) { await on.move(:seal(Original { gate, wax })) }
      }
    >
      <Icon name={icons.stamp}/>
      "Seal and send"
    </button>
  </footer>
}

view WaxPicker(edit wax: Wax?) {
  <fieldset class="tiles wax-tiles">
    <legend>"How many drams of wax?"</legend>
    for amount in 1..=max_wax key amount {
      <label>
        <input
          type="radio"
          name="wax"
          aria-label={drams(amount)}
          checked={@wax == amount}
          on.change={@wax = Wax(amount)}
        />
        <strong>{amount}</strong>
        <Drops count={amount}/>
      </label>
    }
  </fieldset>
}

pub view CourierDesk(sight: Sight, note: Note, on.move: Move) {
  live post = sight.phase().post()
  live sender = sight.name_of(sight.sender_to_me(sight.round(), @post))

  <hgroup>
    <h2>"You're carrying " <bdi>{@sender}</bdi> "'s letter"</h2>
    <p>"Nobody can see what you do with it. They can only weigh it afterward."</p>
  </hgroup>
  <Route sight={sight} post={@post}/>
  if note.account.gate is some(gate) {
    <OpenLetter
      gate={gate}
      sender={@sender}
      weight={note.account.weight_after(@post)}
      may_forge={sight.role is :forger}
      on.pass={await on.move(:pass(value))}
    />
  } else {
    <div class="desk-top">
      <Envelope weight={note.account.weight}/>
      <div class="stack">
        <Scales weight={note.account.weight}/>
        <p class="muted">"You may open it and read the gate. Sealing it again adds one dram."</p>
      </div>
    </div>
    <footer>
      <button on.click={await on.move(:open)}><Icon name={icons.mail_open}/>"Open it"</button>
      <button on.click={await on.move(:pass(none))}>
        <Icon name={icons.mail}/>"Pass it on unopened"
      </button>
    </footer>
  }
}

view OpenLetter(gate: Gate, sender: Str, weight: Int, may_forge: Bool, on.pass: Gate?) {
  var chosen: Gate? = gate
  live forged_gate = if @chosen == gate { none } else { @chosen }

  <div class="desk-top">
    <Paper gate={gate} signer={sender} forged_gate={@forged_gate}/>
    <div class="stack">
      <Scales weight={weight}/>
      <p class="muted">"That's {drams(weight - 1)} as it came, and one for your new seal."</p>
      if may_forge {
        <GatePicker legend="Which gate should it name?" gate={edit @chosen}/>
      }
    </div>
  </div>
  <footer>
    <button class="primary" on.click={await on.pass(@forged_gate)}>
      if @forged_gate is none { "Reseal and pass it on" } else { "Forge it and pass it on" }
    </button>
  </footer>
}

// The four hands on the way of the letter that this courtier has at `post`.
pub view Route(sight: Sight, post: Post) {
  live sender = sight.sender_to_me(sight.round(), post)

  <ol class="route" aria-label="This letter's way">
    for stop in Post.all {
      seat = sight.handler(sight.round(), @sender, stop)
      <li aria-current={if stop == post { "step" }}>
        if stop == post { "You" } else { <bdi>{sight.name_of(seat)}</bdi> }
      </li>
    }
  </ol>
}
