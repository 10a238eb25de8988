// The court's talk, for friends who aren't in one room.
import icons { Icon }
import ../../src/talk
import ./typed_text { Phrase }

// `names` are those of the courtiers, whom a remark may mention.
pub view TalkPanel(code: Str, names: [Text]) {
  live remarks = Server.talk.listen(code)
  var sent_count = 0

  <div class="card stack talk">
    <h2>"Court talk"</h2>
    <div class="remarks" role="log" aria-label="Court talk" tabindex="0" follow={@sent_count}>
      if @remarks is some(heard) {
        if heard.is_empty() { <p class="muted">"Nobody has said anything yet."</p> }
        for remark in heard {
          <p class="remark" class.mine={remark.is_mine}>
            <strong><bdi>{remark.speaker}</bdi></strong> " "
            <Phrase text={remark.words} names={names}/>
          </p>
        }
      }
    </div>
    <form
      class="row"
      on.submit={
        await Server.talk.say(code, form)
        form.reset()
        @sent_count += 1
      }
    >
      <div>
        <input
          name="words"
          aria-label="Say something"
          placeholder="Say something"
          autocomplete="off"
          required
        />
      </div>
      <button class="icon" aria-label="Send"><Icon name={icons.send}/></button>
    </form>
  </div>
}
