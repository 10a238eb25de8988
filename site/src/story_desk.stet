// A letter is delivered, and its recipient tells the court about the whole round.
import icons { Icon }
import ../../share/letters { Account, Gate, Post }
import ../../share/sight { Sight }
import ../../share/steps { Move }
import ../../share/stories { Story }
import ./letter_parts { Paper, Scales, drams }
import ./secret_role { ForgeryReminder }
import ./typed_text { WithNames }

pub view StoryDesk(sight: Sight, on.move: Move) {
  live truth = sight.true_story()
  live delivered = @truth.accounts[Int(Post.recipient)]
  live sender = sight.name_of(sight.sender_to_me(sight.round(), :recipient))
  var accounts = sight.true_story().accounts

  <h2><bdi>{@sender}</bdi> "'s letter has reached you"</h2>
  <div class="desk-top">
    <Paper gate={@delivered.gate} signer={@sender}/>
    <div class="stack">
      <Scales weight={@delivered.weight}/>
      <p class="muted">
        "Is this what " <bdi>{@sender}</bdi>
        " wrote? You'll hear their side once everyone has told a story."
      </p>
    </div>
  </div>
  <hgroup>
    <h2>"Tell your story"</h2>
    <p>
      "This is what really happened, but you may change any of it. The court hears only what you say."
    </p>
  </hgroup>
  <ul class="story">
    for post in Post.all {
      // allow(old-index): A story always has the same four accounts, in the same order.
      <AccountFields
        sight={sight}
        post={post}
        account={edit @accounts[Int(post)]}
        truth={@truth.accounts[Int(post)]}
      />
    }
  </ul>
  <ForgeryReminder sight={sight}/>
  <footer>
    if @accounts != @truth.accounts {
      <button class="ghost" on.click={@accounts = @truth.accounts}>"Go back to the truth"</button>
    }
    <button class="primary" on.click={await on.move(:tell(Story { accounts: @accounts }))}>
      <Icon name={icons.feather}/>
      "Swear to it"
    </button>
  </footer>
}

table how_known(post: Post) -> Str {
  :sender                           => "I wrote"
  :first_courier or :second_courier => "I opened"
  :recipient                        => "I read"
}

view AccountFields(sight: Sight, post: Post, edit account: Account, truth: Account) {
  live letter = sight.letter_title(sight.round(), post)

  <li class.untrue={@account != truth}>
    <span>
      <strong><WithNames text={@letter} names={sight.names()}/></strong>
      match post {
        :sender => " left me at"
        :first_courier | :second_courier => " came to me at"
        :recipient => " arrived at"
      }
    </span>
    <select aria-label="{@letter}: weight" value={edit @account.weight}>
      for weight in 1..=post.heaviest() key weight {
        <option value={weight}>{drams(weight)}</option>
      }
    </select>
    <select aria-label="{@letter}: gate" value={edit @account.gate}>
      if post.is_courier() { <option value="">"I left it sealed"</option> }
      for gate in Gate.all {
        <option value={gate.name}>"{how_known(post)}: {gate.title}"</option>
      }
    </select>
    <span class="badge danger">
      if @account != truth { "A lie" }
    </span>
  </li>
}
