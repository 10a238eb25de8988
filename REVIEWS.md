# Reviews

## 2027-01-09, at f3ad77f
I found two small bugs, and no leaked secret, lost move, wrong verdict or panic.

I ran the built server. In 400 games with automata, with 4, 6 and 10 seats and with an accomplice or
without, I checked the forgeries, lies and standings against a model of my own. In 12 more, up to
nine people sent random calls at once, and the server was killed part way. I tried a stranger, odd
names and the 101st game, and looked for an opening in headers, ids and live updates. In Chromium I
tried ten long names on a phone, reloads and Back during a bell or a half-told story, and eleven
real minutes from a first bell to the last, with a restart. Each quiet minute turned within half a
second. A hidden tab and a sleeping device were tried only in scenes.

### Bugs
**1. Two stories that can't both be true about the wax go unmarked, unless their tellers are
neighbors.**
- *Input.* The ring is Ann, Bo, Cy and Di, and Cy is the forger. In round 1, Ann seals the Rose Gate
  with 2 drams. Bo opens it and passes it on. Cy opens it and forges it to the Crown Gate. Cy swears
  that it came at 4 drams and stayed sealed, and everyone else tells the truth.
- *Right answer.* Ann and Cy are marked, as well as Bo and Cy. Only one courier stands between them,
  so a letter that left at 2 drams can't have come at 4, whatever Bo did. How to play says "any two
  that can't both be true are marked", and README.md's first paragraph says much the same.
- *What it did.* The record has only "Too much wax: it left Bo at 3 drams, but reached Cy at 4", and
  the ring has only "Bo against Cy: 1 dispute". So a player who trusts the marks is left to choose
  between Bo and Cy, though Ann's story contradicts Cy's too. It comes up in ordinary play: 27 of my
  155 games with an automaton as forger and no accomplice had such an unmarked pair.

**2. After a device sleeps with its tab showing, the quiet times and the bell's countdown are wrong
for up to 15 seconds.** The last closing note mentions this, but README.md and NOTES.md don't.
- *Input.* In a scene, Ann, Bo and Cy seal, and Ann rings the bell. Ann and Di open the game. Then
  come `wait(2s)`, `move_clock(2m)` for the sleep, and `wait(10s)`.
- *Right answer.* Ann reads "Waiting for Di (quiet for 2 min)." and Di reads "Nobody has answered
  the bell." The connection is prompt, so NOTES.md has both within two seconds of the truth.
- *What it did.* Ann read "Waiting for Di." Di read "The bell rings for 48 more seconds.", though
  the court could already go on without her. Both were right five seconds later.

### For the owner to decide
I saw each of these. README.md or NOTES.md allows the first four, but they could hurt a player.
- **The last game's verdict screen doesn't hear the bell,** and that's where everyone is when a game
  ends. Cy stayed there while Ann began game 2, rang and went on. He was given a stand-in, and his
  screen only ever said "Game 2 has begun. Take your seat".
- **Nor does a hidden tab show it.** The game's title is "Your move · Friday" both before a bell and
  during one, and the hall's stays "Friday". There's no sound.
- **Someone who comes back after a bell has run out gets no time.** At the vote, Ed took his seat
  back, Ann pressed "Go on without them" a second later, and his stand-in cast his vote.
- **A look-alike name can't be told apart at the door.** "Ann" with a Cyrillic A joined and knocked
  at Ann's court. It's left to the host to keep such a name out, but the door shows only the name.
- **A lie that isn't sworn yet goes back to the truth, with no notice,** if its teller visits the
  hall and presses "Return to the game". A reload and Back both keep it.
