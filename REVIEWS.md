# Reviews

## 2027-01-09, at f3ad77f
I found two small bugs, and no leaked secret, lost move, wrong verdict or panic.

I ran the built server. In 400 games with automata, with 4, 6 and 10 seats and with an accomplice or
without, I checked the forgeries, lies and standings against a model of my own. In 12 more, up to
nine people sent random calls at once, and the server was killed part way. I tried a stranger, odd
names and the 101st game, and looked for an opening in headers, ids and live updates. In Chromium I
tried ten long names on a phone, reloads and Back during a bell or a half-told story, and eleven
real minutes from a first bell to the last, with a restart. Each quiet minute turned within half a
second. A hidden tab and a sleeping device were tried only in scenes.

### Bugs
**1. Two stories that can't both be true about the wax go unmarked, unless their tellers are
neighbors.**
- *Input.* The ring is Ann, Bo, Cy and Di, and Cy is the forger. In round 1, Ann seals the Rose Gate
  with 2 drams. Bo opens it and passes it on. Cy opens it and forges it to the Crown Gate. Cy swears
  that it came at 4 drams and stayed sealed, and everyone else tells the truth.
- *Right answer.* Ann and Cy are marked, as well as Bo and Cy. Only one courier stands between them,
  so a letter that left at 2 drams can't have come at 4, whatever Bo did. How to play says "any two
  that can't both be true are marked", and README.md's first paragraph says much the same.
- *What it did.* The record has only "Too much wax: it left Bo at 3 drams, but reached Cy at 4", and
  the ring has only "Bo against Cy: 1 dispute". So a player who trusts the marks is left to choose
  between Bo and Cy, though Ann's story contradicts Cy's too. It comes up in ordinary play: 27 of my
  155 games with an automaton as forger and no accomplice had such an unmarked pair.

**2. After a device sleeps with its tab showing, the quiet times and the bell's countdown are wrong
for up to 15 seconds.** The last closing note mentions this, but README.md and NOTES.md don't.
- *Input.* In a scene, Ann, Bo and Cy seal, and Ann rings the bell. Ann and Di open the game. Then
  come `wait(2s)`, `move_clock(2m)` for the sleep, and `wait(10s)`.
- *Right answer.* Ann reads "Waiting for Di (quiet for 2 min)." and Di reads "Nobody has answered
  the bell." The connection is prompt, so NOTES.md has both within two seconds of the truth.
- *What it did.* Ann read "Waiting for Di." Di read "The bell rings for 48 more seconds.", though
  the court could already go on without her. Both were right five seconds later.

### For the owner to decide
I saw each of these. README.md or NOTES.md allows the first four, but they could hurt a player.
- **The last game's verdict screen doesn't hear the bell,** and that's where everyone is when a game
  ends. Cy stayed there while Ann began game 2, rang and went on. He was given a stand-in, and his
  screen only ever said "Game 2 has begun. Take your seat".
- **Nor does a hidden tab show it.** The game's title is "Your move · Friday" both before a bell and
  during one, and the hall's stays "Friday". There's no sound.
- **Someone who comes back after a bell has run out gets no time.** At the vote, Ed took his seat
  back, Ann pressed "Go on without them" a second later, and his stand-in cast his vote.
- **A look-alike name can't be told apart at the door.** "Ann" with a Cyrillic A joined and knocked
  at Ann's court. It's left to the host to keep such a name out, but the door shows only the name.
- **A lie that isn't sworn yet goes back to the truth, with no notice,** if its teller visits the
  hall and presses "Return to the game". A reload and Back both keep it.

## 2027-01-09, a second review, at 4f07d02
I found two more small bugs, both with names that aren't English. I found no leaked secret, lost
move, wrong verdict or panic. The program is the same as in the review above.

I ran the built server, mostly from Chromium, and looked where that review hadn't:
- **Pressing.** Double clicks, double taps and Enter twice, also with reduced motion. Seats dragged
  on a slow line, and while a guest left. "Begin the game" pressed while the accomplice's switch was
  still on its way, or lost. Four pages that pressed about 7,400 things at random, over three games.
- **Unfinished choices.** Whether a gate or a lie from an earlier step comes back in a later one,
  after Back. A second remark typed while the first was being sent. A page frozen for several steps.
- **Accounts.** Three people in turn in one browser, Back after signing out, a password changed on
  another device just before a bell, some fifty odd names, and devices in seven languages.
- **Running it.** A whole game over plain HTTP, as on a local network. An outage as long as a bell.
  Ten halls open on 99 games and 200 long remarks. Data files cut short, two servers on one folder,
  and DATA_THERE with no data. I didn't try a release, a backup, or any other browser.

### Bugs
**1. A name in Arabic or Hebrew changes places with the words after it, so a remark can seem to
accuse its own speaker.**
- *Input.* Two players are named سارة (Sara) and عمر (Omar). In the talk, Sara types Omar's name
  and then " is the forger". Omar types "3 drams, I swear". Ann reads both.
- *Right answer.* Each line has its speaker and then their words, as Ann's own does. From left to
  right, that's "**Sara** Omar is the forger" and "**Omar** 3 drams, I swear". Both names are allowed,
  and the talk is where players say whom they suspect.
- *What it did.* From left to right, the lines read "Omar **Sara** is the forger" and "3 **Omar**
  drams, I swear". Only the bold type shows who spoke. The list under the ring is jumbled too. With
  a player named שרה (Sarah), "Alexandra Jones against Sarah: 2 disputes" was drawn as "Alexandra
  Jones against 2 :Sarah disputes".

**2. For some Turkish, German and Greek names, capitals do make another name.**
- *Input.* Someone joins as "Işıl". She then signs in with the right password, as "ışıl" or "IŞIL".
- *Right answer.* She's signed in, and nobody else can join under either. NOTES.md says of a name
  that "Capitals, and spaces around it, don't make it another name", and it works for "José".
- *What it did.* Both got "Those details don't match an account." Both could then be joined under,
  which made three accounts. The same happened with "İpek" and "ipek", "Strauß" and "STRAUSS", and
  "Νίκος" and "ΝΙΚΟΣ".

### For the owner to decide
I saw each of these. They may be meant, but they could hurt a player.
- **The forger's screen gives them away unasked.** Bo forged a letter and was left on a waiting
  screen that showed nothing. When the last courier passed, it changed by itself to his story, with
  "You forged this one to the Crown Gate" in plain view on a laptop. NOTES.md has a role show "only
  when asked for", and friends may be sitting side by side.
- **A bell runs on while the server is down.** At the vote, Di pressed "I'm still here" two seconds
  into a bell, just after the server had stopped. It was back a minute later, and her answer wasn't
  sent again. Her page does say so and asks again, but Ann could go on at once, and a stand-in cast
  Di's vote. NOTES.md gives every bell a full minute, but also has a restart change nothing.
- **On a narrow phone, the record cuts names short until two look the same.** At 360 pixels,
  Alexandra Smith and Alexandra Jones are both "Alexandr…" beside their stories. At 320 there's room
  for about three letters of any name. The lines about disputes still have whole names.
- **A player who loses their seat loses the verdict too.** Ann removed Bo while he was reading it,
  and his screen became "You don't have a seat at that court." README.md says that those who play in
  a game can watch it, and doesn't say that they must still be seated.
- **A host who loses their password takes the court with them.** It can't be reset, and nobody else
  can begin a game there, add a seat or close it, so the friends start again with no standings.
- **A host who also runs the server can see who opened a letter,** just by watching it run. Bo's
  opening and pass printed two lines with his id, and Cy's pass printed one. README.md warns of
  this, but it's the likely setup for a party on a local network.
