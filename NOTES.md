# Notes

## Open questions
None.

## Rules that must always hold
**Who may see and do what**
- A visitor can only join or sign in.
- Anyone who is signed in can open a court, and is its host. With a court's code they can see its
  name and its host's, and knock at its door. They see nothing else until they're seated.
- Only the host seats people, removes them, orders the ring, chooses whether to play with an
  accomplice, begins a game or closes the court. Anyone else can only knock or leave, and only for
  themselves.
- No person but the host is seated without knocking, and nobody under another's name.
- The host knows no more about a game than any other courtier does.
- Only a court's seated courtiers read or add to its talk, and nobody speaks in another's name.
- Only a game's players see that game. Once it's over, the rest of their court sees who the forger
  and any accomplice were, and which side won.

**The game**
- A game has a ring of 4 to 10 courtiers. Exactly one is the forger, chosen at random. Neither the
  ring nor the forger changes during the game.
- A game that begins with "Play with an accomplice" on has 6 or more courtiers, and one accomplice,
  drawn evenly from every seat but the forger's. Any other game has none. That never changes.
- Before the verdict, the accomplice is the only other player who is told who the forger is, and is
  told no other secret. Nobody else is told who the accomplice is, not even the forger or the host.
  Secrets end at the verdict, and the players then see everything.
- Before the verdict, no screen shows a player's role or forgery unless they ask for it, or have
  opened the letter that they hold.
- No refusal gives away the forger, the accomplice, or any other secret.
- The forger wins only by getting two forged letters delivered, and not being accused. A letter
  counts as forged by what really arrived, whatever was said of it.
- The accomplice wins just when the forger does, and everyone else wins otherwise. Accusing the
  accomplice is accusing the wrong person.
- There are three rounds. In each, everyone seals one letter, which names a gate and has 1 to 5
  drams of wax. It goes through their next two neighbors, and is delivered to the third.
- Only the courtier who holds a letter sees what it weighs now. Each handler keeps private notes of
  what it weighed when it reached them, which never show what it has weighed since.
- A courier sees a letter's words only by opening it. Its recipient reads it on delivery.
- Each opening by a courier adds exactly one dram, whether or not the words were changed. Nothing
  else changes a letter's weight.
- Only the forger can change a letter's gate, and only after opening it. The accomplice seals,
  carries, tells and votes as an honest courtier does, and is refused in the same words.
- Nobody is told whether someone else opened a letter, before the verdict. So an opening doesn't
  restart its courier's quiet time, though it's something that they do in the game.
- After each round everyone tells a story, true or not. No story is shown until all are told.
- Two accounts of a letter are marked as a dispute if, and only if, two honest and truthful
  courtiers couldn't have given them, whatever anyone between did or says.
- After the third round's stories, everyone votes once, for someone else. No vote is shown until
  all are cast.
- Nobody moves for another courtier, though a stand-in plays for one who is away.
- No stand-in moves for a person while the game is still waiting for someone who is present.
- Every bell gives a full minute by the clock, which runs on while the server is down. Someone who
  is late can answer any but the last.
- A late player gets the bell's notice on every screen of that court.
- Nobody who refuses to move can keep the others in one step for ever.
- Quiet time only informs. It never rings a bell, brings in a stand-in, or changes which bell is the
  last.
- On a prompt connection, everyone who is waiting sees each minute of a quiet time turn within two
  seconds of when it really does, whatever their device's clock says.
- A move can't be taken back, and one that was meant for an earlier step isn't made in a later one.

## Other rules
- A courier can open a letter once. Looking at it again adds no wax.
- Letters go clockwise in rounds 1 and 3, and the other way in round 2.
- From leaving one handler to reaching another, a letter's wax can't shrink, and can grow by one
  dram at most for each courier between. Their gates can differ only if it grew. A pair has one
  dispute at most per letter, which is about the wax if that's wrong, and the record says why.
- The page offers only weights that a letter could have by then. A story that's sent with a heavier
  one is accepted, and that account is in dispute with the letter's other three.
- The ring, the counts and the automata go by those marks, and so do games that were saved earlier.
- Everyone sees at once who has moved, though a quick pass can hint at a letter left sealed.
- The court accuses whoever has the most votes. A tie accuses nobody.
- The ring can't be changed during a game. A host can host 20 courts, and a court plays 100 games.
- "Play with an accomplice" starts off, changes only between games, and lasts from game to game.
  Everyone seated sees it in the hall. It can be turned on with any number seated, and the hall then
  says why fewer than 6 can't begin. Courts and games that were saved without it have no accomplice.
- A game's screen tells every player whether it has an accomplice. The accomplice's summons and
  secret role name the forger, and like any role they show only when asked for.
- Everyone who is telling a story has "Your secret reminder", which says what they forged in that
  round, if anything. It and the secret role start closed in each step. A player's own notes close
  at each step too, and when they move.
- In a game with an accomplice, no screen says what's only true without one. A dispute may be the
  accomplice's doing, and their lie may leave a forged letter with none.
- The verdict and the hall's past games name the accomplice too, and the verdict says so if the
  court accused them. The standings count their win as a win, but not as a win as forger.
- The verdict's record opens on the first round that has a forged letter, or else on round 3. In
  each round, the letters that are forged or disputed come first.
- The host can fill seats with automata. One knows only what a person in its seat would, and if it's
  honest it tells the truth and votes by the stories alone. No person can take one's name.
- An honest automaton votes in the same way with an accomplice as without. So while "Play with an
  accomplice" is on and an automaton is seated, the hall warns everyone that one easily fools them.
- An automaton or a stand-in that's the accomplice lies until its seat has lied in two rounds. It
  makes a letter that the forger didn't handle look forged, so its lie never puts the forger in a
  dispute, and it never votes for the forger. That's the letter that it sealed or received, or one
  that it carried if it sits opposite the forger in a ring of six.
- A name has up to 16 characters, with single spaces between its words. Capitals, and spaces around
  it, don't make it another name. But capitals pair by one rule for all languages, so "Işıl" and
  "IŞIL" are two names, as are "Strauß" and "STRAUSS". A look-alike, such as "Ann" with a Cyrillic
  A, is another name too, and it's left to the host to keep it out.
- On every screen, a player's name, a court's name or a remark keeps its place in its line, and reads
  in its own direction. A player's name goes by its first letter. A remark or a court's name runs
  from right to left if most of its words do, leaving out the courtiers' names unless it has no other
  words. Those names keep their places in it too. A tab's title and a field are left to the browser.
- A courtier who has moved can ring the bell. If nobody who is late answers it within a minute, the
  court can go on without them. A stand-in then plays as an automaton does, until they come back.
  Anyone but the last person playing can also step away.
- A bell that's rung ten minutes or more after its step's first is the last. It can't be answered,
  and dismissing its notice doesn't stop it. Everyone who sees it is told so, and those who are late
  are told to move. Each step starts afresh, and a restart changes nothing. A game that was saved
  with no time for its first bell counts from the next.
- Ringing while a bell is unanswered does nothing, and so doesn't make that bell the last.
- Automata move at once. A person's stand-in moves once everyone who is present has, and someone who
  comes back before then makes their own move.
- Someone who is away isn't late. "Waiting for" doesn't name them, and they can't move or answer the
  bell until they take their seat back. Doing that neither stops nor lengthens a bell, so someone
  who comes back during one gets only what's left of it, which may be nothing.
- A late player gets the bell's notice over any dialog, and its countdown, in the hall and on any
  earlier verdict as on the game's screen. Dismissing it answers any bell but the last. Nobody is
  taken from a verdict unless they ask.
- On a prompt connection, the bell's countdown is within two seconds of the time that's really left,
  whatever the device's clock says. It shows no number until the server has told it the time.
- On a prompt connection, the countdown and the quiet times are right within two seconds of a
  device's waking, even if it slept with the game showing.
- "Waiting for" says how long each late courtier has been quiet, in whole minutes, rounded down, and
  keeps up by itself. It shows the name alone under a minute, and until the server has told it the
  time.
- A quiet time counts from the start of the step. It starts again when that courtier answers the
  bell, takes their seat back or speaks in the court's talk, even from the hall. An answer counts
  even if someone else's has just stopped the bell.
- Nothing else restarts a quiet time within a step: not an open page, a reload, a refusal, an answer
  to the last bell or before the first, a restart of the server, or what another courtier does.
- A game that was saved with no time for its step's start shows no quiet times until its next step.
- A court's page goes to any game that begins after it was opened, even from the door.
- A court keeps its latest 200 remarks, and a courtier who is seated later can read them.
