# Notes

## Open questions
- **Should someone who comes back during a bell get a minute of their own?** Here they're late like
  anyone else, with whatever is left of that bell, which may be nothing. A fresh minute at each
  return would need a limit, or two players could stall a step by taking turns to step away.

## Rules that must always hold
**Who may see and do what**
- A visitor can only join or sign in.
- Anyone who is signed in can open a court, and is its host. With a court's code they can see its
  name and its host's, and knock at its door. They see nothing else until they're seated.
- Only the host seats people, removes them, orders the ring, begins a game or closes the court.
  Anyone else can only knock or leave, and only for themselves.
- No person but the host is seated without knocking, and nobody under another's name.
- The host knows no more about a game than any other courtier does.
- Only a court's seated courtiers read or add to its talk, and nobody speaks in another's name.
- Only a game's players see that game. Once it's over, the rest of their court sees who the forger
  was and which side won.

**The game**
- A game has a ring of 4 to 10 courtiers. Exactly one is the forger, chosen at random. Neither the
  ring nor the forger changes during the game.
- Nobody else is told who the forger is before the verdict. Secrets end there, and the players then
  see everything.
- No refusal gives away the forger, or any other secret.
- The forger wins only by getting two forged letters delivered, and not being accused.
- There are three rounds. In each, everyone seals one letter, which names a gate and has 1 to 5
  drams of wax. It goes through their next two neighbors, and is delivered to the third.
- Only the courtier who holds a letter sees what it weighs now. Each handler keeps private notes of
  what it weighed when it reached them, which never show what it has weighed since.
- A courier sees a letter's words only by opening it. Its recipient reads it on delivery.
- Each opening by a courier adds exactly one dram, whether or not the words were changed. Nothing
  else changes a letter's weight.
- Only the forger can change a letter's gate, and only after opening it.
- Nobody is told whether someone else opened a letter, before the verdict.
- After each round everyone tells a story, true or not. No story is shown until all are told.
- After the third round's stories, everyone votes once, for someone else. No vote is shown until
  all are cast.
- Nobody moves for another courtier, though a stand-in plays for one who is away.
- No stand-in moves for a person while the game is still waiting for someone who is present.
- Every bell gives a full minute, and someone who is late can answer any but the last.
- Nobody who refuses to move can keep the others in one step for ever.
- A move can't be taken back, and one that was meant for an earlier step isn't made in a later one.

## Other rules
- A courier can open a letter once. Looking at it again adds no wax.
- Letters go clockwise in rounds 1 and 3, and the other way in round 2.
- Everyone sees at once who has moved, though a quick pass can hint at a letter left sealed.
- The court accuses whoever has the most votes. A tie accuses nobody.
- The ring can't be changed during a game. A host can host 20 courts, and a court plays 100 games.
- The host can fill seats with automata. One knows only what a person in its seat would, tells the
  truth unless it's the forger, and votes by the stories alone. No person can take one's name.
- A name has up to 16 characters, with single spaces between its words. Capitals, and spaces around
  it, don't make it another name. A look-alike, such as "Ann" with a Cyrillic A, is another name,
  and it's left to the host to keep it out.
- A courtier who has moved can ring the bell. If nobody who is late answers it within a minute, the
  court can go on without them. A stand-in then plays as an automaton does, until they come back.
  Anyone but the last person playing can also step away.
- A bell that's rung ten minutes or more after its step's first is the last. It can't be answered,
  and dismissing its notice doesn't stop it. Everyone who sees it is told so, and those who are late
  are told to move. Each step starts afresh, and a restart changes nothing. A game that was saved
  with no time for its first bell counts from the next.
- Ringing while a bell is unanswered does nothing, and so doesn't make that bell the last.
- Automata move at once. A person's stand-in moves once everyone who is present has, and someone who
  comes back before then makes their own move.
- Someone who is away isn't late. "Waiting for" doesn't name them, and they can't move or answer the
  bell until they take their seat back. Doing that neither stops nor lengthens a bell.
- A late player gets the bell's notice over any dialog, in the hall as on the game's screen.
  Dismissing it answers any bell but the last.
- On a prompt connection, the bell's countdown is within two seconds of the time that's really left,
  whatever the device's clock says. It shows no number until the server has told it the time.
- A court's page goes to any game that begins after it was opened, even from the door.
- A court keeps its latest 200 remarks, and a courtier who is seated later can read them.
