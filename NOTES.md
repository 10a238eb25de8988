# Notes

## Open questions
None.

## Rules that must always hold
**Who may see and do what**
- A visitor can only join or sign in.
- Anyone who is signed in can open a court, and is its host. With a court's code they can see its
  name and its host's, and knock at its door. They see nothing else until they're seated.
- Only the host seats people, removes them, orders the ring, chooses whether to play with an
  accomplice, begins a game or closes the court. Anyone else can only knock or leave, and only for
  themselves.
- No person but the host is seated without knocking, and nobody under another's name.
- Only a court's seated courtiers read or add to its talk, and nobody speaks in another's name.
- Only a game's players see that game, and only while they're seated at its court. Once it's over,
  the rest of the court sees who the forger and any accomplice were, and which side won.

**The game**
- A game has a ring of 4 to 10 courtiers, and exactly one is the forger, chosen at random. One that
  begins with "Play with an accomplice" on has 6 or more, and one accomplice, drawn evenly from
  every seat but the forger's. Any other has none. The ring and the roles never change in a game.
- There are three rounds. In each, everyone seals one letter, which names a gate and has 1 to 5
  drams of wax. It goes through their next two neighbors, and is delivered to the third.
- Each opening by a courier adds exactly one dram, whether or not the words were changed. Nothing
  else changes a letter's weight.
- Only the forger can change a letter's gate, and only after opening it. The accomplice seals,
  carries, tells and votes as an honest courtier does, and is refused in the same words.
- After each round everyone tells a story, true or not. Two accounts of a letter are marked as one
  dispute if, and only if, two honest and truthful courtiers couldn't have given them, whatever
  anyone between did or says. The record, the ring and the automata go by those marks in every
  game, whenever it was saved.
- After the third round's stories, everyone votes once, for someone else.
- The forger and any accomplice win just when two or more forged letters were delivered and the
  forger isn't accused. Otherwise everyone else wins. A letter counts as forged by what really
  arrived, and accusing the accomplice is accusing the wrong person.
- A move can't be taken back, and one that was meant for an earlier step isn't made in a later one.

**Secrets,** which end at the verdict, when the players see everything
- The accomplice is the only other player who is told who the forger is, and is told no other
  secret. Nobody else is told who the accomplice is, not even the forger.
- Only the courtier who holds a letter sees what it weighs now. Each handler keeps private notes of
  what it weighed when it reached them, which never show what it has weighed since.
- A courier sees a letter's words only by opening it, and nobody else is told that they did. Its
  recipient reads it on delivery.
- No story is shown until all of its round's are told, and no vote until all are cast.
- The host knows no more than any other courtier does, and no refusal gives away a secret.
- No screen shows a player's role or forgery unless they ask for it, or have opened the letter that
  they hold.

**Absence**
- Nobody moves for another courtier, though a stand-in plays for one who is away. It never moves
  for a person while the game is still waiting for someone who is present.
- Every bell gives a full minute by the clock, which runs on while the server is down. Someone who
  is late can answer any but the last, so nobody can keep the others in one step for ever.
- A late player gets the bell's notice and countdown on every screen of that court, which is the
  game, the hall or an earlier verdict. The notice shows over any dialog, and dismissing it answers
  any bell but the last. It takes nobody from their screen unless they ask.
- Quiet time only informs. It never rings a bell, brings in a stand-in, or changes which bell is the
  last.
- On a prompt connection, the countdown and each quiet minute are within two seconds of the truth,
  whatever a device's clock says, and are so again within two seconds of its waking. Neither shows
  a number until the server has told the page the time.

## Other rules
**Courts and names**
- A host can host 20 courts. A court keeps its latest 200 remarks, and a courtier who is seated
  later can read them.
- A court's page goes to any game that begins after it was opened, even from the door.
- "Play with an accomplice" starts off, and lasts from game to game. Everyone seated sees it in the
  hall. It can be turned on with any number seated, and the hall then says why fewer than 6 can't
  begin. While it's on and an automaton is seated, the hall warns that one easily fools automata.
- A person's name has up to 16 characters, with single spaces between its words, and can't be an
  automaton's. Spaces around it don't make it another name. A look-alike, such as "Ann" with a
  Cyrillic A, is another name, and it's left to the host to keep it out.
- On every screen, a player's name, a court's name or a remark keeps its place in its line, and reads
  in its own direction. A player's name goes by its first letter. A remark or a court's name runs
  from right to left if most of its words do, leaving out the courtiers' names unless it has no other
  words. Those names keep their places in it too. A tab's title and a field are left to the browser.

**Letters, stories and the verdict**
- Letters go clockwise in rounds 1 and 3, and the other way in round 2.
- Everyone sees at once who has moved, though a quick pass can hint at a letter left sealed.
- The record says why each dispute is marked, and gives the wax as the reason if that's wrong.
  Between two handlers, a letter's wax can't shrink, and can grow by one dram at most for each
  courier between. Their gates can differ only if it grew. A weight that no letter could have by
  then isn't offered by the page, but is accepted, and is in dispute with the other three accounts.
- A game's screen tells every player whether it has an accomplice, and if it does, no screen says
  what's only true without one. The accomplice's summons and secret role name the forger.
- Everyone who is telling a story has "Your secret reminder", which says what they forged in that
  round, if anything. It and the secret role start closed in each step. A player's own notes close
  at each step too, and when they move.
- The verdict and the hall's past games name the accomplice too, and the verdict says so if the
  court accused them. The standings count their win as a win, but not as a win as forger.
- The verdict's record opens on the first round that has a forged letter, or else on round 3. In
  each round, the letters that are forged or disputed come first.

**Automata and stand-ins**
- An automaton knows only what a person in its seat would, and if it's honest it tells the truth and
  votes by the stories alone. A person's stand-in plays in the same way, until they come back.
- One that's the accomplice lies until its seat has lied in two rounds. It makes a letter that the
  forger didn't handle look forged, so its lie never puts the forger in a dispute. That's the letter
  that it sealed or received, or one that it carried if it sits opposite the forger in a ring of six.
- Someone who is away isn't late. "Waiting for" doesn't name them, and they can't move or answer the
  bell until they take their seat back. If their stand-in hasn't moved by then, they make their own
  move. Coming back neither stops nor lengthens a bell, so they get only what's left of it, which
  may be nothing.

**The bell and quiet time**
- Everyone who sees the last bell is told that it's the last, and those who are late are told to
  move. Ringing while a bell is unanswered does nothing, and so doesn't make that bell the last.
  The ten minutes before the last bell run on through a restart, and start afresh in each step. A game
  that was saved with no time for its first bell counts from the next.
- "Waiting for" says how long each late courtier has been quiet, in whole minutes, rounded down, and
  shows the name alone under a minute. That counts from the start of the step. It starts again only
  when that courtier takes their seat back, speaks in the court's talk, even from the hall, or
  answers after the step's first bell and before its last, even if someone else has just stopped
  it. So opening a letter, a reload, a refusal and a restart of the server all leave it running.
