# Reviews

## 2027-01-07, at a3c33b9

### What was tried
All on the built program, with real pipes and formatters.
- 1,000 random histories of every kind of line, with 30 runs each, against a model written from
  README.md and NOTES.md. All 23,898 packets and resends, and every list's rows, were right, lost
  pages included. The model didn't judge rushing or gathering.
- 40 feeds with `kill -9` every few lines, resumed from the last `saved`. Every cut was told.
- Odd JSON, times, names and options, a scene of 40,000 speeches, and a board cut short.
- Formatters that hang, fail, don't read or leave a child behind. Closed and full streams.
- Links in and to the folder, a folder replaced while in use, and whole episodes with Turkish names.

### Bugs
**1. A worker whose folder is replaced writes over another episode's state, with no warning.**

Input:
1. Start a worker with `--folder ep --formatter cat --gather 0s --resend 2s`, and keep its input open.
   Give it Elif, who plays Defne, and a draft of scene 7 in which DEFNE speaks. It sends packet 1.
2. Put the episode away with `mv ep ep12`, and leave that worker running.
3. Run a second worker on `ep` for the next episode. Give it Barış, who plays Ömer, a draft of scene 9
   in which ÖMER speaks, and his confirmation of its packet 1. It says that all are saved, and ends.
4. Wait for the first worker's resend.

Right answer: the first worker keeps to the folder that it opened, or stops with 3. NOTES.md says that
only one worker can use a folder at a time, and rule 6 that nothing sent or confirmed is forgotten.

What it did: it announced a resend of `packets/1.txt` for Elif, though that file now begins "PACKET 1
for Barış". It saved the old episode's state and list over the new one's, and exited with 0. The next
run on `ep` knew nothing of Barış, so a draft that cut him from scene 9 sent him no notice.

The same happens with `--folder current`, where that's a link which is pointed at another episode's
folder while the worker runs. That episode's state is lost. A confirmation that's then reported as
saved is missing from the first folder, whose next run resends the packet.

**2. A scene that's put off from yesterday holds up one that's about to shoot.**

Input: the formatter is `sleep 2; cat`. Elif has confirmed scene 2 with yesterday's time on it. Put
scene 2 off to next week, and give her a new scene 1 that shoots in ten minutes. Then send a new
draft of scene 2 every 1.5 s, three times.

Right answer: scene 1 goes out after 2 s, as it does if scene 2's old time was next week too. NOTES.md
says that once a put-off scene's old time has passed, "it goes after the scenes that are about to
shoot".

What it did: the two scenes shared a packet, each draft of scene 2 overtook it, and scene 1 went out
after 6.5 s. With five put-off scenes, each rewritten three times, it took 24.5 s, which is twelve
times what the formatter takes.

**3. Some apostrophes cut an actor from their scene.**

Input: Elif plays "Ali'nin annesi", and confirms draft 1, in which "ALİ'NİN ANNESİ" speaks. Draft 2
types the speaker as "ALİ´NİN ANNESİ" (U+00B4). U+0060 and the full-width apostrophe, U+FF07, do
the same.

Right answer: a marked page. NOTES.md says that characters match "with any kind of apostrophe".

What it did: it sent her "CUT: this scene no longer needs you. Throw away your pages of it." The list
did say that nobody plays that speaker.

### For the owner to decide
Each of these was tried, and is allowed by README.md or NOTES.md, but could hurt somebody.
- **A fresh copy hides changes.** Elif loses her pages, and the scene moves from two days off to an
  hour off. Her copy has the same draft number and no mark, and the list doesn't say "new time". New
  lines are unmarked too. This is NOTES.md's first open question.
- **A shot scene's lost pages aren't replaced,** and the list says "Everybody has confirmed their
  pages." The ticket makes no such exception. This is the second open question.
- **Undoing a mistaken `shot` line stops a rush.** If a scene that's 20 minutes off is then put off to
  next week, the news is distant, so by default it's gathered for 30. Its actors would turn up.
- **A role with brackets is easily cut.** Whoever plays "Defne (çocuk)" is cut by "DEFNE (ÇOCUK, DIŞ
  SES)", "DEFNE (DIŞ SES) (ÇOCUK)" or "DEFNE(ÇOCUK)". If somebody plays "Defne", the list doesn't call
  that speaker unplayed. Nor does it for "DEFNE (DIŞ SES) VE ÖMER", which Ömer isn't sent.
- **Rule 7 means round brackets only.** A speaker with "[DIŞ SES]" after their name gets a cut notice,
  and is listed as unplayed.
- **A cut that's taken back while the scene is shot is never corrected.** The actor's last word is
  "Throw away your pages", and their row leaves the list.
- **An older copy of "board" is taken with no warning,** though packets/ has later packets. The list
  then says "Everybody has confirmed their pages" while a later draft is unconfirmed.
- **A packet's contents aren't checked.** A file that has been emptied is resent as it is. A formatter
  that prints only the first 100 bytes and exits with 0 is believed.
- **Moving packets away makes the state grow until people confirm.** Each resend is then a new packet,
  whose pages are kept. With 150 scenes, 120 people and no confirmations, each round of resends added
  about 15 MB to the state and 60 MB to the memory.
- **A real episode may be several times slower than README.md says.** One with 150 scenes of 30
  speeches, 60 actors with Turkish roles and 60 crew took 49 s for its first 214 packets, with `cat`
  as the formatter. One rushed rewrite then took 13 s to reach all 54 of its readers. In a simpler
  episode, Turkish letters in the roles' names alone doubled the time.

## 2027-01-07, a second review, at 44ee82d
The code hasn't changed since the review above, so its bugs and gaps still stand.

### What was tried
All on the built program, and mostly on timing, which the review above didn't judge.
- 100 random live feeds, with 5,399 packets and resends and helpers to spare, judged by the clock.
  Gathering, rushing and resends were on time, and no overtaken packet went out.
- More work than helpers: 60 to 100 readers and a slow formatter, with rewrites and confirmations
  arriving meanwhile, and with packets' files taken away.
- Feeding lines again after a crash, a kill with a formatter still running, a stalled reader of the
  output, a paused worker, and limits on file size and open files.
- 160 folders made by four earlier versions, carried on by this one. They matched folders made by this
  one alone, but for one that already differed before the upgrade.
- 500,000 lines at once, lines split at random bytes, a byte order mark, CRLF, invisible characters,
  speeches that look like marks, one folder inside another, and the output fed back in.

### Bugs
**1. If packets are moved away as they're passed on, some people are never sent theirs, even a cut.**

Input: the options are the defaults, and the formatter is `sleep 20; cat`. Whatever reads the output
takes each file out of packets/, which README.md allows.
1. Name 100 crew who follow `speeches`, and then Elif, who plays Defne. All confirm draft 1 of scene
   7, in which DEFNE speaks, and which shoots in two hours.
2. Start a run with one line, a draft 2 without DEFNE, and end its input.

Right answer: all 101 get a packet in about 12 minutes, and the worker exits. README.md says that
once the input ends, "it sends all that's owed and exits". SPEC.md says that a cut is always told.

What it did: it was still running when stopped after 25 minutes. It had sent the same 93 people two or
three packets each, and the other 8 nothing. Elif's row still said "cut notice" and "not sent yet".

For a quick case, use 12 crew, `sleep 1; cat` and `--rush-resend 3s`. After 40 s each of the crew had
9 or 10 packets, and Elif had none. With the files left in place, she was told, and it exited in 5 s.

**2. Feeding lines again after a crash, as README.md says to, can lose a reshoot's time.**

Input: Elif has confirmed scene 7, which has the time below and is shot. Feed these together:

    {"type":"schedule","scene":"7","at":"2027-01-06T14:00:00+03:00"}
    {"type":"reshoot","scene":"7","at":"2027-01-12T09:00:00+03:00"}

Both are allowed, since the first repeats the scene's time. Make the run die before its `saved` line,
by sending its output to /dev/full, or by `kill -9` just as "board" is replaced (20 times out of 20).
No line was reported as saved, so feed both to the next run.

Right answer: as with no crash. Elif is sent the new time, 12 January, and is listed until she
confirms. README.md says "after a crash, feed in the rest again".

What it did: the scene was reopened at its old time, and Elif was sent nothing. The list said
"Everybody has confirmed their pages." The only sign was "line 2: the scene isn't shot" and exit code
1, which is also what a harmless repeat of a `reshoot` line gives.

**3. Confirming three old packets sends somebody's most urgent scene to the back of the queue, or
splits their packet into one for each scene.**

Input: the formatter is `sleep 2; cat`. Elif's scene 1 shoots in five minutes, and she has three
unconfirmed packets of it, with drafts 2, 3 and 4. Sixty crew follow `props`, and have confirmed scene
2, which shoots in 2 h 50 min. Feed a change to scene 2's props together with draft 5 of scene 1. Elif
then confirms her three packets in order, half a second apart.

Right answer: her packet goes out about 2 s after her last confirmation, as it does if she confirms
only two. NOTES.md says that a helper takes rushed packets "soonest first". Its one exception is for
a scene that has itself overtaken three packets, and this one wasn't rewritten meanwhile.

What it did: hers was the last of 61 packets, after 42 s. After two confirmations it took 3 s.

With Elif alone in 40 distant scenes and `--gather 0s`, three such confirmations turned one packet of
the next drafts into 40, each to be confirmed. That took 31 s. After two, it was one packet in 4 s.

**4. An invisible character in a speaker's name cuts their actor.**

Input: Elif plays Defne and confirms draft 1. Draft 2 has the speaker `"DEFNE\u200b"`, which ends in a
zero-width space, as pasted text may. A soft hyphen, U+200E or U+FEFF also stops a name from matching.

Right answer: a marked page. The name looks just the same, and NOTES.md says that characters match
with any kind of space.

What it did: it sent her "CUT: this scene no longer needs you." The list said "nobody plays DEFNE",
which gives the assistants no way to see what's wrong.

### For the owner to decide
Each of these was tried, and is allowed by README.md or NOTES.md, but could hurt somebody.
- **Three quick rewrites make the most urgent scene wait for all other rushed ones,** even once the
  rewrites have stopped. In bug 3's setting, rewrites in place of confirmations took 42 s, and two
  took 5 s. NOTES.md says "after other packets that are as urgent", and five minutes counts as no
  more urgent than 2 h 50 min.
- **While rewrites keep coming, those who were named last hear nothing.** With 61 readers, a 1 s
  formatter and a draft every 10.5 s, the first 30 were sent all six drafts, and the rest only the
  last. An actor who was cut by the first draft was told after 73 s.
- **A person's rushed scenes share a packet.** Three rewrites of one that was 2 h 50 min off held up
  one that was five minutes off for 6.5 s, with a 2 s formatter.
- **A time for a misspelt scene is taken with no warning.** Moving "7a" to ten minutes from now leaves
  "7A" where it was, and the list says that everybody has confirmed.
- **A misspelt character who doesn't speak is cut,** and the list doesn't name the misspelling.
- **Crew who follow `cast` aren't told of a new speaker** whom the cast list leaves out, though that
  character counts as in the scene.
- **A mistyped draft number can't be undone.** After 22 for 2, draft 3 is refused on standard error,
  and the list says that everybody has confirmed.
- **Nothing names the episode.** Each folder's packets start at 1, so a late confirmation of last
  week's packet 1 confirms this week's, if that went to the same person.
- **Feeding an old file again moves scenes back to their old times,** and sends those out as changes.
- **Somebody who stops following the props is sent them all marked as gone,** like a rewrite.
- **A formatter that prints without end fills the memory.** `yes` took 1.5 GB in 2 s, and the default
  time limit is two minutes.
