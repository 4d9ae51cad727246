# Reviews

## 2027-01-07, at a3c33b9

### What was tried
All on the built program, with real pipes and formatters.
- 1,000 random histories of every kind of line, with 30 runs each, against a model written from
  README.md and NOTES.md. All 23,898 packets and resends, and every list's rows, were right, lost
  pages included. The model didn't judge rushing or gathering.
- 40 feeds with `kill -9` every few lines, resumed from the last `saved`. Every cut was told.
- Odd JSON, times, names and options, a scene of 40,000 speeches, and a board cut short.
- Formatters that hang, fail, don't read or leave a child behind. Closed and full streams.
- Links in and to the folder, a folder replaced while in use, and whole episodes with Turkish names.

### Bugs
**1. A worker whose folder is replaced writes over another episode's state, with no warning.**

Input:
1. Start a worker with `--folder ep --formatter cat --gather 0s --resend 2s`, and keep its input open.
   Give it Elif, who plays Defne, and a draft of scene 7 in which DEFNE speaks. It sends packet 1.
2. Put the episode away with `mv ep ep12`, and leave that worker running.
3. Run a second worker on `ep` for the next episode. Give it Barış, who plays Ömer, a draft of scene 9
   in which ÖMER speaks, and his confirmation of its packet 1. It says that all are saved, and ends.
4. Wait for the first worker's resend.

Right answer: the first worker keeps to the folder that it opened, or stops with 3. NOTES.md says that
only one worker can use a folder at a time, and rule 6 that nothing sent or confirmed is forgotten.

What it did: it announced a resend of `packets/1.txt` for Elif, though that file now begins "PACKET 1
for Barış". It saved the old episode's state and list over the new one's, and exited with 0. The next
run on `ep` knew nothing of Barış, so a draft that cut him from scene 9 sent him no notice.

The same happens with `--folder current`, where that's a link which is pointed at another episode's
folder while the worker runs. That episode's state is lost. A confirmation that's then reported as
saved is missing from the first folder, whose next run resends the packet.

**2. A scene that's put off from yesterday holds up one that's about to shoot.**

Input: the formatter is `sleep 2; cat`. Elif has confirmed scene 2 with yesterday's time on it. Put
scene 2 off to next week, and give her a new scene 1 that shoots in ten minutes. Then send a new
draft of scene 2 every 1.5 s, three times.

Right answer: scene 1 goes out after 2 s, as it does if scene 2's old time was next week too. NOTES.md
says that once a put-off scene's old time has passed, "it goes after the scenes that are about to
shoot".

What it did: the two scenes shared a packet, each draft of scene 2 overtook it, and scene 1 went out
after 6.5 s. With five put-off scenes, each rewritten three times, it took 24.5 s, which is twelve
times what the formatter takes.

**3. Some apostrophes cut an actor from their scene.**

Input: Elif plays "Ali'nin annesi", and confirms draft 1, in which "ALİ'NİN ANNESİ" speaks. Draft 2
types the speaker as "ALİ´NİN ANNESİ" (U+00B4). U+0060 and the full-width apostrophe, U+FF07, do
the same.

Right answer: a marked page. NOTES.md says that characters match "with any kind of apostrophe".

What it did: it sent her "CUT: this scene no longer needs you. Throw away your pages of it." The list
did say that nobody plays that speaker.

### For the owner to decide
Each of these was tried, and is allowed by README.md or NOTES.md, but could hurt somebody.
- **A fresh copy hides changes.** Elif loses her pages, and the scene moves from two days off to an
  hour off. Her copy has the same draft number and no mark, and the list doesn't say "new time". New
  lines are unmarked too. This is NOTES.md's first open question.
- **A shot scene's lost pages aren't replaced,** and the list says "Everybody has confirmed their
  pages." The ticket makes no such exception. This is the second open question.
- **Undoing a mistaken `shot` line stops a rush.** If a scene that's 20 minutes off is then put off to
  next week, the news is distant, so by default it's gathered for 30. Its actors would turn up.
- **A role with brackets is easily cut.** Whoever plays "Defne (çocuk)" is cut by "DEFNE (ÇOCUK, DIŞ
  SES)", "DEFNE (DIŞ SES) (ÇOCUK)" or "DEFNE(ÇOCUK)". If somebody plays "Defne", the list doesn't call
  that speaker unplayed. Nor does it for "DEFNE (DIŞ SES) VE ÖMER", which Ömer isn't sent.
- **Rule 7 means round brackets only.** A speaker with "[DIŞ SES]" after their name gets a cut notice,
  and is listed as unplayed.
- **A cut that's taken back while the scene is shot is never corrected.** The actor's last word is
  "Throw away your pages", and their row leaves the list.
- **An older copy of "board" is taken with no warning,** though packets/ has later packets. The list
  then says "Everybody has confirmed their pages" while a later draft is unconfirmed.
- **A packet's contents aren't checked.** A file that has been emptied is resent as it is. A formatter
  that prints only the first 100 bytes and exits with 0 is believed.
- **Moving packets away makes the state grow until people confirm.** Each resend is then a new packet,
  whose pages are kept. With 150 scenes, 120 people and no confirmations, each round of resends added
  about 15 MB to the state and 60 MB to the memory.
- **A real episode may be several times slower than README.md says.** One with 150 scenes of 30
  speeches, 60 actors with Turkish roles and 60 crew took 49 s for its first 214 packets, with `cat`
  as the formatter. One rushed rewrite then took 13 s to reach all 54 of its readers. In a simpler
  episode, Turkish letters in the roles' names alone doubled the time.
