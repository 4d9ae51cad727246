# Notes
There are no open questions about the spec.

## Rules that must always hold
1. My changes are marked against the version that I last confirmed, however many drafts came
   between. That goes for a reshoot too, whether I confirmed before the scene was shot or since.
2. If I'm cut from a scene that I was sent, or lose a role in it, I'm told. That holds even if I
   never confirmed it, or have lost it, or it's shot, and wherever the packets' files go.
3. I'm never sent a packet that a newer draft overtook while it was being formatted.
4. If my pages of a scene that isn't shot may be out of date, I'm on the assistants' list, and I'm
   sent pages until I confirm.
5. If I've lost my pages, I'm sent them again, even those that I had confirmed, and I'm on the list
   until I confirm the new ones. Only the shooting of their scene, or a cut from it that I've
   confirmed, takes me off sooner.
6. Once a scene is shot, I'm sent nothing of it until a reshoot, not even pages that I've lost,
   except as rule 2 needs. If its latest draft is newer than the one filmed, it's named on the list.
7. A scene that's about to shoot doesn't wait for distant ones, except those that a helper has
   begun. But repeats never keep me from my first packet of a change, or keep the worker from
   exiting. So a rushed repeat goes before distant news once, and then waits for it.
8. A note in round brackets after my character's name never cuts me from a scene.
9. Every speaker in the latest draft of a scene that isn't shot has an actor who gets that scene, or
   is named on the list.
10. A restart forgets nothing that I was sent, and no confirmation that the worker said it had
    saved. No crash leaves a folder that the next run refuses.
11. Feeding unsaved lines again after a crash never loses an accepted time, with one exception. A
    line that's fed again is judged afresh, since it can't be told from a second try. So a `shot`
    that came before its draft, or a `reshoot` before its `shot`, can count the second time. The
    scene may then be left shot at another time than it had, and a `schedule` line that's now
    refused is reported.
12. A worker never writes over a packet that was announced, or in any folder but the one that it
    opened.

## Other rules
### Lines and names
- An older draft is refused, and so is a different draft with the current number. A repeat of the
  current draft is accepted. Times have no numbers, so the last to arrive counts.
- An unknown field in a line is refused.
- A `person` line with neither `plays` nor `follows` means that they've left, and they're sent cut
  notices. An assistant can confirm for them.
- Characters match in any case, with i, ı, İ and I as one letter, with any kind of space, and with
  U+2018, U+2019, U+02BC, U+00B4, U+0060 and U+FF07 as apostrophes. Format characters, other
  invisible ones and any space before "(" are ignored. â, î and û match a, i and u, but other
  accents count. None of this applies to the names of people and scenes. Pages show names as they
  were written.

### Changes and confirmations
- A new shooting time is a change, and is sent like any other. Times are shown in Istanbul time
  (UTC+3), to the minute, so a move of a few seconds is sent with nothing marked.
- The order of a cast list or of props, spaces at the ends of a text, and how an accent is encoded
  aren't changes.
- A change that's taken back is sent to those who were sent the change.
- Somebody whose character is cut, but who has another role or follows some part of the scene, gets
  their new page with a `ROLE CUT` line. It's in each packet until they confirm one that has it.
- Confirming a packet counts for each of its scenes, shot or not, and settles earlier packets' pages
  of them. Confirming one of those afterward, or confirming twice, does nothing. Somebody who was
  sent the same page in several packets in a row can confirm any of them.

### Gathering, rushing and resending
- Gathering counts from a person's first unsent change, and takes all their distant changes along.
  What an earlier run was gathering goes out as soon as the next one starts.
- A scene with no time is distant. One whose time has passed is taken to be running late, and is
  rushed until a `shot` line comes.
- A scene that's put off stays rushed for those whose pages have the old time, even if they've lost
  them. That time also counts toward the helpers' order and NEEDED BY.
- A packet is resent as it is only while its file is there, nothing has happened that would overtake
  it, and it has no page that was lost. Otherwise each of its scenes that's still to be confirmed
  gets a new packet when that scene's resend is due. The old number can still be confirmed. Once the
  input has ended, that new packet is left to the next run, unless it was already due when this one
  began.
- Any newer draft of one of its scenes overtakes a packet, even if that person's parts didn't
  change. So does a new time, a change to their page from new duties, or a confirmation of an
  earlier page. So does a `shot` line, unless the packet has that scene as a cut, and a `lost` line,
  if the packet has a page of a lost scene that isn't yet a fresh copy. An overtaken packet's number
  is never used.

### The helpers' order
- A *repeat* is a new packet with only pages that its reader was already sent. Any other is *news*,
  and so is one that replaces a packet which a crash may have kept from being announced.
- A scene is *restless* for somebody once it has spoiled three of their packets in a row, whatever
  overtook them. It then travels alone.
- A free helper takes rushed news, rushed repeats, distant news, rushed repeats that have had their
  turn, and then distant repeats. It finishes what it has begun. A rushed repeat has had its turn if
  it has gone out since any distant news fell due, or if its scene is restless.
- Within each of those, a packet with a scene that's about to shoot goes before one that's rushed
  only for an old time that has passed. Next, restless scenes go last. Then the soonest goes first,
  and repeats that tie take turns.

### Shot scenes
- A `shot` line may name any number up to the latest draft's, even one that the worker never saw. An
  `omit` counts as a draft. Another `shot` line replaces the number. Later drafts are accepted, but
  don't reopen the scene.
- A `CUT` or `ROLE CUT` notice for a shot scene is like one for a distant scene, whether the cut
  came before or after the `shot` line.
- After a reshoot, gathering starts afresh, and a resend that fell due meanwhile goes at once.
- Once a scene is reopened for a new time, the times on pages that were first sent before then count
  for nothing, even if those pages are confirmed or resent afterward.
- A `reshoot` that repeats the scene's time, or its lack of one, is an undoing, and leaves those
  times counting. So is one that repeats an earlier undoing's time, since it may be that line fed
  again after a crash. Undoings' times are forgotten once the scene is reopened for a new one.

### Lost pages
- A fresh copy says so under its `SCENE` line. It's marked against what its reader last confirmed,
  and then also has a `Marked against` line. If nothing has changed, or they've confirmed no page,
  it's clean.
- The list has `fresh copy` under NEEDS, or `fresh copy, new time` if the time isn't the one that
  they confirmed. Confirming a packet from before the `lost` line is accepted, but the copy is still
  owed, and another `lost` line starts this again.
- Until a copy is confirmed, each change to its scene goes out as another fresh copy, and so does a
  shot scene's `ROLE CUT` notice. `ROLE CUT` lines come under the `Fresh copy` and `Marked against`
  lines. A scene that the person had never been sent is still "All new".
- A fresh copy that's being formatted when another `lost` line comes counts as sent after that line.
- Somebody who is cut gets no copy, and a `CUT` notice that they lost can still be resent and
  confirmed. If they come back to the scene, they get a fresh copy, unless they've confirmed a cut
  notice that was sent after the `lost` line, or had confirmed their cut before it.

### Printing
- On a page, a tab is printed as a space, and any kind of line break starts a new line. Other
  control characters are printed as U+FFFD, and so are direction marks, but for U+200E. In the
  `PACKET` and `SCENE` lines, and on the list, all of those are printed as U+FFFD, except that the
  list's table leaves out U+200E, U+200F and U+061C.
- The list also has those who haven't been sent a scene yet. Its CONFIRMED shows the last draft that
  somebody confirmed, even if they've lost it.
- A speaker whom nobody plays is listed once a scene for each spelling, by scene name ("10" before
  "7") and then by first speech. Characters who don't speak aren't listed. It's no refusal.

### The folder
- Only one worker can use a folder at a time, and none starts if its saved state is damaged.
- After a crash or a failure, the next run at once resends the last packets, in case they were never
  announced.
- With an older copy of "board", the worker doesn't know who was sent the later packets. So it
  refuses their confirmations, and can't tell of a cut from a scene that only they had.
- A packet's file is any in packets/ that's named by a number and an extension. New packets are
  numbered above all that are there at the start. If a file takes a packet's name after that, the
  worker stops with 3, and the next run carries on.
- If the folder is renamed or replaced, or a link to it is repointed, the worker notices when it
  next has something to save. A `packet` line that's printed before the move, or just as it happens,
  names a file in the old folder. So what has been announced has to be passed on before another
  episode takes the name.
- The worker doesn't notice if another episode's files are copied into its folder, and saves over
  them.
- A link inside the folder has to lead to something that exists, and stay inside all the way.
