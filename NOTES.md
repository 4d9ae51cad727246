# Notes

## Open questions
- **When is a scene over?** The owner has left this for a later ticket. Nothing says that one has
  been shot, so a scene whose time has passed is taken to be running late, and its packets are
  rushed and resent until they're confirmed. An assistant can confirm for somebody who has left. Use
  a new folder for each episode. A late change to a scene that was shot yesterday therefore goes
  ahead of today's scenes, and heads the list. The alternative is a line that says that a scene is
  shot, or a time after which it counts as shot.
- **Should an older copy of "board" be refused?** The worker can't tell it from what a crash leaves,
  so it carries on, and numbers new packets above those in the folder. It doesn't know who was sent
  those, so it refuses their confirmations, and can't tell of a cut from a scene that only they had.
- **Should a `person` line with neither `plays` nor `follows` be refused?** Here it means that they've
  left, and they're sent cut notices.

## Rules that must always hold
1. My changes are marked against the version that I last confirmed, however many drafts came between.
2. If I'm cut from a scene that I was sent, I'm told, even if I never confirmed it.
3. I'm never sent a packet that a newer draft overtook while it was being formatted.
4. If my pages may be out of date, I'm on the assistants' list, and I'm sent pages until I confirm.
5. A scene that's about to shoot doesn't wait for distant ones, except those that a helper has begun.
6. A restart forgets nothing that I was sent, and no confirmation that the worker said it had saved.
7. A note in brackets after my character's name never cuts me from a scene.
8. Every speaker in a scene's latest draft has an actor who gets that scene, or is named on the list.
9. A packet that was announced is never written over, and no crash leaves a folder that the next run
   refuses.

## Other rules
- A new shooting time is a change, and is sent like any other.
- Gathering counts from a person's first unsent change, and takes all their distant changes along.
  What an earlier run was gathering goes out as soon as the next one starts.
- A scene with no time is distant. One that's put off stays rushed for those whose pages have the
  old time. Once that has passed, it goes after the scenes that are about to shoot.
- A free helper takes rushed packets first, soonest first. It finishes a distant one that it has begun.
- Any newer draft of one of its scenes overtakes a packet, even if that person's parts didn't change.
  So does a new time, a change to their page from new duties, or a confirmation of an earlier page.
  Its number is never used.
- A scene that has overtaken three of a person's packets in a row travels alone, and after other
  packets that are as urgent, so that it can't hold them up.
- A packet is resent as it is only while all of it is current and its file is there. Otherwise each of
  its unconfirmed scenes gets a new packet when that scene's resend is due. The old number can still
  be confirmed.
- Somebody whose character is cut, but who has another role or follows some part of the scene, gets
  their new page with a `ROLE CUT` line. It's in each packet until they confirm one that has it.
- A change that's taken back is sent to those who were sent the change.
- Confirming a packet settles earlier packets' pages of the same scenes. Confirming one of those
  afterward, or confirming twice, does nothing. Somebody who was sent the same page in several
  packets in a row can confirm any of them.
- An older draft is refused, and so is a different draft with the current number. A repeat of the
  current draft is accepted. Times have no numbers, so the last to arrive counts.
- An unknown field in a line is refused.
- A character who speaks is in the scene, even if the cast list leaves them out. Characters match in
  any case, with i, ı, İ and I as one letter, and with any kind of apostrophe or space. â, î and û
  match a, i and u, but other accents count. For people and scenes, case counts.
- The order of a cast list or of props, spaces at the ends of a text, and how an accent is encoded
  aren't changes.
- On a page, a tab is printed as a space, and any kind of line break starts a new line. Other control
  characters are printed as U+FFFD.
- Times are shown in Istanbul time (UTC+3), to the minute. A move of a few seconds is still sent,
  with nothing marked.
- The list also has those who haven't been sent a scene yet.
- A speaker whom nobody plays is listed once a scene for each spelling, by scene name ("10" before
  "7") and then by first speech. Characters who don't speak aren't listed. It's no refusal.
- After a crash or a failure, the next run at once resends the last packets, in case they were never
  announced. So a packet may first be heard of as a resend.
- Only one worker can use a folder at a time, and none starts if its saved state is damaged.
- A packet's file is any in packets/ that's named by a number and an extension. New packets are
  numbered above all that are there at the start. If a file takes a packet's name after that, the
  worker stops with 3, and the next run carries on.
