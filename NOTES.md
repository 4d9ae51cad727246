# Notes

## Open questions
- **Should a rushed repeat go before somebody else's distant news?** Rule 5 says so, but then repeats
  could keep the helpers from that news for good, against rules 2 and 15. Here each goes first once,
  and then waits for it. So distant news can wait for one round of rushed repeats.
- **Should a line that was refused stay refused when it's fed again after a crash?** Here it's judged
  afresh, since it can't be told from a second try. So a `shot` that came before its draft, or a
  `reshoot` before its `shot`, can count the second time. The scene may then be left shot at another
  time than it had, and a `schedule` line that's now refused is reported.

## Rules that must always hold
1. My changes are marked against the version that I last confirmed, however many drafts came between.
2. If I'm cut from a scene that I was sent, I'm told, even if I never confirmed it, or have lost it,
   and wherever the packets' files go.
3. I'm never sent a packet that a newer draft overtook while it was being formatted.
4. If my pages of a scene that isn't shot may be out of date, I'm on the assistants' list, and I'm
   sent pages until I confirm.
5. A scene that's about to shoot doesn't wait for distant ones, except those that a helper has begun.
   A repeat of it waits only as far as rule 15 needs.
6. A restart forgets nothing that I was sent, and no confirmation that the worker said it had saved.
7. A note in brackets after my character's name never cuts me from a scene.
8. Every speaker in the latest draft of a scene that isn't shot has an actor who gets that scene, or
   is named on the list.
9. A packet that was announced is never written over, and no crash leaves a folder that the next run
   refuses.
10. Once a scene is shot, I'm sent nothing of it until a reshoot, unless I'm cut from it or lose a
    role in it. Then I'm still told.
11. A shot scene whose latest draft is newer than the one filmed is always named on the list.
12. A reshoot's pages are marked against what I last confirmed, whether before the scene was shot or
    since.
13. If I've lost my pages, I'm sent them again, even those that I had confirmed. Those of a shot
    scene wait for its reshoot.
14. I stay on the assistants' list until I confirm the new ones. Only the shooting of their scene, or
    a cut from it that I've confirmed, takes me off sooner.
15. Repeats never keep me from my first packet of a change, or keep the worker from exiting.
16. Feeding unsaved lines again after a crash never loses an accepted time. The second open question
    has the one limit.
17. A worker never writes in any folder but the one that it opened.

## Other rules
- Time passing never makes a scene shot. Until a `shot` line comes, one whose time has passed is taken
  to be running late, and is rushed. Use a new folder for each episode.
- A `shot` line may name any number up to the latest draft's, even one that the worker never saw. An
  `omit` counts as a draft. Another `shot` line replaces the number.
- A `CUT` or `ROLE CUT` notice for a shot scene has the same pages as for any other, whether the cut
  came before or after the `shot` line. It's distant, and is resent and listed until it's confirmed.
  Somebody whose cut is taken back while the scene is shot hears nothing more until a reshoot.
- A shot scene's old packets can still be confirmed, and that counts for the shot scene too.
- After a reshoot, everybody is owed what they would be had the scene never been shot. Gathering
  starts afresh, and a resend that fell due meanwhile goes at once.
- Times on pages that were sent before a scene was last reopened for a new time don't count toward
  rushing, the helpers' order or NEEDED BY, even if they're confirmed or resent after that. A page's
  time counts from when it was first sent.
- A `reshoot` that repeats an earlier undoing's time is an undoing too, since it may be that line fed
  again after a crash. Those times are forgotten once the scene is reopened for a new one.
- A `lost` line changes nothing about cuts. Somebody who is cut gets the `CUT` notice and no copy, and
  one that they were already sent is resent, and can be confirmed, as before. If they come back to
  the scene, they get a fresh copy, unless they've confirmed a cut notice that was sent after the
  `lost` line, or had confirmed their cut before it.
- A fresh copy has any `ROLE CUT` lines under its `Fresh copy` and `Marked against` lines. A shot
  scene's `ROLE CUT` notice comes as a fresh copy if one is owed.
- The times on lost pages still count toward rushing and NEEDED BY, since their reader may remember
  them. CONFIRMED still shows the last draft that they confirmed.
- Until a copy is confirmed, each change to its scene goes out as another fresh copy. A scene that
  the person had never been sent is still "All new".
- A `lost` line overtakes a packet that has a page of a lost scene, unless that's already a fresh
  copy, which then counts as sent after the line. A packet with a lost page is never resent.
- A new shooting time is a change, and is sent like any other.
- Gathering counts from a person's first unsent change, and takes all their distant changes along.
  What an earlier run was gathering goes out as soon as the next one starts.
- A scene with no time is distant. One that's put off stays rushed for those whose pages have the
  old time. Once that has passed, it goes after the scenes that are about to shoot.
- A *repeat* is a new packet with only pages that its reader was already sent. Any other is *news*,
  and so is one that replaces a packet which a crash may have kept from being announced.
- A free helper takes rushed news, then rushed repeats, then distant news, and then distant repeats.
  In each, the soonest goes first, and repeats that tie take turns. It finishes what it has begun.
- A rushed repeat goes after all distant news if it has gone out since any of that fell due, or if its
  scene has overtaken three packets in a row.
- Any newer draft of one of its scenes overtakes a packet, even if that person's parts didn't change.
  So does a new time, a change to their page from new duties, a confirmation of an earlier page, or
  a `shot` line, unless the packet has that scene as a cut. Its number is never used.
- A scene that has overtaken three of a person's packets in a row travels alone, and after other
  packets that are as urgent, so that it can't hold them up.
- A packet is resent as it is only while all of it is current, it has no shot scene but as a cut, and
  its file is there. Otherwise each of its scenes that's still to be confirmed gets a new packet when
  that scene's resend is due. The old number can still be confirmed.
- Somebody whose character is cut, but who has another role or follows some part of the scene, gets
  their new page with a `ROLE CUT` line. It's in each packet until they confirm one that has it.
- A change that's taken back is sent to those who were sent the change.
- Confirming a packet settles earlier packets' pages of the same scenes. Confirming one of those
  afterward, or confirming twice, does nothing. Somebody who was sent the same page in several
  packets in a row can confirm any of them.
- An older draft is refused, and so is a different draft with the current number. A repeat of the
  current draft is accepted. Times have no numbers, so the last to arrive counts.
- An unknown field in a line is refused.
- A `person` line with neither `plays` nor `follows` means that they've left, and they're sent cut
  notices. An assistant can confirm for them.
- A character who speaks is in the scene, even if the cast list leaves them out. Characters match in
  any case, with i, ı, İ and I as one letter, with any kind of space, and with U+2018, U+2019, U+02BC,
  U+00B4, U+0060 and U+FF07 as apostrophes. Format characters, other invisible ones and any space
  before "(" are ignored. â, î and û match a, i and u, but other accents count. None of this applies
  to the names of people and scenes.
- The order of a cast list or of props, spaces at the ends of a text, and how an accent is encoded
  aren't changes.
- On a page, a tab is printed as a space, and any kind of line break starts a new line. Other control
  characters are printed as U+FFFD, and so are direction marks, but for U+200E.
- Times are shown in Istanbul time (UTC+3), to the minute. A move of a few seconds is still sent,
  with nothing marked.
- The list also has those who haven't been sent a scene yet.
- A speaker whom nobody plays is listed once a scene for each spelling, by scene name ("10" before
  "7") and then by first speech. Characters who don't speak aren't listed. It's no refusal.
- After a crash or a failure, the next run at once resends the last packets, in case they were never
  announced. So a packet may first be heard of as a resend.
- Only one worker can use a folder at a time, and none starts if its saved state is damaged.
- An older copy of "board" looks like what a crash leaves, so the worker carries on. It doesn't know
  who was sent the later packets, so it refuses their confirmations, and can't tell of a cut from a
  scene that only they had.
- A packet's file is any in packets/ that's named by a number and an extension. New packets are
  numbered above all that are there at the start. If a file takes a packet's name after that, the
  worker stops with 3, and the next run carries on.
