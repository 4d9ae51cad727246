# Notes

## Open questions
SPEC.md is a short brief, so these were decided without the owner.
- **How do packets reach people?** The worker saves each as a file and prints a line for it. Passing
  it to a phone or a printer is left to whatever reads those lines.
- **Is a new shooting time a change that people are sent?** Here it is: the time is on the page.
- **When is a scene over?** Nothing says that one has been shot, so a scene whose time has passed
  is taken to be running late, and its packets are rushed and resent until they're confirmed. An
  assistant can confirm for somebody who has left. Use a new folder for each episode.

## Rules that must always hold
1. My changes are marked against the version that I last confirmed, however many drafts came between.
2. If I'm cut from a scene that I was sent, I'm told, even if I never confirmed it.
3. I'm never sent a packet that a newer draft overtook while it was being formatted.
4. If my pages may be out of date, I'm on the assistants' list, and I'm sent pages until I confirm.
5. A scene that's about to shoot doesn't wait for distant ones.
6. A restart forgets nothing that I was sent, and no confirmation that the worker said it had saved.
