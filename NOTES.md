# Notes

## Open questions
There are none.

## Who may do what
- **A visitor** can only sign in. Nobody joins without an invitation.
- **An actor** sees their own parts and the dates of their own scenes, and opens those scenes while they're open. They never see a secret's name or its list, a draft, or who else has opened what.
- **A crew member** sees the dates of the scenes in their episodes, and opens those scenes while they're open to crew. They see no more of the rest than an actor does.
- **A writer** reads and changes every scene, secret and character, casts the parts, sees every list, and lists actors and crew by hand. They invite, disable and uninvite actors and crew, and give crew their jobs, episodes and clearances.
- **The showrunner** is a writer who also invites writers and changes roles.

## Rules that always hold
1. Only writers change scenes, secrets and the casting, answer for a cut line, or list someone by hand.
2. An actor can only open a scene that they're cast in, that isn't a draft, and whose date is near.
3. An actor always gets their own lines, and the line just before each.
4. Every other secret line is masked for an actor, even if they already know its secret. A mask gives away nothing about the line, to an actor or to crew: not its words, its length, its speaker or its secret. Nothing that they're sent depends on a list, or on a writer's answer.
5. Whoever has opened a tagged line, with the words that it has now, is on that secret's list, whatever a writer has answered.
6. Nobody ever comes off a list, whatever is rewritten, recast or deleted.
7. Nobody goes on a list unless they opened the line that has its tag, or were a writer, or a writer said so, by "Same line" or by hand.
8. The record of what someone opened is made only by them, and is never changed.
9. A scene never names a character or a secret that doesn't exist, and a secret that anyone knows is never deleted.
10. A crew member can only open a scene that's in one of their episodes, that isn't a draft, and whose date is near. They get every untagged line, and a tagged one just if they're cleared for all of its secrets.
11. Only writers give episodes and clearances, and nothing that an actor is sent depends on them.
12. Crew play no part, and only the showrunner moves an account into the crew or out of it.
13. Everyone whom an actor or a crew member is told is in a scene is in it, as it now stands.
14. Nobody is told who is in a scene that isn't open to them, apart from their own parts.
15. An entry on a list always names the person that it was made for, since an account never takes someone else's name.
16. Changing only a line's capitals, spacing or punctuation neither cuts it nor keeps its readers off a list, unless it has nothing but marks.
17. "With…" tells nobody anything from a tagged line that they haven't opened.

## Other rules that you'd notice
- A scene opens to its cast three days before its shooting date, and to crew seven days before. For both, it closes at the end of the day after it. So someone who takes over a part isn't handed its past scenes. Days are Lagos days.
- If someone saves a scene while another writer is editing it, the change comes into that editor. It's a *clash* if saving would undo it, or if one of them took a tag off a line whose words the other changed, even by one mark. Each clash names its line or field and what the other writer did, and nothing is saved until the second writer has chosen for each. A tag is kept or let go by itself, so both writers' tags can stay.
- A change that doesn't clash is listed above "Save scene", and stops one press, unless they've made a choice since.
- Unsaved typing and its clashes come back after a reload. But if a line that was being changed is changed by someone else while that editor is closed, the typing may only be listed, to be copied.
- A stage direction is a line, though nobody's own. It can be tagged, and if it comes just before an actor's line, it's their cue and the speech before it isn't.
- Only an actor's account can be given a part.
- Tagging a line lists those who have read it with the words that it has now, from the day that they did. A line that's reworded and then tagged lists nobody by itself, even if one letter changed. The editor says so, and quotes the old words.
- While a line that someone read is still there, only its own tags count. It's *cut* once it's deleted, reworded or gone with its scene. If a save or a deletion would list someone only because a cut line has the same words as a tagged one, whether the tag or the cut came first, the writer is asked. They're shown both lines, their scenes, the secret and the people, and answer for each cut line and secret, or for several at a press. Until they have, nothing is saved or deleted, and their typing is kept.
- "Same line" lists those people, from the day that they read it. If anyone else reads that line, before the answer arrives or after the line is put back, the writer is asked again.
- "Coincidence" lists nobody, and is never asked again for that cut line and secret, whoever reads it later, and even if its words are later tagged on yet another line. To mend a wrong one, list its readers by hand.
- On a secret's page, a writer can list any actor or crew member by hand, even one who is disabled or only invited. They give the day that the person found out, which is today or earlier, and a note of 1 to 200 characters on how, and then confirm. Someone who is already listed can't be added again.
- An entry that's made by hand shows its day, its note and who added it, and comes before that day's readings. A later reading doesn't change it, and it keeps its name if their invitation is withdrawn.
- Someone who is uninvited and then invited again is a new account. Their entries stay under the old one, so they can appear under "Will learn" and be listed a second time.
- An untagged copy of a tagged line isn't masked, stops no save and lists nobody. The editor names the secret beside it, and the secret's page lists the copies in the scenes that haven't closed, drafts included.
- Two lines have the same words if they differ only in capitals, spacing, punctuation or how an accent was typed, even inside a word or a number. Accents count, and so do the marks of a line that has nothing else.
- That goes for what an earlier release saved too, so starting the server lists the readers of a line that was tidied and tagged, from when they opened it. It lists nobody for a cut line, which waits for the next save of its words. Earlier answers stand, and if two are now about one cut line, "Coincidence" is the one that's kept to.
- A scene's cast is everyone who speaks in it, and anyone who is added as being there without lines.
- A scene's heading can't be masked. Its whole cast and its crew see it once the scene is open to them.
- While a scene is open to someone, its card and its page say who else is in it, as in "With Tunde and Mama". That names characters, played or not, each once, and leaves out the reader's own. With nobody to name, there's no "With…".
- "With…" has the speakers in the order that they first speak, and then those who are there without lines, in the order that they were added.
- A tagged line is *held back* from a reader if it's masked for them, or they haven't opened the scene as it now stands. It counts for nothing, in who is named or in their order. While any line is held back, being there without lines names nobody, and the card and the page say "There may be others.", whether or not there are.
- "With…" is there before the scene is opened, and seeing it records nothing. It follows rewrites, renaming, recasting and clearances at once, and a change to it alone makes nobody open the scene again.
- An actor may play several characters, and gets the lines and cues of them all. They're named in the order that the characters were added.
- Opening a scene takes a press of a button. Following a link to it records nothing, and shows no lines.
- If a rewrite, a recasting or a change of clearance alters what someone would read, they have to open the scene again, and each line is marked that's new to them, has new text or a new speaker, or has become theirs. A change to a masked line's words goes unnoticed.
- "Will learn" counts the scenes that aren't drafts and haven't closed, with today's casting, episodes and clearances. It gives each person's first chance, in the order of the days that those scenes open to them, and includes parts that nobody plays yet.
- A closed scene, and its editor, say "Never opened the line that gives away…" of anyone in its cast or crew who would have got a secret from it and isn't on that list.
- An entry is dated from the earliest opening that gave the secret away when the entry was made. Tagging a line that was read before that doesn't move it.
- An entry on a list names the scene that the person read, or "a deleted scene" if that had gone by the time they were listed.
- Writers know every secret, so they're named once and not on each list. A writer who is made an actor or crew goes on the list of every secret that there is by then. Moving between actor and crew lists nobody.
- An actor who is disabled, uninvited or given another role loses their parts. A crew member loses their episodes and clearances, which don't come back by themselves, and can't be given any while they're disabled.
- An invitation under another name is refused at an address whose invitation is pending, and the writer is told whose it is. A name that differs only in capitals or apostrophes is the same person's.
- Inviting someone again before they've accepted keeps their job, episodes and clearances. To invite them in another role is to change their role, which only the showrunner can do.
- A crew member's job has up to 40 characters, and reads "Crew" if it's blank. Writers see it beside the name, as it is today. It outlasts being disabled, but not leaving the crew.
- Episodes are typed as "12, 15-18": numbers from 1 to 9,999 and forward ranges, with commas between them. Blank means none, and anything else is refused. They're shown back in order, with those that overlap or touch joined up.
- Crew get the scenes that are in their episodes at that moment, so a scene that's added or renumbered follows its episode. They have no lines or cues of their own.
- Nobody starts cleared. A clearance lists nobody until they open the line, and goes when its secret is deleted.
- A crew member's entry says "No longer gets it" once its scene wouldn't give them the secret: it's rewritten, deleted or a draft, or they've lost the episode or a clearance. Closing doesn't count.
- "Who gets what" has the crew of the scene's episode after its cast, even for a draft. It says when only crew can open the scene so far, if the episode has any. The schedule's counts and marks, and the dates beside a secret's lines, are about the cast.
- A date that's outside the current Lagos year is always shown with its year.
- In pasted text, a note in brackets after a name, such as "(V.O.)", becomes the start of that speech. "(CONT'D)" is dropped, however it's punctuated.
- No two scenes have the same episode and number, and no two characters have the same name. Capitals make no difference to a name, and nor do straight and curly apostrophes, in pasting and searching too.
- Two characters whose names differ only in their apostrophes, from before that was refused, both keep working. Pasting takes the one with the same apostrophe.
- A scene has up to 200 lines of up to 1,000 characters each.
