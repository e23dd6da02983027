# Notes

## Rules that always hold
1. Only writers change scenes, secrets and the casting, give crew their jobs, episodes and clearances, answer for a cut line, or list someone by hand.
2. An actor can only open a scene that they're cast in, from three days before its shooting date. Crew can only open one that's in their episodes at that moment, from seven days before. For both, it closes at the end of the day after shooting, and a draft never opens. Days are Lagos days.
3. Whoever opens a scene gets its untagged lines. An actor also gets their own lines, and the line just before each. Crew also get a tagged line if they're cleared for all of its secrets.
4. Every other line is masked, even for someone who knows its secret. A mask gives away nothing of the line's words, length, speaker or secret. Nothing that an actor or a crew member is sent depends on a draft, a secret's name or list, a writer's answer, or anyone else's openings, episodes or clearances.
5. Whoever has opened a tagged line, with the words that it has now, is on that secret's list, whatever a writer has answered.
6. Nobody ever comes off a list, whatever is rewritten, recast or deleted. An entry always names the person that it was made for, since an account never takes someone else's name.
7. Nobody goes on a list unless they opened the line that has its tag, or were a writer, or a writer said so, by "Same line" or by hand.
8. The record of what someone opened is made only by them, and is never changed.
9. A scene never names a character or a secret that doesn't exist, and a secret that anyone knows is never deleted.
10. Crew play no part, and only the showrunner moves an account into the crew or out of it.
11. "With…" tells a reader who else is in a scene only while it's open to them, and names only characters who are in it as it now stands. It tells nothing from a line that's *held back*: a tagged line that's masked for them, or any tagged line until they've opened the scene as it now stands.
12. Two lines have the same words if they differ only in capitals, spacing, punctuation or how an accent was typed, even inside a word or a number. Accents count, and so do the marks of a line that has nothing else. A change that leaves the same words neither cuts a line nor keeps its readers off a list.

## Other rules that you'd notice

### Reading
- A scene's cast is everyone who speaks in it, and anyone who is added as being there without lines. Its heading can't be masked, so its cast and crew see that once it's open to them.
- A stage direction is a line, though nobody's own. It can be tagged, and if it comes just before an actor's line, it's their cue and the speech before it isn't.
- Only an actor can be given a part. One who has several gets the lines and cues of them all, and they're named in the order that the characters were added.
- Following a link to a scene records nothing and shows no lines, since opening it takes a press. If a rewrite, a recasting or a change of clearance alters what someone would read, they have to open it again, and each line is marked that's new to them, has new text or a new speaker, or has become theirs.
- "With…" is on a scene's card and its page, even before it's opened. It names the other characters once each, played or not: the speakers as they first speak, and then those without lines as they were added. With nobody to name, it's left out. While any line is held back, it names nobody for being there without lines, and says "There may be others.", whether or not there are. It follows changes at once, and a change to it alone makes nobody open the scene again.
- A date that's outside the current Lagos year is shown with its year.

### The lists
- Tagging a line lists those who have read its words there, but nobody who read it before it was reworded. The editor warns of both, and quotes the old words.
- An entry is dated from the earliest opening that gave the secret away when the entry was made, and never moves. It names that scene, or "a deleted scene" if it had gone by then. A crew member's says "No longer gets it" once the scene is a draft, or wouldn't give them the secret for any reason but having closed.
- While a line that someone read is still there, only its own tags count. It's *cut* once it's deleted, reworded or gone with its scene. If a save or a deletion would list someone only because a cut line has the same words as a tagged one, the writer is shown both lines, their scenes, the secret and the people. Nothing changes, and their typing is kept, until they've answered for each cut line and secret.
  - "Same line" lists those people. If anyone else reads the line, before the answer arrives or after the line is put back, the writer is asked again.
  - "Coincidence" lists nobody, and is never asked again for that cut line and secret, whoever reads it later and wherever its words are tagged. It outranks a "Same line" that an earlier release saved for what's now the same cut line. To mend a wrong one, list its readers by hand.
- Starting the server lists any reader of a tagged line whom an earlier release missed. A cut line's readers wait for the next save of its words.
- A writer can list by hand any actor or crew member who isn't listed yet, even one who is disabled or only invited. They give a day that's today or earlier and a note of 1 to 200 characters, and then confirm. The entry shows both and who added it, and comes before that day's readings.
- Writers know every secret, so they're named once and not on each list. One who is made an actor or crew goes on the list of every secret that there is by then.
- An untagged copy of a tagged line is an ordinary line. The editor names the secret beside it, and the secret's page lists the copies in scenes that haven't closed, drafts included.
- "Will learn" counts the scenes that aren't drafts and haven't closed, with today's casting, episodes and clearances, and includes parts that nobody plays yet. It gives each person's first chance, in the order of the days that those scenes open to them.
- "Who gets what" has a scene's cast, and then its episode's crew, even for a draft. It says when only crew can open the scene so far. Once the scene has closed, it says "Never opened the line that gives away…" of anyone who would have got a secret and isn't listed. The schedule's counts and marks, and the dates beside a secret's lines, are about the cast alone.

### Writing
- If someone saves a scene while another writer is editing it, the change comes into that editor. It's a *clash* if saving would undo it, or if one of them took a tag off a line whose words the other changed, even by one mark. Each clash says what the other writer did, and nothing is saved until this one has chosen for each. A tag is kept or let go by itself, so both writers' tags can stay. Any other change is listed above "Save scene", and stops one press, unless they've made a choice since.
- Unsaved typing and its clashes come back after a reload. But if someone else changes the same line while that editor is closed, the typing may only be listed, to be copied.
- In pasted text, a note in brackets after a name, such as "(V.O.)", becomes the start of that speech. "(CONT'D)" is dropped, however it's punctuated.
- A scene has up to 200 lines of up to 1,000 characters each. No two scenes have the same episode and number.
- No two characters can be given the same name. Capitals make no difference to a name, and nor do straight and curly apostrophes, in pasting and searching too. If an earlier release let two differ only in an apostrophe, pasting takes the one that matches.

### People
- An invitation under another name is refused at an address whose invitation is pending, and the writer is told whose it is. A name that differs only in capitals or apostrophes is the same person's. Inviting them again keeps their job, episodes and clearances, and only the showrunner can do it in another role.
- Someone who is uninvited and then invited again is a new account. Their entries stay under the old one, so they can appear under "Will learn" and be listed a second time.
- Someone who is disabled, uninvited or given another role loses their parts, episodes and clearances, which don't come back by themselves. They can't be given any while they're disabled.
- A crew member's job has up to 40 characters, and reads "Crew" if it's blank. Writers see today's job beside the name. It outlasts being disabled, but not leaving the crew.
- Episodes are typed as "12, 15-18": numbers from 1 to 9,999 and forward ranges, with commas between them. Blank means none, and anything else is refused. They're shown back in order, with those that overlap or touch joined up.
- Nobody starts cleared. A clearance goes when its secret is deleted.
