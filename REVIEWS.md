# Reviews

## 9 January 2027, at 17db646

### What was tried
- **The built server.** 600 random scenes were offered to two actors and a crew member, and who could open each, its masks and its "With…" were compared with the rules as worked out separately. Eleven of the writers' calls were made by a visitor, an actor and crew. Four people opened a scene as it was tagged, 40 times over. A save was repeated after `kill -9` and a restart. All were right.
- **Size.** With 3,000 scenes, 60 secrets, 40 crew and over 8,000 openings, each call and screen that was timed took under a second. So did saving 200 lines of 1,000 emoji. A keystroke in a 200-line scene takes about 0.1 s.
- **The page.** Two writers in one scene (live, offline, and from restored typing), a scene deleted under its editor, a lost reply, a shared computer, other time zones, the years 1 and 9999, pasting, and a phone's width.

Nobody got a masked line or a scene that wasn't theirs, and nobody came off a list. Below, Femi plays Tunde, Bisi plays Ada, and the scene is open to them.

### Bugs, worst first
**1. Mending the punctuation inside a word keeps a line's readers off the secret's list.**
- *Input:* A scene has Mama's untagged "Chiefs alive." and then Tunde's "Eh?". Femi opens it. A writer deletes Mama's line and saves. They then write "Chief's alive." in a new scene, tag it "Chief is alive", and save.
- *Right answer:* The writer is asked "Is it the same line?" about Femi, as they are if they type "Chiefs alive!". NOTES.md says that lines which differ only in punctuation have the same words, "so tidying a line neither cuts it nor keeps its readers off a list".
- *What it did:* It saved with no question or warning. Femi isn't listed, and the secret's page says "Nobody has opened a line that gives this away."
- *Also:* Making that correction in place, and tagging the line, doesn't list Femi either (rule 5), though there the editor does say "Read in other words by Femi". The same goes for "DNA" to "D.N.A.", "stepfather" to "step-father" and "5000" to "5,000". And with "The DNA says he lives." tagged, an untagged "The D.N.A. says he lives." in an open scene isn't among the secret's untagged copies.
- A test keeps "We'll." apart from "Well." on purpose, so the owner may want the rule to change in part.

**2. When two writers clash over a tag or a deleted line, the second has to choose without being told what's at stake.**
- *Input:* A writer opens a scene's editor, tags line 2 "The will is forged" and deletes line 5. Meanwhile another writer tags line 2 "Chief is alive", rewords line 5, and saves. The first presses "Save scene".
- *Right answer:* They're told which line each clash is about, and what the other writer did. A clash over a line's words already does that: "This changed to “Papa is alive.” while you were editing", beside the line.
- *What it did:* Below the form it put "Lines secrets: This changed while you were editing." and "Lines: “0668a13e0f2050a799052217df865dbe” changed while you were editing, and you've removed it.", each with "Keep mine" and "Use theirs". Neither names its line, and the other writer's tag and words appear nowhere. "Keep mine" and a second save took "Chief is alive" off line 2, though this writer had never seen it there.

**3. The reader's name is missing from much of their pages.**
- *Input:* (a) At 360 pixels wide, an actor opens a scene in which their own tagged speech has about 380 characters. (b) They open a scene of 200 lines, each "I have told you before that I will not go back to that house."
- *Right answer:* README.md says that "their name is printed faintly across it", so that a photograph of any part can be traced.
- *What it did:* (a) The name shows on the cue, but nowhere on the speech, which fills half the screen. None of an actor's own highlighted lines has it. (b) The name stops after line 80 at 360 pixels, and after line 109 at 1280.

### For the owner to decide
Each of these was seen, and looks deliberate, but could hurt.
- **"With…" can give away a twist and list nobody.** Chief's tagged "I am back." is Ada's cue. Bisi's card names Chief before she opens the scene, and she's on no list. NOTES.md asks about this.
- **"With…" can leave out someone to dress.** In that scene, crew who aren't cleared are told only of Ada, with no hint on the card that anyone is missing. NOTES.md asks about this too.
- **An untagged copy that has been read is never pointed out once its scene has closed.** Femi reads an untagged "I signed it.", and that scene closes. A writer then tags those words in a new scene. There's no warning, no untagged copy on the secret's page, and no entry for Femi.
- **A former writer isn't listed for a secret that's named after they left the room,** even if its line was written while they could read every scene.
- **Pasting can give words to the wrong speaker, and so change who gets a tagged line.** If no character is called Pastor yet, the two rows "Who is there?" and "PASTOR: Chief is alive." under the name "ADA" become one speech of Ada's. If "MAMA: He is not dead," wraps onto a second row, that row becomes a direction, which needs its own tag and takes the speech's place as the next actor's cue. Both can be seen in the editor before saving, but neither is pointed out.

## 9 January 2027, a second review, at 7830dc3

### What was tried
This looked where the review above didn't, using the built server and Chromium.
- **Accounts.** Invitations that were repeated, withdrawn or sent to odd addresses, two people with one name, changes of role, a second `ADMIN_EMAIL`, and disabling or demoting someone whose page is open.
- **The writers' other screens.** The dialogs for casting, episodes, disabling and listing by hand while someone else changed their rows, double clicks, Back during a confirmation, and tables of 150 people.
- **The editor.** A slow connection, typing during a save, two new scenes in two tabs, and another writer's change that doesn't clash.
- **The HTML that the server draws,** as fetched by actors, and with another person's id in the cookie. It gave away nothing.
- **Upgrading** data from three earlier releases, which kept the lists and pages, and listed a reader whom the oldest had missed.
- **A much-read scene,** with 200 tagged lines and 252 openings. Its editor loads in 3 s, and adding a tag to every line saves in 5 s.

Backups weren't tried, since `stet deploy` needs a tool that wasn't installed. The cast below is the same as above.

### Bugs, worst first
**1. Inviting a second person at a pending invitation's address takes the first one's name off a list, and hands over their part.**
- *Input:* A writer invites Dayo as an actor, at his agent's address. He's cast as Chief, and listed by hand for "Chief is alive" with the note "Told at his audition". Before he accepts, another writer uses "Invite someone" for Sade, an actor with the same agent and address.
- *Right answer:* The writer is refused or warned, as they're refused once Dayo has accepted ("That name or email address already has an account."). Either way the list still names Dayo and not Sade (rules 6 and 7).
- *What it did:* It said only "They'll get an email with a link to choose a password." Dayo is gone from People and from the list, where the entry now reads "Sade", with "Told at his audition". Sade plays Chief. On accepting, she could open Chief's scene and read its tagged line.

**2. A pasted name with a curly apostrophe isn't recognized, so its speech goes to someone else.**
- *Input:* A character is named "Chief's Wife", with the keyboard's apostrophe. A writer pastes four rows, with the apostrophe that a word processor makes: "TUNDE", "Where is he?", "CHIEF’S WIFE" and "He is alive."
- *Right answer:* Two speeches, Tunde's and hers, as with a straight apostrophe. The dialog asks only that each begin with a character's name.
- *What it did:* It made one speech of Tunde's, "Where is he? CHIEF’S WIFE He is alive." No tag can mask that from Femi, and her actor isn't in the scene. After a blank row, or as "CHIEF’S WIFE: Go home.", her words become directions. Unlike the Pastor above, she exists. "Chief’s Wife" can also be added as a second character beside "Chief's Wife".

**3. The editor's warning leaves out a reader who shares a name with another.**
- *Input:* Two actors are both called Femi. One opens a scene with Mama's untagged "He lives." It's reworded to "He is living.", and the other opens it. A writer then tags that line.
- *Right answer:* Two warnings: that one Femi will be listed, and that the other read "He lives." and won't be. NOTES.md says "The editor says so, and quotes the old words."
- *What it did:* It showed only "Already read by Femi. Saving puts them on the list for good." The first Femi stayed off the list, with no warning. The secret's page then has "Femi" under both "Already know" and "Will learn", with no address or part to tell them apart.

**4. "By person" says that a writer doesn't know a secret.**
- *Input:* Bisi opens a scene and is listed for "Chief is alive". The showrunner makes her a writer, and she reads the line that's tagged "The will is forged". Open Secrets, and then "By person".
- *Right answer:* She has no row, or it says that she knows both. NOTES.md says that writers know every secret.
- *What it did:* Her row says "Knows" and "No", with nothing to show that she's a writer. The second secret's own page says that she knows it.

**5. On a slow connection, "Save scene" is refused if it's pressed just after typing.**
- *Input:* In an editor that has finished loading, with a round trip of 1 s, change a line's words and press "Save scene" a second later. With a round trip of 0.4 s, press it half a second later.
- *Right answer:* The scene is saved, as it is if the press comes at once, or a second later still.
- *What it did:* It saved nothing, not even a tag that had been added, and said "This form hasn't finished loading. Please try again." The typing is kept, and a second press works.

### For the owner to decide
Each of these was seen.
- **Another writer's removal of a tag isn't pointed out.** Tola rewrites a tagged line as "I forged it, and I poisoned him.", while someone else untags its old words and saves. The tag vanishes from her editor. Her first save is stopped with "this has changed since you opened it", but no line is marked. Her second gives the new words to Femi, unmasked, and lists nobody.
- **Episodes that are typed as the hint writes them are misread.** The hint says "from 1 to 9,999". "1-9,999" is saved as episodes 1-9 and 999, and "1,012" gives a crew member episodes 1 and 12.
- **Two secrets can have the same name,** and so split one twist's list in two.
- **"By person" loses its headings as it's scrolled.** With 30 people, the lower rows show "Knows" and "No" under no secret's name.
- **Two labels can say what isn't so.** An actor's entry says "Since rewritten or recast" as soon as it's made, if the tag that listed them also masks the line for them. Making an invited writer an actor warns that "They'll go on every secret's list", though they rightly go on none.
