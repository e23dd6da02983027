# Reviews

## 9 January 2027, at 17db646

### What was tried
- **The built server.** 600 random scenes were offered to two actors and a crew member, and who could open each, its masks and its "With…" were compared with the rules as worked out separately. Eleven of the writers' calls were made by a visitor, an actor and crew. Four people opened a scene as it was tagged, 40 times over. A save was repeated after `kill -9` and a restart. All were right.
- **Size.** With 3,000 scenes, 60 secrets, 40 crew and over 8,000 openings, each call and screen that was timed took under a second. So did saving 200 lines of 1,000 emoji. A keystroke in a 200-line scene takes about 0.1 s.
- **The page.** Two writers in one scene (live, offline, and from restored typing), a scene deleted under its editor, a lost reply, a shared computer, other time zones, the years 1 and 9999, pasting, and a phone's width.

Nobody got a masked line or a scene that wasn't theirs, and nobody came off a list. Below, Femi plays Tunde, Bisi plays Ada, and the scene is open to them.

### Bugs, worst first
**1. Mending the punctuation inside a word keeps a line's readers off the secret's list.**
- *Input:* A scene has Mama's untagged "Chiefs alive." and then Tunde's "Eh?". Femi opens it. A writer deletes Mama's line and saves. They then write "Chief's alive." in a new scene, tag it "Chief is alive", and save.
- *Right answer:* The writer is asked "Is it the same line?" about Femi, as they are if they type "Chiefs alive!". NOTES.md says that lines which differ only in punctuation have the same words, "so tidying a line neither cuts it nor keeps its readers off a list".
- *What it did:* It saved with no question or warning. Femi isn't listed, and the secret's page says "Nobody has opened a line that gives this away."
- *Also:* Making that correction in place, and tagging the line, doesn't list Femi either (rule 5), though there the editor does say "Read in other words by Femi". The same goes for "DNA" to "D.N.A.", "stepfather" to "step-father" and "5000" to "5,000". And with "The DNA says he lives." tagged, an untagged "The D.N.A. says he lives." in an open scene isn't among the secret's untagged copies.
- A test keeps "We'll." apart from "Well." on purpose, so the owner may want the rule to change in part.

**2. When two writers clash over a tag or a deleted line, the second has to choose without being told what's at stake.**
- *Input:* A writer opens a scene's editor, tags line 2 "The will is forged" and deletes line 5. Meanwhile another writer tags line 2 "Chief is alive", rewords line 5, and saves. The first presses "Save scene".
- *Right answer:* They're told which line each clash is about, and what the other writer did. A clash over a line's words already does that: "This changed to “Papa is alive.” while you were editing", beside the line.
- *What it did:* Below the form it put "Lines secrets: This changed while you were editing." and "Lines: “0668a13e0f2050a799052217df865dbe” changed while you were editing, and you've removed it.", each with "Keep mine" and "Use theirs". Neither names its line, and the other writer's tag and words appear nowhere. "Keep mine" and a second save took "Chief is alive" off line 2, though this writer had never seen it there.

**3. The reader's name is missing from much of their pages.**
- *Input:* (a) At 360 pixels wide, an actor opens a scene in which their own tagged speech has about 380 characters. (b) They open a scene of 200 lines, each "I have told you before that I will not go back to that house."
- *Right answer:* README.md says that "their name is printed faintly across it", so that a photograph of any part can be traced.
- *What it did:* (a) The name shows on the cue, but nowhere on the speech, which fills half the screen. None of an actor's own highlighted lines has it. (b) The name stops after line 80 at 360 pixels, and after line 109 at 1280.

### For the owner to decide
Each of these was seen, and looks deliberate, but could hurt.
- **"With…" can give away a twist and list nobody.** Chief's tagged "I am back." is Ada's cue. Bisi's card names Chief before she opens the scene, and she's on no list. NOTES.md asks about this.
- **"With…" can leave out someone to dress.** In that scene, crew who aren't cleared are told only of Ada, with no hint on the card that anyone is missing. NOTES.md asks about this too.
- **An untagged copy that has been read is never pointed out once its scene has closed.** Femi reads an untagged "I signed it.", and that scene closes. A writer then tags those words in a new scene. There's no warning, no untagged copy on the secret's page, and no entry for Femi.
- **A former writer isn't listed for a secret that's named after they left the room,** even if its line was written while they could read every scene.
- **Pasting can give words to the wrong speaker, and so change who gets a tagged line.** If no character is called Pastor yet, the two rows "Who is there?" and "PASTOR: Chief is alive." under the name "ADA" become one speech of Ada's. If "MAMA: He is not dead," wraps onto a second row, that row becomes a direction, which needs its own tag and takes the speech's place as the next actor's cue. Both can be seen in the editor before saving, but neither is pointed out.
