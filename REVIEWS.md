# Reviews

## 2027-01-08, at 9235f70
No bug found.

### For the owner to decide
1. **All 70 clean often doesn't end the shift, and the 70 can then be lost.** The ticket asks for the final picture, with 70, as soon as all 70 are clean. NOTES.md has this as an open question, and it isn't rare. I had the scripted player leave one pane for last, the leftmost of the floor above the ground floor. He got all 70 clean on 78 of towers 0 to 119, and on 23 of those the shift went on. On tower 3 the screen read "70 of 70" and "27 s left", with nothing to say why it hadn't ended. With no more keys it ran to nine and scored 69, as did all 23. His usual order of work never meets this on those towers.
2. **Quitting drops a score that wasn't saved, even if a save would now work.** Start with `--week --save later/w.json`, where there's no such folder, and finish Monday. The result says "Not saved". Make the folder, and press N and Q. The board shows the score like a saved one, the game exits with 0 and no warning, and no file is written. As NOTES.md says, only finishing another shift saves it.
3. **A week doesn't start if `~/.local/share/drips/week.json` is a link to a file outside that folder,** as with a synced or a dotfiles folder. The game exits with 1 and "access is denied", after a long message that tells the player to edit package.stet. Nothing is lost. A link that `--save` names works, and so does linking the whole folder.

### What I tried
- **Early finishes,** in tests that aren't committed: 150 towers with stray keys among the script's last. Each ended exactly as waiting for nine does, and its picture had every streak. All 94 early finishes came with every pane clean, and showed the right time to spare.
- **The record,** in the built program: cut short, doubled, empty, another program's JSON, impossible scores and a byte-order mark; odd paths and values of HOME; symbolic, dangling, looped and hard links; and deleted, damaged or replaced by a pipe, a folder or a link during a game.
- **Saving:** six games at once, eight times over, and 90 saves met by SIGKILL, SIGTERM or SIGHUP. The file always had the old scores or the new.
- **The clock and the screen:** held keys, the pause, Ctrl-Z, SIGSTOP, resizing down to 1 by 1, terminals up to 500 by 150, a full week's board, and N on the last tower.
- **What README.md calls proved.** In a copy with all four of these slips, every claim was still proved: recording 70 for any score above 0, starting a week without the saved scores, saving without the scores that are in the file, and letting the washer slide onto an open window while the left winch turns. The program has none of them.
- **Not tried:** file permissions, since I ran as root, a real power cut, a save that has to wait its full 3 seconds, and an early finish in real time.
