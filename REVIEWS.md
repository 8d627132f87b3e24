# Reviews

## 2027-01-08, at 9235f70
No bug found.

### For the owner to decide
1. **All 70 clean often doesn't end the shift, and the 70 can then be lost.** The ticket asks for the final picture, with 70, as soon as all 70 are clean. NOTES.md has this as an open question, and it isn't rare. I had the scripted player leave one pane for last, the leftmost of the floor above the ground floor. He got all 70 clean on 78 of towers 0 to 119, and on 23 of those the shift went on. On tower 3 the screen read "70 of 70" and "27 s left", with nothing to say why it hadn't ended. With no more keys it ran to nine and scored 69, as did all 23. His usual order of work never meets this on those towers.
2. **Quitting drops a score that wasn't saved, even if a save would now work.** Start with `--week --save later/w.json`, where there's no such folder, and finish Monday. The result says "Not saved". Make the folder, and press N and Q. The board shows the score like a saved one, the game exits with 0 and no warning, and no file is written. As NOTES.md says, only finishing another shift saves it.
3. **A week doesn't start if `~/.local/share/drips/week.json` is a link to a file outside that folder,** as with a synced or a dotfiles folder. The game exits with 1 and "access is denied", after a long message that tells the player to edit package.stet. Nothing is lost. A link that `--save` names works, and so does linking the whole folder.

### What I tried
- **Early finishes,** in tests that aren't committed: 150 towers with stray keys among the script's last. Each ended exactly as waiting for nine does, and its picture had every streak. All 94 early finishes came with every pane clean, and showed the right time to spare.
- **The record,** in the built program: cut short, doubled, empty, another program's JSON, impossible scores and a byte-order mark; odd paths and values of HOME; symbolic, dangling, looped and hard links; and deleted, damaged or replaced by a pipe, a folder or a link during a game.
- **Saving:** six games at once, eight times over, and 90 saves met by SIGKILL, SIGTERM or SIGHUP. The file always had the old scores or the new.
- **The clock and the screen:** held keys, the pause, Ctrl-Z, SIGSTOP, resizing down to 1 by 1, terminals up to 500 by 150, a full week's board, and N on the last tower.
- **What README.md calls proved.** In a copy with all four of these slips, every claim was still proved: recording 70 for any score above 0, starting a week without the saved scores, saving without the scores that are in the file, and letting the washer slide onto an open window while the left winch turns. The program has none of them.
- **Not tried:** file permissions, since I ran as root, a real power cut, a save that has to wait its full 3 seconds, and an early finish in real time.

## 2027-01-08, at 93fcb5c
No bug found. This review looked where the one above didn't. The code hasn't changed since, so its three questions still stand.

### For the owner to decide
1. **The clock runs on while the terminal is frozen,** as in a stalled SSH session. I stopped taking the game's output for 20 seconds, and "222 s left" became "201 s left". NOTES.md says that the clock slows on a machine that can't keep up, but not what happens here.
2. **On a 16-color terminal, a streak's `║` is red on red.** That's with TERM set to `xterm`, `linux` or `screen`. Each streak still shows, as a plain red bar that's unlike any glass. A clean pane's glint is lost in the same way.
3. **Esc doesn't pause if another key follows within 50 ms.** The two are read as Alt and that key, so both are dropped and the clock runs on. A player who's still tapping could meet this.
4. **A day that's started by mistake has no direct way back to the board.** The player has to quit, or start it and skip to nine, which saves a 0 if the day had no score.

### What I tried
- **Whole shifts in real time,** in the built program at 72 by 22, with the scripted player's keys: all five days, Monday again with 70 saved, and tower 7. Each had the score that the same keys get in a test, and each day's was in the file. Monday finished at 8:21 and tower 7 at 8:39, as the ticket says, and Friday took 240.0 seconds to score 68. Stray keys changed no result. A shift takes about 2 seconds of CPU and 4 MB.
- **A save that waits for another game's.** After a wait of 2 seconds it's saved, even if SIGTERM, Ctrl-C or a closed terminal comes meanwhile. After 3 it says "Not saved: it's busy.", and the next save has the score.
- **Saves that fail,** by injected errors and file modes: a full disk, a quota, a size limit, a failed sync or rename, and a read-only file, folder or home. Each said "Not saved" and kept the old scores, and none left a stray file. An unreadable record is named, with exit 1. A save keeps the file's mode.
- **More odd records:** `{}`, `null`, a repeated or unknown field, scores as floats or strings, a million brackets and five million scores were all refused. CR LF, a name of 255 bytes and a name that isn't UTF-8 all work.
- **Terminals and keys:** true color, 256 and 16 colors, NO_COLOR, no TERM, and a terminal that's closed during a shift; both forms of the arrows, a paste, the mouse wheel, control keys and bad UTF-8; and bad options.
- **The screen against the game,** in tests that aren't committed: 40 shifts of mixed scripted and random keys, over all five days and 20 towers. The sidebar's clean count, map and street were right at every turn, nothing was cut off, and each final picture had every streak and clean pane. On 300 towers, the timings of drips and windows were those in NOTES.md.
- **Not tried:** a real power cut, a network disk, and a record that another user owns.
