# Reviews

The five bugs below have been fixed. The owner has settled all twelve questions, and the program stays as it was on each.

## 2027-01-08, at c88d196

Three bugs were found. Each was seen in Chromium, on the site that `stet build` makes, at table 143 with nothing kept beforehand.

### Bugs, worst first

**1. Text that an input method is still composing goes into the soup, again at each change.**

- **Input:** In the field, compose "dear", "dear mum", "dear mum untill" and "dear mum untill soon" as one composition, as dictation can. Commit it, and press Enter. I sent these by DevTools' `Input.imeSetComposition` and `Input.insertText`, since this machine has no real input method.
- **Right:** The letter is "dear mum untill soon", with one L stranded. README.md says that it has each word that you sent, once and in order.
- **Seen:** The letter is "dear dear mum dear mum untill dear mum untill soon", and the tally has 10 words and 2 letters stranded. The extra words can't be taken back once they've had their turn.
- **Also:** Composing "n", "ni", "ni h", "ni ha" and "ni hao", as a Pinyin keyboard does on the way to "你好", put "ni ni ni" in the letter before anything was committed. Composing one word at a time, with no space in it, works.

**2. Undo and Redo send words, even those that were taken back.**

- **Input:** Paste "my secret pin is 4921 and untill " with its last space, and press "Take back 6 words". The focus is now in the field. Press Ctrl+Z, which seems to do nothing, and then Ctrl+Shift+Z.
- **Right:** The letter is still "my". A word that's taken back must never float up, get a remark or move a letter.
- **Seen:** The letter is "my my secret pin is 4921 and untill", though the text never showed in the field again. The words are back in local storage, they all have their turn, and the L is stranded.
- **Also:** Type "untill " key by key, and press Ctrl+Z and Ctrl+Shift+Z. The letter should have that word once, but has it three times, with 3 letters stranded.
- **Also:** Paste "untill " 143 times (1,001 characters), press Backspace three times, and then Ctrl+Z. README.md says that a text that's been cut down waits for a space or Enter, but 142 words go in at once.

**3. Going Back to a meal that's only a few seconds old can panic.**

- **Input:** At 900 by 600, send "untill", and press Next diner a second later. There, send "Dear Mum, I recieved your lovly parcell. Definately home tommorow at 10", wait 20 seconds, and press the browser's Back.
- **Right:** The first table comes back with its one word and no error, as README.md's "Coming back" says.
- **Seen:** The meal comes back, but the page says "Something went wrong.", and the console has "nothing matches the CSS selector #word-11". Each of the next two words that I sent panicked again.
- **Also:** If a word was chosen at the second table, no word of the first table's letter is a stop for Tab. Both happen with a meal of 7 seconds, and neither with one of 9 or 60.

### For the owner to decide

- **Should a reload be able to undo a turn?** README.md allows the loss of a second's watching, which on the boil is 30 seconds of the meal. I pasted "untill " 140 times, pressed Boil, and reloaded when 60 had been mended. Take back then left only 39, so 21 words that I'd seen have their turn were taken back.
- **Should words that were taken back stay in a full storage?** I sent "untill secretword", paused, filled the storage and took back the one word. The card said that the meal wasn't being kept, but not that the word was still stored. A reload brought it back.
- **Should the soup leave surnames alone?** "Mr Moore and Mrs Greene" is mended to "more" and "green". Of about 600 tricky words, names and short forms, it would change 25, and 22 of those were names of people or places.
- **Is a no-break space a space?** Text that's copied from a web page can have them. "untill lovly" with one in the middle counts as one word, and isn't mended.
- **Should a second tap on Take back do nothing?** At 360 by 740, the pace buttons move up into its place. A tap 450 ms after the first took a paused meal to Simmer. Taps 100 and 250 ms after it didn't.
- **Should there be just one island of yours?** After 6,000 "untill"s the gazetteer has Your Kingdom and two places called Your Island, and after 13,310 it has Your Kingdom four times.

### What else was tried

None of these showed a fault.

- Eight random sessions of sending, taking back and changing pace, each of which showed the same text after a reload.
- Taking back and then reloading, or going Back to an older copy of the page in the browser's cache. Going Back while Fresh bowl was asking. Holding Enter on the Take back button.
- Storage that's blocked, and a kept meal that can't be read.
- Line breaks, control characters, emoji, half a surrogate pair and right-to-left marks, each with a reload. Twelve odd seeds, out to both ends of 64 bits.
- Restoring 1, 4 and 12 hours, which took 11, 30 and 98 seconds. A letter of 21,000 words, which used up the Ls and was told so.
- The picture at the hour, on a GPU in software. No real GPU, phone or other browser was tried.

## 2027-01-08, a second review, at 21f69d7

This one looked where the first didn't, and found two more bugs. Each was seen in Chromium, on the site that `stet build` makes. The code hasn't changed since the first review, and its bugs weren't tried again.

### Bugs, worst first

**4. Typing a mountain's name can rename it for good, in the first hour.**

- **Input:** At table 143, send "untill" at about 1:00, as the card suggests. Boil until the gazetteer has a hill that began after that and is still growing. Send that hill's word, and watch for 20 seconds.
- **Right:** The hill keeps its name. README.md allows a change of name only for small places, and only after three hours or more.
- **Seen:** At 21:30 I sent "lodgerr", and Lodgerr Mountains, with 707 Rs, became Grandfatherr Mountains. No other place in the gazetteer took the old name. Two of three such runs renamed their hill.
- **To repeat it exactly:** The land depends on just when the first word is sent. So from another table, put this under `meal/143` in local storage, and then open table 143: `{"diary":{"words":[{"second":60,"text":"untill"}],"seconds":480,"waits":[]},"is_paused":true}`. Send "otterr". By 8:09, Otterr Mountains, with 692 Rs, is Arrithmetic Mountains, and it still is after a reload.
- **Also:** With nobody typing, a small place changed its name within the first hour at 9 of the 800 tables from 70000. At 70048, Friters Cove takes five more names between 44:30 and 46:30. I saw these in the meal's list of places, from a test, and didn't find them among the map's labels.

**5. After a full storage, the older of two tabs can be the one that's kept.**

- **Input:** Fill the site's local storage. Open a table that has never been opened, and send "older". Open it in a second tab, and send "newer". Both cards say that the browser won't store the meal. Now make room, and wait two seconds.
- **Right:** The second tab's meal is stored, and the first says that it's no longer being kept. README.md says that the tab that was opened last is kept, and that the whole meal is kept as soon as there's room.
- **Seen:** In two of six tries, the first tab's meal was stored. The second tab said "Its table was opened in another tab", though none had been opened since. After a reload its letter was "older", and "newer" was lost.

### For the owner to decide

- **Should README.md say that a word that's taken back may stay on the disk?** The ticket asks that none can be read in what the browser keeps. I took back "zebrasecret", and it left local storage at once. After Chromium had closed, it was still readable in the profile's `Local Storage/leveldb/000003.log`. A page can't erase that file.
- **Should clearing the site's data forget a meal that's open?** I sent "my secret untill", and cleared the site's data with the tab still open. Within two seconds the whole meal was stored again, with no notice.
- **Should a space send a text that's been cut down to just 1,000 characters?** That's its length if you press Backspace until the warning goes. The space that README.md says it waits for makes 1,001, so the warning comes back, and Enter then sends nothing.
- **Should the letter leave Alt+Left to the browser?** With the focus on a word, the page takes that shortcut for Back, and moves to the word before.
- **Should Close keep the keyboard's focus somewhere?** After a spot's history is closed, nothing has it.
- **Should the soup know "statins", "resits" and "temping"?** It makes them "stations", "resist" and "tempting". They were the only three that it changed of 344 everyday words on health, school, work, food and travel.

### What else was tried

None of these showed a fault.

- From tests of the meal: the first hour at 800 tables, each of which left mountains, a fjord of Es and a whirlpool, though two had no mountains of Ls. Eight tables for 24 hours, after which the diner was still writing and six slips of mine were all mended.
- Typing in the middle of the field, typing with no gap between keys, typing during a restore, and a word of 1,000 letters.
- Pause, Next diner, Back and Fresh bowl during a restore.
- Choosing each of the gazetteer's places in four meals and eight sizes of window, where no paper covered the pin. Walking the pin to the rim, a pinch, and a right click.
- Turning an emulated phone while a long letter was being followed, a dark color scheme, forced colors, and windows down to 1 by 1.
- Crashing Chromium's GPU process, after which the meal went on. The GPU was in software. No real GPU, phone or other browser was tried.
