# Islands of Bad Spelling

A diner is writing an endless letter home in his alphabet soup, and the soup can't help correcting him. It strands his spare letters on shoals, digs the missing ones from the nearest shore, and sends muddled pairs round a whirlpool. In an hour, some twenty thousand letters turn three flat banks of pasta into a country, with the Untill Mountains, Dearst Fjord, and parsley on the older slopes. About every three minutes he learns one lesson and picks up another fault. He takes to leaving out Es by his ninth lesson, if there are enough. When fewer than 500 are left on the shores and in their seam, he gives that up at once, in place of his next lesson.

    stet run    # serves it at http://127.0.0.1:8080, for a browser that has WebGPU

- **Write** a line of your own. He waits for you, and your spare letters raise a blue island in the south. A word goes in once there's a space after it, or on Enter, and gets a remark in its turn. One with no letter from A to Z, such as "42", doesn't float up, and has the card to itself for a second.
- **Paste** if you like. The field never cuts text, and takes up to 1,000 characters (Unicode code points) at a time. If it holds more, none goes in, and the card says so. Once you've cut it down, it waits for a space or Enter, so that no word goes in half deleted.
- **Dictate, or use an input method.** Nothing goes in while it's being composed. Once it's committed, it counts as pasted. If a keyboard passes Enter on while it's composing just one word, that commits the word and sends the line.
- **Undo and Redo** do nothing in the field, even to text that you haven't sent. So they never send a word, or bring back one that you've sent or taken back.
- **Your letter** has every word that you've sent at this table and not taken back, as you typed it, and a tally. Mended words have red marks, those that were let by or had no pasta are underlined, and waiting ones are gray. A long one scrolls to follow the word whose turn it is, unless you've scrolled that out of sight. A sign shows when there's more of it above or below.
- **Take back** the words that are still waiting, with the button in your letter that says how many there are. It doesn't ask first, and leaves the pace and the field's text as they are. The focus goes to the field. Words that have had their turn stay, and the diner carries on once they've sunk. What you send next follows them, in the letter and in the soup.
- **Choose a word** that has had its turn, to see the time of that turn and its remark. A mended one takes you to its spot and pins it, and is shown there beside the spot's history. A trade has a button for each of its two spots. The letter is one stop for Tab, and Left, Right, Home and End move within it.
- **Touch** any spot to see the last words that shaped it. Choose a place in the gazetteer, and you're taken to one of its spots, and shown only that place's own words. With the keyboard on the map, Enter puts in a pin, and Shift with an arrow moves it.
- **Zoom** and drag, until you can read the letters that the land is made of. With no zoom, no paper covers any soup, in any window from 360 by 500 up.
- **Boil** runs at 30 times the speed until the hour is up.
- **Next diner** picks another seed. It's in the address, as in `?seed=143`, and decides his faults, his news and how the soup is served. The table that you leave is kept. If words of yours were still waiting and couldn't be kept, the card says how many.
- **Fresh bowl** forgets this table's meal, and starts it from 0:00. If you've written here, it asks first.

## Coming back

This browser keeps each table's meal. After a reload or Back, or on another day, you find the same clock, land, names, faults and letter, and waiting words still come up in order.

- **No time passes while you're away.** The meal comes back paused if you left it so, and otherwise at Simmer. If it wasn't paused it may lose the last moments that you watched, up to about a second, but no word that you sent.
- **An hour takes about 10 seconds to restore,** as measured in Chromium on a four-core server, and a longer meal takes longer. Only the clock, your words with the times that you sent them, and his waits for any that you took back are stored, and the meal is run again from those. Meanwhile the page says so, and holds what you type until it's ready.
- **Your letter starts with no word chosen,** however you come to a table. It follows its own words, and is one stop for Tab.
- **Words that you take back are erased** from what's kept, at once. All that's left is when the diner began and stopped waiting for them, since his land depends on that.
- **With two tabs at one table,** the one that was opened or reloaded last is kept, and starts from the kept meal. The other plays on, and says that it's no longer being kept. Nothing done there changes what's kept, not even Fresh bowl or taking words back. Leaving that table and going Back to it counts as opening it. If both were opened while the storage was full, the older only finds out once there's room, and it may be kept if the newer has closed by then.
- **If the browser won't store the meal,** the card says so, and the soup goes on. The whole meal is kept as soon as there's room. Until then the browser has the meal as it was last stored, so a reload would bring back words that you've taken back since. If what's kept can't be read, the card says so until you write, and the table starts from 0:00 and is kept in its place.

These rules must always hold:

- Your letter has just the words that you sent and didn't take back, once each and in order.
- Your letter and the land agree. Each mended word in it is one recorded correction of yours, and each of those is in it once.
- A meal that you come back to is, letter for letter, the one that you'd have had by staying.
- A word that you take back never floats up, gets a remark or moves a letter.
- A word that has had its turn is never taken back.
- A place that has been on the map never changes its word.
- Of two open tabs at one table, the one that was opened last is the one that's kept.

## Its limits

- **A meal is kept in the browser's local storage,** which holds about 100,000 words for all tables together. A browser that's killed may not have put its last minute on disk. The zoom, the pin and text that's still in the field aren't kept.
- **A word that's taken back may linger in the browser's own files on disk.** It leaves local storage at once, but a page can't erase those files.
- **Clearing the site's data doesn't forget a meal that's still open,** since its tab stores it again within seconds. Use Fresh bowl.
- **Tabs that open a new table while the storage is full are put in order by the device's clock.** If that's set back between the two, the older tab may be kept.
- **A kept meal depends on this release's diner, dictionary and land.** If those change, an old meal comes back with the same words but another country. A test in diary.tests is there to notice that.
- **A very long letter slows the page.** With 2,000 words that have had their turn, no frame was seen to take over 50 ms. With 7,000, each new one holds the page up for about an eighth of a second.
- **The diner may quarry your island,** like any other shore, so he can dig a small one right away.
- **The dictionary is small, and stays so.** The soup can be sure and wrong, as the end of the next section shows.
- **Two places may share a name** when words run short. A place whose word is taken by an older one tries its next word, but only until its twelfth correction, which makes it large enough for the map. From then on it keeps its word, and only its title, such as Knoll or Hills, changes.
- **An hour may move a little under 20,000 letters.** About one table in fifty does, and the average is near 23,700.
- **A letter may run out,** and the soup then says so. The Es last the first hour, unless you dig far more than one a minute. No other letter is kept back, and at about one table in a hundred the Is run short within the hour.

## Its rules

The *record* is the list of every correction in a meal. The *diary* is what a meal is run from: the clock, and your words with their times. A word has its *turn* when it stops waiting and gets its remark.

These are proved:

- **Letters are only ever moved.** There are always 20,000 of each, either in piles on the bottom or adrift in the soup (land/bowl.stet).
- **Every hill and bay traces back to corrections.** Each pile holds just what it was served with, plus what the recorded corrections stranded there, less what they dug out, letter by letter (land/bowl.stet). During a meal, what was served never changes, and the record only grows (meal.stet).
- **The corrections are real.** The record has just the corrections of words that floated up, and a word changes the bowl only by its own (meal.stet). Each makes one change to its word, which keeps all its letters but for any that's stranded or dug (spelling/mend.stet).
- **Your letter has each word in the diary, once and in order,** when the meal has caught up with the diary. Each word of a line that's handed to the diary goes in whole (diary.stet, meal.stet). That each word does get its turn is only tested.
- **Taking back removes just the words that haven't had their turn,** if it's told how many have. Only the words that are left in the diary get a turn afterward (diary.stet), and no word of yours floats or moves a letter without one. The land, the words afloat and the past turns stay as they were (meal.stet). That the button tells it the true number is only tested.
- **Your letter and the land agree.** The mends in your letter are your corrections on the record, once each and in order, and each belongs to the word that it marks. As a meal plays on, a past turn never changes (meal.stet). The tally's counts of mends, letters and pairs are the record's. A mend leads to the spots where its letters moved, or to the whirlpool for a swap (page/guest_letter.stet).
- **The soup fixes only words that it's sure of.** It never changes a word that it knows. It's sure of any other just when the likely slips point to exactly one word in its main list, and that's the word that it makes (spelling/speller.stet, land/country.stet).
- **It does fix those, when it proofreads them,** unless no shore has the missing letter, or all 20,000 of the spare one are already in piles (land/country.stet). That each plain word is proofread is only tested.
- **A missing letter comes from the nearest shore that has it,** measured from the plot where its word floats. A shore is a plot on either side of the waterline (land/shore.stet, meal.stet).
- **The gazetteer's totals are the record's.** They count every letter that was stranded or dug. Each such letter, and each swap, counts toward just one place of its kind, whether or not that's on the map (land/chronicle.stet, page/report.stet). The figure under a place's name, such as "60 Es dug out", is only tested.
- **A touched spot adds up.** Its counts are the record's, and give its height. It lists the last six words that moved a letter to or from it, newest first. If none did, it lists the last six swaps if it's in the whirlpool, and otherwise nothing (land/provenance.stet).
- **A named place lists words that made it.** They're the last six of its own words at one of its spots. Each is on the record, and dug or stranded the place's letter there. For your island that's any spare letter of yours, and for the whirlpool it's a swap. Once a place has been on the map, its list is never empty in that meal. While it's on the map, the list has the same name as the map does (land/provenance.stet, meal.stet).
- **A place that has been on the map keeps its word** as the meal plays on, whatever anyone writes. Its name starts with that word whenever it's on the map (land/chronicle.stet, meal.stet). That it has the same word after a reload is only tested.
- **A named hill has been raised, and a named bay has been dug.** A hill of any size leads to a spot that's higher than it was served, with the hill's own letter on top. Your island leads to a raised spot too. A bay of any size leads to a spot that it dug, which is a deep (at least 12 letters lower than it was served) or an inlet (at least 6 lower, wet, and with land on both sides) (land/landmark.stet, page/report.stet). That a title such as "Mountains" or "Fjord" suits its place, and where the name is written, are only tested.
- **Parsley grows only on dry land that has been raised** (land/chronicle.stet).

The proofs stop here:

- **They start at the diary.** That the field sends just what you wrote, and sends it once, is only tested, for random runs of typing, pasting, composing, deleting, taking back, Undo and Redo. The composing is done through Chromium's DevTools, and not by a real input method.
- **They don't cover what the browser keeps.** Storing the diary, and erasing the words that you take back, are only tested. A reload goes back to the last save, so a word whose turn came after that is waiting again, and can be taken back. On the boil, that can be 30 seconds' worth of words.
- **They end at the figures and lists that are handed to the page.** The picture and all the text, including the remarks, are only tested. So is that the page shows the place or the word that you chose, forgets it at the next diner, and keeps your letter up to date.
- **They take some definitions on trust,** and those are only tested: which words are in the dictionary, what a likely slip is, which typed text is a plain word, which plot a point is in, the distance between plots, how far the whirlpool reaches, and "land on both sides".
- **They don't rule out a panic.**

These are only tested:

- That in the first hour some shore always has an E, that no word goes without one, and that the hour leaves mountains and a fjord of dug Es. The gate looks after every tick at tables 143, 26, 77, 83, 50007 and 50009 with nobody typing. At 143 and 26, it checks that a guest gets an E a minute, each from the nearest shore. `slow/tables.sh FIRST COUNT` watches any range of tables, both with that guest and without, and has passed at tables 0 to 499 and 50,000 to 50,299. Other tables have the same rule, but haven't been tried.
- That the soup is sure of the usual slips, and that it never turns a word of the diner's into one that he didn't mean.
- That it leaves alone some 6,000 more everyday words, abbreviations and first names, and the real words that its main list's nouns, verbs and adjectives make with -s, -ed, -ing, -er, -est, -less, -ful and -ness. Its other words and lookalikes, but for their list of names, are tried with the first five. No word that it knows has a letter three times running.
- Where spare letters land, which nearby corrections make one place, which word a place gets, and when parsley does grow.
- That a place whose ground bears it out does get on the map, and its title. A bay takes a humbler title if less than half of what a title needs is missing from its deeps. That a fjord's name is written by dark water, and never on open shallows, is tested at six tables, each minute for 75 minutes.
- That the whirlpool reaches as far to a touch as it does in the picture.
- That a meal that you come back to is the one that you'd have had by staying. Its piles, record, names, faults and letter are compared with those of one that stayed, for generated seeds, frames, lines, words taken back and returns, and for an hour at table 143 and ten minutes more.
- All that's done with the browser's storage: reloads, Back, Fresh bowl, erasing the words that you take back, two tabs, a storage that's full, and rubbish in it. Which tab is kept is tried for generated runs of three tabs, as the storage fills and gets room. A script tries coming Back to a page in Chromium's own cache.
- Where the marks fall in your words, the keys in your letter, its signs of more, that it follows the word whose turn it is, and how it starts after each way of coming to a table. That the diner carries on after words are taken back, and where your next one comes up.
- That a seed gives the same corrections at any frame rate, for generated seeds and frames.
- That words don't come up under each other, and that all of yours come up in order, for generated lengths and pauses. That each gets its remark, for generated lines in six scripts.
- That the field cuts nothing, for pastes of 3 to 5,000 characters.
- That no paper covers any soup, in 110 sizes of window from 360 by 500 to 3840 by 2160, with a letter of yours and without.
- That an hour moves over 20,000 letters, for three seeds, and that the letter is still going after six hours, for one.
- All that the page shows. The tests look in the picture for the land, the sea, words, a traveling letter, hills, the fjord, the whirlpool, parsley and your island, read the page's text, and check that all of it has a paper or a ribbon behind it. They check that the keys find out what a touch does, that a chosen place comes into view in six sizes of window, and that the pointer passes between the papers, which it doesn't in a wide window under 560 pixels high. They compare the piles that the GPU is given with the record. They use a GPU in software, so the frame rate on a real one hasn't been measured.

"Sure" goes by the soup's own dictionary, and its own idea of a likely slip. It mends slips into a main list of about 4,400 words and their endings. It also knows about 750 lookalikes and their endings, which it only leaves alone. Those are the everyday words, British or American, and the common first names, that it would otherwise take for slips, such as "dairy", "striped" and "Brian". The lists are written by hand, so it can still take a rare word or a surname for a misspelling, and turns "coir" into "choir". It can also mend a slip into the wrong word, if the right one isn't in its main list, and turns "reseting" into "resting". A slip that makes a real word, such as "loosing" for "losing", floats by. The letters of a floating word count as adrift, and aren't tracked one by one.

## The code

It's in site/src. test/ drives the built site in Chromium, for what a page test can't do, and slow/ has a check that takes too long for the gate. Start with meal.stet, which is the whole world without its picture. diary.stet has what a meal is run from, and page/keeper.stet stores that. saved/ has the layout of what's stored.

| | |
|-|-|
| spelling/ | The dictionary, and how the soup decides |
| diner/ | His news, his habits, and where his words come up |
| land/ | The bowl of letters, where they're moved to and from, and what the places are called |
| paint/ | The shaders, starting from painter.stet. The bowl uses no images or fonts |
| page/ | The loop over frames, the controls and the papers on the table |

The page uses Stet's look, its dialog and list keys, extra/gestures, and the rules and buttons of extra/zoomable. It leaves out the `Zoomable` view, which enlarges a finished picture, because the bowl has to be drawn afresh at each scale. The gazetteer is a short row of buttons that reorders itself, with no columns to sort, so it doesn't use extra/data_table. Meals are stored through `Storage` and not `storage.slot`, which keeps a value the same in every tab, where here the older tab must play on by itself.
