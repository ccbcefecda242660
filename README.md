# Islands of Bad Spelling

This is a small world to watch and play with in a browser. A diner is writing an endless letter home in his alphabet soup, and the soup can't help correcting him. It strands his spare letters on shoals, digs the missing ones from the nearest shore, and sends muddled pairs round a whirlpool. In an hour, some twenty thousand letters turn three flat banks of pasta into a country, with the Untill Mountains, Dearst Fjord, and parsley on the older slopes. You can write too, and see what land you raise.

## Try it

You need Stet, and a browser that has WebGPU.

1. Run `stet run` in this folder, and open http://127.0.0.1:8080.
2. Under "Add a line of your own", type `untill` and a space. Your word floats up in the south of the bowl, and the card answers:

   > “until”, surely. Your spare L goes to your shoal.

3. Watch for five seconds. The spare L drifts off and lands, as the first speck of your own blue island. The gazetteer, which is the list of places, now starts with "Your Rock" and "1 letter of yours".
4. Choose Your Rock. The map zooms in on it, and its history says "you wrote untill for until".
5. Press Close, zoom out, and press Boil. In two minutes the hour is up, and the diner has his mountains, though he may have quarried your rock.

## How it works

You are the *guest*. Each *table* has its own diner and its own *meal*, which is all that has happened there. A word of yours waits for its *turn*, which is when it gets its remark. The *record* is the list of every correction in a meal, and the *diary* is what a meal is run from.

### The diner

The table's number is the seed in the address, as in `?seed=143`. It decides his faults, his news and how the soup is served. About every three minutes he learns one lesson and picks up another fault. He takes to leaving out Es by his ninth lesson, if there are enough. When fewer than 500 are left on the shores and in their seam, he gives that up at once, in place of his next lesson.

- **Boil** runs at 30 times the speed of Simmer, until the hour is up.
- **Next diner** picks another table, and keeps the one that you leave. If words of yours were still waiting and couldn't be kept, the card says how many.
- **Fresh bowl** forgets this table's meal, and starts it from 0:00. If you've written here, it asks first.

### Writing

A word goes in once there's a space after it, or on Enter, and the diner waits for you. Your spare letters raise a blue island in the south. A word with no letter from A to Z, such as "42", doesn't float up, and has the card to itself for a second.

- **The field takes up to 1,000 characters** (Unicode code points) at a time, and never cuts text. If it holds more, none goes in, and the card says so. Once you've cut it down, it waits for a space or Enter, so that no word goes in half deleted.
- **Text from dictation or an input method** goes in only once it's committed, and then counts as pasted. If a keyboard passes Enter on while it's composing just one word, that commits the word and sends the line.
- **Undo and Redo do nothing** in the field, even to text that you haven't sent.

### Your letter

Your letter shows your words at this table as you typed them, with a tally. Mended words have red marks, those that were let by or had no pasta are underlined, and waiting ones are gray. A long letter scrolls to follow the word whose turn it is, unless you've scrolled that out of sight, and a sign shows when there's more above or below. The letter is one stop for Tab, and Left, Right, Home and End move within it. However you come to a table, it starts with no word chosen.

- **Choose a word** that has had its turn, to see the time of that turn and its remark. A mended one takes you to its spot and pins it, and is shown there beside the spot's history. A trade of one letter for another has a button for each of its two spots.
- **Take back** the waiting words with the button that says how many there are. It doesn't ask first. The focus goes to the field, whose text stays, and the pace doesn't change. The diner carries on once your other words have sunk, and what you send next follows them, in the letter and in the soup.

### The map

Touch any spot to see the last words that shaped it. Choose a place in the gazetteer, and you're taken to one of its spots and shown only that place's own words. With the keyboard on the map, Enter puts in a pin, and Shift with an arrow moves it. You can zoom and drag until you can read the letters that the land is made of. With no zoom, no paper covers any soup, in any window from 360 by 500 up.

A place's name is a misspelling that made it, which is its *word*, and a title such as Knoll or Hills, which changes with its size. If an older place has the same word, it tries its next one, but only until its twelfth correction makes it large enough for the map. Your island is always called "Your", but it too holds a word, which later places pass over.

### Coming back

The browser keeps each table's meal. After a reload or Back, or on another day, you find the same clock, land, names, faults and letter, and waiting words still come up in order. No time passes while you're away. The meal comes back paused if you left it so, and otherwise at Simmer.

Only the diary is stored, and the meal is run again from it. The diary has the clock, your words with the times that you sent them, and when the diner began and stopped waiting for any that you took back, since his land depends on that. Those words themselves are erased at once. While a meal is being restored the page says so, and holds what you type until it's ready.

- **If you open a table in a second tab,** that tab starts from the kept meal. The older one plays on, and says that it's no longer being kept. Nothing done there changes what's kept, not even Fresh bowl or taking words back.
- **If the browser won't store the meal,** the card says so, and the soup goes on. The whole meal is kept as soon as there's room.
- **If what's kept can't be read,** the card says so until you write. The table starts from 0:00, and is kept in its place.

## Rules that must always hold

What's *proved* holds for every input, and what's *only tested* has been tried on some. The files are in site/src.

1. **Letters are only ever moved.** It's proved that there are always 20,000 of each, either in piles on the bottom or adrift in the soup (land/bowl.stet). The letters of a floating word count as adrift, and aren't tracked one by one.
2. **Every hill and bay traces back to real corrections.** This is proved. Each pile holds just the letters that it was served with, plus those that the record stranded there, less those that it dug out (land/bowl.stet). What was served never changes. The record only grows, and has just the corrections of words that floated up, which change the bowl in no other way (meal.stet). Each makes one change to its word, which keeps all its letters but for any that's stranded or dug (spelling/mend.stet).
3. **The soup fixes only words that it's sure of.** This is proved. It never changes a word that it knows. It's sure of any other just when the likely slips point to exactly one word in its main list, and that's the word that it makes (spelling/speller.stet, land/country.stet).
4. **Your letter has just the words that you sent and didn't take back, once each and in order.** It's proved that each word of a line goes into the diary whole, and that a meal which has caught up has just the diary's words (diary.stet, meal.stet). It's also proved that the field's rule either sends a piece of text or keeps it, and never both (page/field.stet). When it sends, that the page hands it the right text, and that each word does get its turn, are only tested.
5. **Your letter and the land agree.** This is proved. The mends in your letter are your corrections on the record, once each and in order, and each belongs to the word that it marks. A past turn never changes as a meal plays on (meal.stet). The tally's counts of mends, letters and pairs are the record's, and a mend leads to the spots where its letters moved, or to the whirlpool for a swap (page/guest_letter.stet).
6. **Taking back removes just the words that haven't had their turn, and those never float up, get a remark or move a letter.** This is proved if the diary is told how many have had their turn. It doesn't touch the land, the words afloat or the past turns (diary.stet, meal.stet). That the button tells it the true number is only tested.
7. **A place that has been on the map never changes its word.** This is proved as a meal plays on, whatever anyone writes. Its name starts with that word, or with "Your" for your island (land/chronicle.stet, meal.stet). That it has the same word after a reload is only tested.
8. **A meal that you come back to is, letter for letter, the one that you'd have had by staying.** This is only tested, by comparing the two for generated meals, and for 70 minutes at table 143.
9. **Of two open tabs at one table, the one that was opened last is the one that's kept.** A reload counts as opening it, and so does leaving and going Back. This is only tested, with generated runs of three tabs, and in Chromium's own cache of pages.

## What else is proved

- **A word that the soup proofreads and is sure of does get fixed,** unless no shore has the missing letter, or all 20,000 of the spare one are already in piles (land/country.stet). That each plain word is proofread is only tested.
- **A missing letter comes from the nearest shore that has it,** measured from the plot where its word floats. A shore is a plot on either side of the waterline (land/shore.stet, meal.stet).
- **The gazetteer's totals count every letter that was stranded or dug.** Each such letter, and each swap, counts toward just one place of its kind, whether or not that's on the map (land/chronicle.stet, page/report.stet). The figure under a place's name, such as "60 Es dug out", is only tested.
- **A touched spot's counts are the record's, and give its height.** It lists the last six words that moved a letter to or from it, newest first. If none did, it lists the last six swaps if it's in the whirlpool, and otherwise nothing (land/provenance.stet).
- **A named place lists the last six of its own words at one of its spots.** Each is on the record, and dug or stranded the place's letter there. For your island that's any spare letter of yours, and for the whirlpool it's a swap. Once a place has been on the map, its list is never empty in that meal, and while it's there the list has the same name as the map does (land/provenance.stet, meal.stet).
- **A named hill has been raised, and a named bay has been dug.** A hill leads to a spot that's higher than it was served, with the hill's own letter on top, and your island leads to a raised spot too. A bay leads to a spot that it dug, which is a deep (at least 12 letters lower than it was served) or an inlet (at least 6 lower, wet, and with land on both sides) (land/landmark.stet, page/report.stet).
- **Parsley grows only on dry land that has been raised** (land/chronicle.stet).

The proofs don't rule out a panic. They also take some definitions on trust, which are only tested: the dictionary's words, a likely slip, a plain word, which plot a point is in, the distance between plots, the whirlpool's reach, and "land on both sides".

## What else is only tested

- **All that the page shows is only tested,** since the proofs end at the figures and lists that it's handed. The tests read its text and look at its picture, in windows of up to 3840 by 2160. They check that the keys find out what a touch does, that a chosen place comes into view and is forgotten at the next diner, that all text has a paper or a ribbon behind it, and that the whirlpool reaches as far to a touch as in the picture. Their GPU is in software, so the frame rate on a real one hasn't been measured.
- **The field** is tried with random runs of edits, and with pastes of up to 5,000 characters. Composing is done through Chromium's DevTools, and not by a real input method.
- **All that's done with the browser's storage** is only tested, including erasing the words that you take back.
- **The soup is sure of the usual slips,** and never turns a word of the diner's into one that he didn't mean. It leaves alone some 6,000 more everyday words, abbreviations and first names, and the real words that its main list's nouns, verbs and adjectives make with -s, -ed, -ing, -er, -est, -less, -ful and -ness. Its other words and lookalikes, but for their list of names, are tried with the first five. No word that it knows has a letter three times running.
- **Words don't come up under each other,** each of yours gets its remark, and a seed gives the same corrections at any frame rate. These are tried on generated input. That the diner carries on after words are taken back, and where your next one comes up, are only tested too.
- **The shape of the land** is only tested: where spare letters land, which nearby corrections make one place, which word and title it gets, that it gets on the map when its ground bears it out, and when parsley does grow. A bay takes a humbler title if less than half of what a title needs is missing from its deeps. A fjord's name is written by dark water and never on open shallows, at the six tables that are tried.
- **The Es last the first hour.** Some shore always has one, no word goes without, and the hour leaves mountains and a fjord of dug Es. The tests watch six tables with nobody typing, and two with a guest who digs an E a minute. `slow/tables.sh FIRST COUNT` watches any range of tables in both ways. It has passed at tables 0 to 499 and 50,000 to 50,299, and the others haven't been tried.
- **An hour moves over 20,000 letters,** for three seeds, and the diner is still writing after six hours, for one.

## Limits and warnings

### The soup and the land

- **The soup can be sure and wrong, because its dictionary is small.** It mends slips into a main list of about 4,400 words and their endings. It also leaves alone about 750 lookalikes and their endings, which are the everyday words, British or American, and the common first names that it would otherwise take for slips, such as "dairy", "striped" and "Brian". The lists are written by hand, so it can still take a rare word or a surname for a slip, and turns "coir" into "choir". If the right word isn't in its main list it can pick another, and turns "reseting" into "resting". A slip that makes a real word, such as "loosing" for "losing", floats by.
- **A letter may run out,** and the soup then says so. The Es can do so in the first hour if you dig far more than one a minute. No other letter is kept back, and at about one table in a hundred the Is run short within the hour.
- **An hour may move a little under 20,000 letters.** About one table in fifty does, and the average is near 23,700.
- **The diner may quarry your island,** like any other shore, so he can dig a small one right away.
- **Two places may share a name,** if the later finds no word of its own by its twelfth correction.

### What's kept

- **Local storage holds about 100,000 words** for all tables together. The zoom, the pin and text that's still in the field aren't kept.
- **A reload goes back to the last save.** Unless the meal was paused, it may lose up to about a second of watching, but no word that you sent. A word whose turn came in that time is waiting again, and can be taken back. On the boil, that can be 30 seconds' worth of words. A browser that's killed may not have put its last minute on disk.
- **A word that you take back may linger.** It leaves local storage at once, but a page can't erase the browser's own files on disk. While the browser won't store the meal, it has the one that was last stored, so a reload brings back any words that you've taken back since.
- **Clearing the site's data doesn't forget a meal that's still open,** since its tab stores it again within seconds. Use Fresh bowl.
- **A full storage can let the older of two tabs be kept.** If both were opened while it was full, the older only finds out once there's room, and may be kept if the newer has closed by then. At a new table they're put in order by the device's clock, so the older may also be kept if that's set back between the two.
- **A kept meal depends on this release's diner, dictionary and land.** If those change, an old meal comes back with the same words but another country, and a test in diary.tests is there to notice that. In a meal from an older release, a rare small place may come back under another word, as Topled Cove at table 143 came back as Slipers Cove.

### The page

- **An hour takes about 10 seconds to restore,** as measured in Chromium on a four-core server, and a longer meal takes longer.
- **A very long letter slows the page.** With 2,000 words that have had their turn, no frame was seen to take over 50 ms. With 7,000, each new one holds the page up for about an eighth of a second.
- **The pointer doesn't pass between the papers** to the bowl in a wide window that's under 560 pixels high.

## The code

To check a change, run these. Together they take about 20 minutes on four cores, and the tests need Chromium and Python.

    stet prove --thorough
    stet test --thorough --scripts

The program is in site/src, with its tests beside it. Start with meal.stet, which is the whole world without its picture, and then read diary.stet and page/session.stet.

- **spelling/** has the dictionary, and how the soup decides.
- **diner/** has his news, his habits, and where his words come up.
- **land/** has the bowl of letters, where they're moved to and from, and what the places are called.
- **paint/** has the shaders, starting from painter.stet. The bowl uses no images or fonts.
- **page/** has the page's state and data. session.stet runs the meal, with pin.stet, screen.stet and keeping.stet. keeper.stet works the browser's storage, and field.stet decides when a word is sent.
- **views/** has the markup for the map and the papers.
- **helpers/** has what the tests share.

Outside site/, test/ drives the built site in Chromium for what a page test can't do, slow/ has the check that takes too long to run each time, and saved/ has the layout of what's stored.

The page uses Stet's look, its dialog and list keys, extra/gestures, and the rules and buttons of extra/zoomable. It leaves out the `Zoomable` view, which enlarges a finished picture, because the bowl has to be drawn afresh at each scale. The gazetteer is a short row of buttons that reorders itself, with no columns to sort, so it doesn't use extra/data_table. Meals are stored through `Storage` and not `storage.slot`, which keeps a value the same in every tab, where here the older tab must play on by itself.
