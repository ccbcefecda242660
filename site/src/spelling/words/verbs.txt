abandon accept access accommodate accompany accomplish account accuse ache achieve acknowledge
acquire act adapt add address adjust admire adopt adore advance advertise advise affect afford age
agree aid aim alarm allow alter amaze amount amuse anchor announce annoy answer apologise apologize
appeal appear applaud apply appoint appreciate approach approve argue arm arrange arrest arrive ask
assemble assist associate assume assure astonish attach attack attempt attend attract avoid await
award back baffle bake balance ban bang bank bar bare bargain bark base bat bathe batter battle
beam beg behave believe bellow belong benefit bewilder blame blast blaze blend bless blink block
bloom blush board boast bob boil bolt bomb book bore borrow bother bounce bow box breakfast breathe
brew bruise brush bubble bump burn burrow bury butter button buzz calculate call camp cap capture
care carry carve cause cease celebrate challenge change charge charm chart chase chat chatter cheat
check cheer chew chill chip choke chop chuckle circle cite claim clap clean clear click climb clip
close coil collapse collect color colour comb combine comfort command comment communicate compare
compete compile complain complete comply compose compute conceal conceive concentrate concern
conclude conduct confess confirm confiscate confuse congratulate connect consider consist construct
consult contact contain continue contract contribute convert convince cook cool cope copy correct
cough count cover crack crash crawl creak create credit crop cross crowd crumble crush cry cuddle
cure curl curse cycle damage dance dare dash dazzle debate deceive decide declare decline decode
decorate decrease defeat defend define delay delete delight deliver demand demolish demonstrate
deny depart depend descend describe desert deserve design desire destroy detect determine develop
die differ dine dip direct disagree disappear disappoint disapprove discard discover discuss
disguise dislike dismiss display dissolve disturb dive divide dock dodge double doubt doze drag
drain dread dress drift drill drip drizzle drop drown drum dry dump dust dye earn ease edit educate
elect embarrass embrace embroider emerge employ empty enable enclose encounter encourage end endure
engage enjoy enquire ensure enter entertain envy erase escape establish estimate exaggerate examine
exceed exchange excite exclaim exclude excuse exercise exhaust exist exit expand expect experience
explain explode explore export expose express extend face fade fail faint fancy farm fasten favor
favour fear fetch figure file fill film filter finish fire fish fit fix flap flash flatten flatter
flip float flood flourish flow flush flutter foam focus fold follow force form found frighten frown
fry fuss gain gallop gamble gasp gather gaze generate giggle glance glare glide glitter glow glue
gobble gossip govern grab grant grasp grate greet grieve grill grin grip groan growl grumble
guarantee guard guess guide gulp halt hammer hand handle happen harass harm harvest hatch hate haul
haunt head heal heap heat help hesitate hike hint hire honor honour hook hop hope hover howl hug
hum hunt hurry identify ignore imagine imitate imply import impress improve include increase
indicate influence inform inherit injure insert insist inspect inspire install insult intend
interest interfere interrupt introduce invent investigate invite involve iron irritate itch jam jog
join joke judge juggle jump kick kill kiss knit knock knot lack land last laugh launch leak lean
leap learn lick lie lift like limit limp line linger link list listen live load loan locate lock
lodge long look loop love lower mail maintain manage map march mark marry mash match matter measure
melt mend mention merge mess milk mind mine miss misspell mix moan mop mount move mumble murder
murmur mutter nail name nap need neglect nibble nod note notice nurse obey object oblige observe
obtain occupy offend offer open operate oppose order organise organize overflow owe own pace pack
paddle paint pardon park parse part pass paste pat pause peck peel peep peer perceive perch perform
persuade phone pick pickle pierce pile pin pinch pitch pity place plan plant play plead please plot
pluck plug plunge poach point poison poke polish ponder pop pose possess post postpone pour
practice practise praise pray preach precede predict prepare present preserve press pretend prevent
print proceed process produce promise promote pronounce propose protect protest prove provide prune
publish puff pull pump punch punish purchase purr pursue push puzzle quarry question quote race
rain raise rake ramble rank rattle reach react realise realize reason recall receive recite reckon
recognise recognize recommend record recover reduce reflect refuse regard register rehearse reign
reject rejoice relate relax release relieve rely remain remark remember remind remove rent repair
repeat replace reply report represent request require rescue resemble reserve resign resist resolve
respect respond rest restore result resume retain retire retreat retrieve return reveal reverse
review revise reward rinse rip ripen ripple risk roam roar roast rob rock roll rot row rub ruin
rule rumble rush sail salt salute satisfy save scan scare scatter scold score scrape scratch scream
screw scribble scrub seal search seem seize select sense separate serve settle sew shade shape
share shatter shave shelter shift ship shiver shock shop shout shove show shriek shrug shuffle sigh
sign simmer sin sip skate sketch ski skip slam slap slice slip slurp smash smell smile smoke
smuggle snap snatch sneak sneeze sniff snore snow soak soar sob solve sort sound sow spare spark
sparkle spell spill splash spoil spot spray sprinkle spy squash squeak squeeze stack stagger stain
stamp stare start startle starve state stay steam steer step stew stir stitch stop store strain
strand stray stress stretch strip stroke stroll struggle study stuff stumble succeed suck suffer
suggest suit sulk supply support suppose surprise surrender surround survey survive suspect swallow
swap sway switch tackle tag talk tame tangle tap taste tease tempt tend terrify test thank thaw
threaten thrill thrive thunder tick tickle tidy tie time tip tire toast topple toss touch tour tow
trace track trade trail train translate trap treat tremble trick trickle trim trip trot trouble
trust try tuck tug tumble turn twist twitch type unite unlock unpack update urge use utter value
vanish vary venture view visit volunteer vote waddle wade wag wait walk waltz wander want warm warn
wash waste watch water wave weigh welcome whip whirl whisk whisper whistle wink wipe wish wobble
wonder work worry wound wrap wreck wrestle wriggle yawn yell yield zip zoom
