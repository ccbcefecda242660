abase abate abbey abbot abduct abide ablaze abolish abort abound abreast abrupt abscess abscond
absently absolve absorb abstain abundant abuse abyss accede acceptance accession acclaim accord
accost accountant accrue ace acknowledgment acne acorn acquaint acquit acrid acrobat acute adage
adapter adaption adaptor addition adept adhere adjoin adjourn admiral admonish adoption adorn adrift
advent adverb adverse advert adviser advisor advocate aerial aeroplane affirm affix afflict
affliction affront afield aflame afoot afresh agenda aggravate aghast agile agitate agony aide ail
ailment airline airplane airy ajar akin alcove alder ale alert algae alias alibi alien alight align
allay allege allocate allot alloy allude allure allusion ally aloft aloof alpine alteration altitude
alto aluminium aluminum amateur amber amble ambush amend amenity amiable amicable amiss ammo ample
amplify amply anagram analog analyse analyze anatomy android anecdote anemia anguish animate annex
annul anoint anorak antelope antenna anthem antic antidote antique antler anvil apex appall appease
append appraise apprise apt aptitude aquarium arbitrate arbor arc arcade archer archery archive
arctic ardent arena arid armada armful armor armour armoury armpit aroma arouse arraign array
arsenal arson artefact artery artifact artisan ascend ascent ascribe ashen ashtray aspen aspire
aspirin assail assault assent assert assess asset assign assort asthma astound asylum atone attain
attendance attendant attest attire attorney attribute attrition attune audit audition auger augment
auntie aunty aura avail avenge aversion avert aviary avid avocado awaken awe awning ax axe axis axle
azure babble babe baboon backbone backfire backyard bag bagel baguette bail bailiff bait bale balk
balm balsam bamboo bandage bandit banish banjo banker banter baptism baptize barb barbecue bard
barman barracks barren barrier barter basement bash bask baste batch bathtub baton bawl bazaar beady
beagle beanie beaver beckon bedding bedside bedtime beech beehive beep behove beige belch belfry
bequeath berate bereave beret berth beseech beset besiege bestow betray beverage bewitch bias bib
bible biceps bicker bigot biker bikini bile bilge binder binge bingo biology birch birdie bisect
bison bistro bitch blabber blacken blare blather blazer bleach bleat bleep blender blight blimp
bliss blitz bloat blob bloc blog bloke blondes blotch blouse blower bluff blunder blur blurt bluster
bobbin bodice bog bogey bogus bolster bombard bomber bonfire bonus boo booklet bookshelf boon
booster bootleg booty booze bosom bossy botany botch bottler bough bounty bouquet bout bowler boxer
brace bracelet bracken bracket brag bragging braid braise bramble brand brandish brandy brash
brasserie brat bravery brawl brawn bray brazen breather breeder brewer brewery briar bribe bridal
bridle brighten brightness brim brink brisket bristle brittle broach broaden broadside brochure
broil broker brooch brook broom brow brownie browse brunch brute buck buckle buddy budge buff buffer
buffet buggy bugle bulb bulge bulk bully bum bumper bumpy bungle bunk bunker bunny bunting buoy
burden bureau burger burial burly burnish burp burr burrito bushel bust bustle butane buyer byte
cackle cactus caddie caddy cadet caffeine cajole calcium caliber calibrate calibre calico caller
calorie camellia camper campus cancer candid cane canine canister cannibal canopy canteen canter
cantor canvass capsize capsule caption captive captor carafe caramel carat carbon carcass cardinal
careen caretaker cargo carnation carol carousel carrier cartel cartridge carver cascade cashew
casing casino cask casket cassette caste caster castor castrate catalog catalogue catcher cater
caterer catkin cavalry cavern cavity cedar cede celebrant cellist cement censor censure census
centaur centimetre ceramic cereal chafe chaff chalet chalice chamber champ champagne chancel chant
chaplain char charcoal charger chariot charity charmer charter chaser chasm chassis chaste chasten
chastise cheater checker cheddar cheeky cheery cheesy cheetah cheque chequer cherish cherub chewy
chic chide child childish childless chime chimp chirp chisel chive chomp chopper choppy choral
chortle chow chowder christen chrome chubby chug chum chunk chunky churn chute cigar cinder cipher
circuit citadel citrus civic civilian clad clamber clammy clamor clamour clan clang clank claret
clarity clash clasp classify classy clatter clause claw cleat cleave cleaver cleft clench clergy
cleric climber clinch clinic clink clipper clique cloak clobber clog cloister clone closure clot
clout clove clover cluck clump cluster clutch clutter coastal coaster coating coax cobra cobweb cock
cocktail coconut cocoon coddle coerce coffer coffin cog cohere coincide collate collector collide
collie collision collude collusion cologne colon colony colt combat comedian comedy comfy commander
commence commute commuter compact compartment compass compel competent complacent composer compost
composure compound compress comprise con concave concede concept concession concise concur condemn
condense condo condone confection confer confession confidant confide confine confluence confound
confront congeal congest congress conifer conjugate conjure conker connive conquer conquest consent
conservation conserve consign console consort conspire constrain construe consul consultant consume
consumer container contend contender contention contest context contour contraction contractor
contrary contrast contrive convection convene convent convention converge converse conversion convex
convey convict conviction convoy convulse coo cooker coop coral cordial cornet corny coroner
corporal corpse corral corridor corrode corrupt cosmic cosmos cosset costly costume cot cougar
councillor councilor counsel counsellor counselor countess coup coupon courier courtesy courtier
covert covet coward cower coy crackle cradle crag cram cranberry crank cranky cranny crass crayon
craze creaky creator creditor creed creeper creepy cress crest crevice crib cricketer crimp crimson
cringe crinkle cripple crisis critic croak crochet crock crocus crony crook croon crouch crouton
crude cruise crumbly crumple crunch crunchy crusade crusty crutch crypt crystal cubicle cuckoo
cuddly cudgel cue cuff cuisine cull culminate culprit cult cumin cunning cupcake curator curb curd
curfew curler curly currency cursor curt curtail curtsey curtsy curvy cutlet cyclist cyclone
cylinder cymbal cynic cypher cyst dab dabble daffodil daft dagger dainty dale dam damn dampen damsel
dancer dandelion dandy dangle dank dapple darken darn dart daub daunt daze deacon deaden deafen
dealer dean dearth deathly debase debrief debris debtor debug debunk decamp decant decay deceit
deception decimal decipher deckhand declaim declutter decompose decoy decree decrypt dedicate deduce
deduct deem deepen deface defame default defect defection defence defense defer deference defiant
defile definitive deflate deflation deform defraud defray defrost deft defuse defy degrade deity
delegate deletion deli delta delude deluge delusion demean demeanor demise demo demon demote demur
denial denim denote denounce dent dental denture dependant dependence dependent depict depiction
deplore deploy depose deposit deposition depot deprave depress deprive deputation deputy derail
derange deride descendant descent deserter designer despise despoil destine destiny detain detection
detention deter detest dethrone detonate detour detract devalue deviant devise devolve devote
devotion devour devout dew diagnose dial dialect dialog dialogue diameter diaper diarrhea dice
dictate dictation diesel diffident diffuse digest digit digress dike dill dilute dime dimension
diminish dimple din dinghy dingy dinosaur diplomat dipper dire dirge dirtiness disable disallow
disarm disband disbar disburse disc discern discharge disclose disco discount discourse disdain
disgrace disgust dishonor disk dislodge dismantle dismay dismount disobey disown dispatch dispel
dispense disperse displace dispose disprove dispute disrobe disrupt dissect dissent dissuade distend
distil distill distort distress distrust dither ditto diva diver diverse diversion divert dividend
divine divorce divulge docile doe dole dollop dolt domain domineer domino don donate donor donut
doodle doom dope dormant dormer dote doubter doughnut douse dowdy dowel download downplay downy
dowry drab drainage drake drape drawl dreamer dreamy dreary dredge dregs drench dresser dressy
dribble drier drinker driveway drool dropper drought drowsy drug drummer dryer dual dub duckling
duct dud dude duel duet dummy dung dungeon dunk duo dupe duration dusk duster duvet dwarf dwell
dwindle dynamo earl earring earthly earthy easel easterly eaves ebb eclectic eclipse ecology edible
editorial eerie eject elapse elastic elated elation elective elector elevate elf elicit eligible
elite elm elope elude elusive embalm embark embassy embed embellish ember emblem embody emerald
emigrate eminent emission emit empathy empire employer empower emu emulate enamel encamp encase
enchant encircle enclave encode encore encroach encrust encrypt endanger endear endeavor endeavour
endorse endow enfold enforce engrave engross engulf enhance enigma enjoin enlarge enlighten enliven
enquiry enrage enrich enrol enroll enrolment enslave ensnare entail entangle enthral enthuse entice
entitle entity entrant entrap entreat entree entrench entrust entwine envelop envious envisage envoy
epic episode equate equation equator equip erasure erect erode err erupt eruption escalate eschew
escort espouse esteem estuary etching ether ethic evade evasion evict evince evoke evolve ewe
exaction exalt excavate excel excerpt excess excise exclusion execute exempt exert exertion exhale
exhibit exhort exhume exile exotic expansion expedite expel expire expiry exploit exporter exposure
expound expunge extant extension extent exterior extinct extinction extol extort extract extrude
exude exult eyelid fable fabric facial faction fad fake falcon falsetto falsify falter famine
fanatic fanfare fang farce farthing fascinate fastener fatal fatality fathom faucet fauna fawn fax
feeder feign feint feline felon fencer fend fender fennel ferment fern fervor fester fete fetus feud
feudal fiance fiancee fib fiber fibre fickle fiction fiddler fidget fiery fighter filler fillet
filly filth fin finance finch finder finery finite fiord fir fireman fisher fishy fitness fixture
fizz fizzle flagon flail flair flake flaky flambe flamingo flan flank flare flashy flask flaunt
flavoring flaw flax fleck fleece flex flick flicker flier flimsy flinch flint flipper flirt flit
flog flop floppy flora floral florist floss flotation flounder flowery flue fluent fluff fluid fluke
flunk flurry fluster flux flyer fodder foe foil folder foliage follower folly fondle font footage
footstep forage forbear ford forearm foresee forester forfeit forge forgery formality format
formation formula forsake forte fortify fortress forum fossil foster foundation founder fowl foxy
foyer fraction fracture fragment fragrant frail fraud fray frazzle freak freckle freesia freezer
fresco freshen fret friar friction fridge frigate frigid frill fringe frisk frisky frock frolic
frond frost frosty frothy frugal fruity frustrate fryer fudge fulfil fulfill fulfilment fumble fume
fungus funk furl furnace furnish furrow furry fury fussy futile fuzz gable gadget gaffe gag gaggle
gait gala galaxy gall galleon galley gambler gambol gamer gander gang gangster gaol gape garb garble
gardening gargle garment garner garnish garrison garter gash gastric gauge gaunt gauze gazelle gear
gecko gel gem gender gene genial genie genius genre genteel gentile germ gesture geyser gherkin
giddy gig gill gilt gin girder girth gist glacial gladden glade glamor glamour gland glaze gleam
glean glee glen glib glider glimmer glimpse glint glisten gloat globe globule gloom glorify gloss
glossy glower glum glut gnat gnome goad goalie goblet goblin godless goggle goiter golfer gondola
gong goof gore gorilla gorse gospel gossamer gouge gourd grace graduate gram grammatical gramme
granary grandad granddad granite granule graph graphic grapple grassy gratify gravely graze grease
greasy greed greenery gremlin grid griddle grille grime grinder grisly gristle grit gritty grizzle
grizzly grocery groom grope grotto grouch grounding grouse grout grovel grower grub grubby grudge
gruel gruff grunt guardian guild guile guilt guise gullet gully gum gunner gurgle gush gust gusto
gut guzzle gym gyrate habitat hack hag haggle hairless hairy hale halibut hallway halo halter halve
hamlet hamster handbag handler handset hangar hanger hanker harangue harden hardship hardware
harmony harness harrow hash hassle hasten hatchback hatchet hatred hawk haze hazel hazy header
headless headset healer hearken hearsay hearse hearten heater heather heavenly heckle hectic
heedless heft heifer heighten heir helm helper hem hemp hermit heroin heroine hew hick hickory
hijack hiker hillside hilt hind hinder hinge hippie hippo hippy hipster historic hitter hive hoard
hoax hob hobble hockey hoe hog hoist holder holler holster homeless homely hone honk hoodie hoof
hooligan hooray hopper horde hornet hostel hostess hostile hotdog hound housing hovel hub huddle hue
huff hulk hull humane humanity humbug humid humility hummus hump hunch hunk hunter hurdle hurl
hurtle hush husk husky hustle hutch hydrant hyena hype iceberg icicle icing icon idiom idiot idol
idolize igloo ignite illusion imbibe imbue imitation immerse immoral immortal immune imp impact
impair impale impassive impatience impeach impede impel impend imperial impinge implant implode
implore importer impose impound imprint improvise impulse impure inaction incense inception
incidence incise incite incline incubate incur indent index indigent induce induction indulge inept
inequity inert infant infantry infect infection infer inferno infest inflame inflate inflation
inflict informal informer infringe infuse ingenious ingest inhabit inhale inhibit initiate inject
injection inlet inmate innate innocence innovate input inquest inquire insane inscribe insider
insight insole insolent installment instalment instil instinct instruct insure insurer intact intake
intensive intent interact intercede intercept interior intern interval intimate intone intrigue
intrude inundate invade invalid invasion inventor inverse invert invest investor invoke irate iris
irony irrigate isolate isotope iterate ivory jab jabber jackal jade jag jail jangle janitor jasmine
jaunt javelin jay jeans jeep jeer jerk jest jester jet jettison jeweler jeweller jewellery jewelry
jig jiggle jigsaw jingle jinx jitter jive jockey jogger joist joker jolt jostle jot joust jubilee
judgement judgment juicy jumble jumbo junction juniper junk juror jury justify jut kale kangaroo
karate kayak kebab keel keg kelp kerb kernel kestrel ketchup kicker kidney killer kiln kilo
kilometer kilometre kilt kin kindle kink kiosk kitty kiwi knack knave knead knickers knitter knob
koala lab lace lacquer ladybird lag lager lambast lame lament laminate lance languish lanky lanyard
lap lapel lapse larch lard larder lark larva lasagna laser lash lass lasso latch latent lateral
lathe lather latte lattice laud launder laurel lava lavender lavish lax leach leaflet leafy leaky
learner lease leash lecturer ledger leech leer legacy leggings legible legion lemonade lender
lengthen lengthy lens leopard lessen lesser levitate levy liable libel liberal liberate lice lichen
ligament lighten likable likeable liken likeness lilac lilt limber limerick limpet linden lineage
linear liner linnet lint lipstick liquor lisp listener liter literary literate litre litter livable
liven livery livid lizard llama loam loath loathe lob lobe loch locker locket locust loft lofty
logic logo loiter loll lolly lone loner loo lookout loom loon loosen lop lope lore lotion lottery
lotus lounge louse lousy lout lovable lozenge lucid lug lull lullaby lumber lump lunar lunge lurch
lure lurid lush lust luster lustre lute lynch lyric macaroon mace machinery madden maggot magnate
magnet magnify maiden maim maize maker malice malign mall malt mama mamma mammoth mandate mandolin
mane maneuver manger mangle mango mania manic manly mannequin manoeuvre mansion mantel mantle manual
manure maple marathon mare margarine margin marigold marina marinade marinate marine mariner marital
marker market maroon marquee marshal marshall martial martyr marvel marzipan mascara mascot mason
massacre massage masterly mastery maternal math maths matrix matron maul mauve maze mead meager
meagre meander meatball meaty mechanic meddle median mediate meditate meek meld mellow melodic
melody memo memorial menace mentor merchant meringue merit mesh messenger meteor microbe midday
midge midst midwife mien migrate mildew mileage millennium mime mimic mince miner mineral mingle
minion ministry mink minnow minstrel mint mire mirth misbehave miser misfire mishap misjudge mislead
misplace misprint misquote misread missile missive mister mistreat mistress mistrust mite miter
mitre mitt mixer moat mob mobile mock mode modem modify module moisten moisture molar mold molecule
molest mollusc mollusk molt molten momma mommy monarch mongrel monitor monsoon moose moped morality
morsel mortal mortality mortar mortify mosaic mosque mosquito motel motif motivate motive motorist
motto mould moult mound mourner mousse mow mower muck muddle muffle muffler mulch mull mullet
multiply mummy munch mural murky muse mush musk musket muster musty mutate mutation mutiny mutt
muzzle mystify myth nab nag naive namely nana nanny nape nappy narrate narration nasal natter naval
nave navel navigate nearside nectar needy negate negation neigh neon nerd nestle neuter neutral newt
niche nickel nifty niggle nightie nightly nil nimble nip nit node nomad nominate nomination nook
noose norm nostril notable notation notch notify notional nougat nought nourish novelty novice
nozzle nude nudge nugget numb nursery nurture nutrition nutty nuzzle nylon nymph oaf oasis oath
oatmeal obese objection oblique oblong oboe obscure observer obsess obstruct occupant ode odor odour
odyssey offal offence offense offspring ogle ogre oily ointment omelet omen onset ooze opal opener
operator opponent oppress opt optic optician oral oration orbit orchid ordain ordeal ordinal
ordnance ore oregano orient ornate orphan ostrich ounce oust outage outcome outdo outfit outgrow
outlast outlaw outlet outline outlive outlook output outrage outrun outsider outwit oval overact
overate overbid overcast overcome overdo overdraw overeat overhang overhaul overheat overlap overlay
overload overlook overpay overrate override overrule overrun overseas oversee overstay overt
overtake overtime overture overturn overuse pacify pact paddock paddy padlock pageant pagoda
painless pajamas palatal palate palette pall pallet palmer pamper pamphlet panache panda pander pang
pansy pant panther papa paprika parable paralyse parasol parch parchment parental parka parley
parlor parody parole parry partake partition partridge passable passive passport password pastel
pastime pastor pasture patent pathetic pathway patio patrol patron patrons pattering patty pave
pavement pawn peacock peanut peasant peat pecan pedant peddle peddler pediatric pedlar peerless peg
pellet pelt penalty penance pendant pending pendulum penetrate pennant pension peony perception
percolate percussion perfume perish perjury perk perky perm permeate perpetual perplex persecute
persevere persist persona personnel perspire pertain perturb peruse pervade pervert pester pesto
petite petition petrol petticoat pew phantom pharmacy phase phoney phony physic pianist picker
picket picky piglet pike pilchard pilfer pilgrim pillage pimple pinafore pincer ping pinnacle pious
pip piper pistol piston pitcher pivot pixel pixie placard placate placement placid plague plaice
plaid plait plankton planner planter plaque plaster plateau plating platoon platter plaza pleat
pledge pliers plight plod plop plough plow ploy plucky plumb plumbing plume plunder plural plush
plywood poacher pod podium poetic pointless poise poker polar polisher politics polka poll pollen
pollute polo pomp poncho pope poplar populate porcelain pore porpoise portable portal portend
portray posh positron possum postage postal postbox posture posy potency potent pothole potted
potter potty poultice poultry pounce pout prairie praline prance prank prattle prawn preacher
precept precinct precipice preclude predate preempt preen preface prefix preheat prejudge prelate
prelude premier premiere premise premium prepay presage prescribe presenter preside presume pretence
pretense pretzel prevail preventive preview prey pricey prim primate prime primer primrose printer
prism prisoner probe procreate procure prod prodigy producer profess proffer profile profit profuse
prohibit projector prolong prom promoter prone prong pronoun propel prophecy prophesy prophet
proportion propound proscribe prose prosecute prospect prosper protector protein proton protract
protrude proven proverb provider province provision provoke prow prowl prude prudent psalm publisher
puck pucker puffin puffy pulley pulp pulsate pulse puma pummel pun pungent punk punt puny pup purge
purify purist purity purloin purport pursuer pursuit purvey pus putt putter putty pylon pyramid
python quack quad quail quake qualify qualm quart quarterly quartet quartz quash quaver quell quench
query quibble quiche quicken quieten quill quince quip quirk quirky quiver quota rabbi rabble
raccoon racer racial racket radar radial radiant radiate radiator radical radius rafter rage ragged
raid railing raincoat rainy raisin rally ram rambler ramp rampart ranch rancher rancid rancor ranger
ransack ransom rant rap rape rapier rapt rapture rarity rascal rash rasp ratify rating ratio ration
rational rattler ravage rave ravel raven ravine ravish raze razor reaction reactor readjust realist
realm realty ream reap reaper reappear rear rearm reassign reassure rebate reboot rebound rebuff
rebuild rebuke rebut recant recap recast recede recess recharge recheck recital reckless reclaim
recline recluse recoil reconcile recorder recount recoup recreate recruit rectify rector rectory
recur recycle redden redeem redeploy redesign redirect redo redouble redraft redraw redress reek
reel reelect refill refine refit refocus reform refract refrain refresh refuel refuge refugee refund
refusal refute regain regal regale regime regiment regress regroup reheat rein reindeer reinvent
reissue rejoin rekindle relapse relearn relegate relent reliant relic relish reload relocate
remainder remake remap remarry rematch remedy reminder remit remix remnant remodel remount removal
remover rename render renege renew renounce renovate renown rental reopen reorder repack repaid
repaint repay repeal repel repent replant replenish reporter repose repress reprieve reprint reprise
reproach reprove reptile repulse reread rerun resale rescind rescuer reseal resell resent reservoir
reset reshape reside residue resin resistant resort respire respite restart restate restock restrain
restrict resurface retail retailer retainer retake retch retell retention rethink retina retiree
retool retort retouch retrace retract retread retrial retriever retype reunion reunite revamp
revelation revenge revenue reverend reverent reversal revert reviewer revile revision revisit
revival revive revoke revolt revolve rewind rewire rework rewrite rhino riches rickety ricochet rift
rig rigid rigor rigour rile rind ringer rink riot rioter risky risotto rivet roach roadside rocker
rocky rodent roe rogue roller romance romp roofer rook roost rooster rosary rosette roster rosy rota
rotate rotation rotor rouge roundabout rouse rout router rove rover rowdy rubbery rubble ruby ruffle
rugby rugged rummage rump rumple runt runway rupture rural ruse rustic rustle rustler rut rye saber
sabre sachet sadden saffron sag saga sage salami saline salivate salon saloon salsa salvage salve
sampler sanction sandbox sanitary sanity sap sapling sapphire sarong sash satchel sate satellite
satire saturate sauna saunter savage saver savior saviour savor savory savour savoury scab scald
scallion scallop scalp scaly scam scamp scamper scanner scant scarlet scavenge scenic scepter
sceptic scholar scoff scoop scoot scooter scope scorch scorn scorpion scotch scoundrel scout scowl
scrabble scramble scraper scrappy scrawl scrawny screech screening scribe scrimp script scroll
scrounge scruff scruffy scrum scrunch scuff scuffle scullery sculpt sculptor scum scupper scurry
scuttle scythe seafood seam seaman seamless sear seashell secede seclude secrecy secrete sect sector
sedan sedate sedative sediment seduce seedling seep seer seesaw seethe segment selection selfless
seller senate senator sensation sensor sensual sentiment sentry sequel sequence sequin serene serial
serpent serum server sesame settee setter settlement settler severity sewer shack shackle shady
shaft shaggy shaker shaky shale shallot sham shamble shampoo shamrock shank shanty sharpen sheaf
sheath sheathe sheen sherbet shimmy shingle shingles shipment shirk shoo shooter shopper shortage
shortcut shorten showman showy shredder shrew shrewd shrill shrine shrivel shroud shrub shudder shun
shunt shutter shuttle sibling sicken sickle sidestep siding sidle siege signet silken silky sill
silo silt simile simper simplify simulate sinew sinful sinister sinner sinus sire siren sitter
sizable sizeable sizzle skater skeptic skew skewer skid skier skillet skim skimp skinny skit skittle
skive skulk skull skunk skylark slab slack slacken slain slake slalom slander slang slat slather
slaughter slave slaver slay sled sledge sleek sleepless sleet slender slew slick slime slimy slink
slinky slipway slit slither sliver slob slobber slog slogan slop sloppy slosh slot sloth slouch
sludge slug sluice slum slumber slump slur slush slushy smack smarten smear smelly smirk smite smith
smock smog smoker smoky smolder smoothie smother smoulder smudge smug snaffle snapper snappy snare
snarl sneaker sneaky sneer snicker snide sniffle snigger snipe sniper snippet snivel snob snoop
snooze snorkel snort snout snowy snub snuff snuffle snuggle soapy sober soccer socket sod soda
soften sojourn solace solar solitary solo solvent somber sombre sonar sonic sonnet soot soothe sop
soprano sorbet sorcerer sorrel spam span spank spanner spar sparkler sparse spasm spate spatter
spatula spawn specify specimen speck speckle spectator specter spectre spectrum speedy spender spew
spike spindle spinner spiral spire splatter splay spleen splendor splendour splint splinter splurge
splutter spongy spoof spook spooky spore sporty spotless spotter spotty spouse spout sprain sprawl
spree sprig sprint sprinter sprite sprocket spruce spud spur spurn spurt sputter squabble squad
squall squander squat squawk squeaky squeal squelch squid squint squirm squirt stab stadium stalk
stalker stallion stamina stammer stampede stance standby stanza staple stapler starch starfish
starling starry starter stash stately static stationary stationery stature statute stave stealth
steamy steed steely stench stencil stereo sterile sterling steward stiffen stifle stile stilt
stimulate stingy stinky stint stipple stirrup stoat stock stockade stocky stoke stomp stony stopover
stoppage stopper storage stork stow straddle strafe straggle straighten strainer strait strangle
strategy streak strengthen stretcher strew strife striker stringy strive stroller strum strut stub
stubble stubby stud studio stuffy stump stumpy stun stunning stunt sturdy stutter sty stylish
stylize suave subdue sublet sublimate submerge subscribe subside subsist subsume subtlety subtract
suburb subvert subway succumb suckle suction suds sue suede suet sufferer suffice suffuse suitor
sulfur sulky sully sulphur sultan sultana summary summon sunbathe sunbeam sunburn sundae sundry
sunken sunrise supplant supple supplier supporter suppress supreme surf surfer surge surgery surly
surmise surmount surname surpass surplus survival survivor suspend suspense sustain swab swaddle
swagger swamp swampy swarm swat swathe sweat sweaty swede sweeper sweeten sweetie swelter swerve
swig swill swindle swine swirl swish swivel swoon swoop sycamore syllable symptom syringe tabby
tablet taboo tack tacky tact tactful tactic tadpole taint talker tally talon tamper tan tandem tang
tangent tango tangy tanker taper tapestry tar tardy tarnish tarry tartan tassel tatter tattoo taunt
taut tauten tavern taxation teacup teak teal teaser teddy teem teenager teeter teethe teller telly
tempest tempo temporal tendon tenor tension tentacle terminal terminate termite terrain terror terse
tester testify testy tether textile texture thatch theft thesis thicken thicket thigh thinker thirst
thong thorax thorn thorny thrash thresh thrice thrift thrifty thriller throb throng throttle thrower
thrush thrust thud thug thump thwart tiara tic ticklish tidbit tiff tighten tiller tilt timber
timeless timely timer tinder tinfoil tinge tingle tinker tinkle tinsel tint tipsy tiptoe tireless
titbit titter toaster toboggan toddle toddler tofu toggle toil toiletry token toll tomb tome tongs
tonic tonsil toot topper topping torment tornado torpedo torrent torso torture tot tote totter
toughen tousle tout toxic toxin tracker tract traction trader tragedy trailer trainee trainer
traipse trait traitor tramp trample trance transact transcend transform transient transit transmit
transport transpose trapeze trapper trash traverse trawl treadle treason treasurer treasury treaty
treble trek trellis tremor trench tress trestle tribal tribune tribute tricky tricycle trident
trigger trilogy trinket trio tripe triple tripod trite triumph trivia troll troop trooper tropic
tropical trough troupe trouser trowel truant truce trucker trudge truffle truism trump trundle truss
trustee trusty tuber tuft tuition tumbler tummy tumor tumour tuna tundra tuner tunic turban turbine
tureen turf turmeric turret tusk tussle tutor twang tweak tweed tweet tweezers twiddle twilight
twine twinge twinkle twirl twister twitter tycoon typhoon typist tyrant udder udon ukulele ulcer
umpire unaided unarmed unbend unbutton unchain uncork uncover uncut undated undercut undergo
underlie underline undermine undertake undress undue unearth uneasy unequal uneven unfasten unfit
unfold unfounded unfurl unhinge unhook unicorn unify unison unity unkind unlace unlatch unlearn
unleash unlit unload unlucky unmask unnamed unnerve unpaid unpick unplug unravel unread unreal
unrest unroll unsafe unsaid unscrew unseat unseen unsettle unstable unsure untangle untidy untold
untrue unused unveil unwind unwise unwrap unzip upend upgrade uphold upkeep upland uplift upload
uproar uproot upscale upstage uptake upturn urban urchin urine urn usable usage useable usher
utensil utility vacancy vacant vacate vaccine vagrant valet valiant valid validate valor valour
valuation valve vampire vandal vane vanquish vantage vapor vapour variable variant varsity vault
veal veer vegan vending vendor veneer venison venom vent venue veranda verbal verdict verge verify
vermin vertical vesting vestry veteran veto vex viable viaduct vial vibe vibrant vibrate vice
vicinity vicious vie viewer vigil vigilant vigor vigour vile villager vineyard vintage vinyl viola
violate violet viper viral virtue virus visa visage viscous vise visor vista visual vitality vitamin
vixen vocal vocation vodka vogue void volatile vole volley volt vomit voter vouch voucher vow
voyager vulture wad wafer waffle waft wager waggle waif wail waive waiver waken walker walkout
walkway wallaby wallop wallow wan wand wanderer wane wangle wanton warble warbler warden warder ware
warfare warily warrant warranty warren warrior warship wart washcloth washer wastage watcher
waterfall watery watt waver wavy waxy waylay weaken weakling wealthy wean weaver wed wedge wee weedy
weevil weighty weld welder wellies welt wend westerly whack whaler wharf wheedle wheelie wheeze whet
whey whiff whim whimper whine whinge whinny whippet whir whiten whitish whittle whiz whizz whoop
whopper wick wicker wicket widen widower width wield wigwam wile wilful willful willowy wilt wily
wimp wince winch windowless winger winnow wintry wiper wireless wiry wishful wisp wither woe wok
womb wombat woo woodland woodwork woody woof wording wordy workable workman workshop worldly worsen
worship worthless wrangle wrapper wrath wreak wreath wreckage wrecker wren wrench wrestler wretch
wrinkle writhe wrongful wry yak yam yank yap yarn yearly yearn yearning yeast yelp yen yew yodel
yoga yoghurt yogurt yoke yolk yonder youthful zany zap zeal zealot zebra zenith zest zigzag zinc
zipper zombie zucchini
